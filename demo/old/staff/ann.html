<!doctype html>
<title>Ann Reed - Mill Lane Bakery</title>
<h1>Ann Reed</h1>
<p>Ann Reed trained in Lyon and has run our pastry bench for eleven years. She will talk about butter for as long as you let her.</p>
<footer>Mill Lane Bakery is open from seven until four, every day but Monday.</footer>
