<!doctype html>
<title>Mill Lane Bakery | Our team</title>
<h1>Our team</h1>
<h2>Ann Reed</h2>
<p>Ann Reed trained in Lyon and has run our pastry bench for eleven years. She will talk about butter for as long as you let her.</p>
<h2>Bo Lindqvist</h2>
<p>Bo Lindqvist starts the ovens at three each morning, and keeps a sourdough culture that is older than the bakery itself.</p>
<footer>Mill Lane Bakery is open from seven until four, every day but Monday.</footer>
