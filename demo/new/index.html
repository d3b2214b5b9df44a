<!doctype html>
<title>Mill Lane Bakery | Home</title>
<h1>Home</h1>
<p>Bread and cakes from the mill.</p>
<footer>Mill Lane Bakery is open from seven until four, every day but Monday.</footer>
