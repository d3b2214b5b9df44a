<!doctype html>
<title>Mill Lane Bakery | Bread</title>
<h1>Bread</h1>
<p>Choose from sourdough, seeded wholemeal, a soft milk loaf and baguettes, all shaped by hand and sliced on request at no charge.</p>
<footer>Mill Lane Bakery is open from seven until four, every day but Monday.</footer>
