<!doctype html>
<title>Bo Lindqvist - Mill Lane Bakery</title>
<h1>Bo Lindqvist</h1>
<p>Bo Lindqvist starts the ovens at three each morning, and keeps a sourdough culture that is older than the bakery itself.</p>
<footer>Mill Lane Bakery is open from seven until four, every day but Monday.</footer>
