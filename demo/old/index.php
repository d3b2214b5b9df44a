<!doctype html>
<title>Welcome - Mill Lane Bakery</title>
<h1>Welcome</h1>
<p>Good bread, baked slowly.</p>
<footer>Mill Lane Bakery is open from seven until four, every day but Monday.</footer>
