<!doctype html>
<title>A new rye loaf - Mill Lane Bakery</title>
<h1>A new rye loaf</h1>
<p>Our new rye loaf proves for two days in the cellar, and is baked with caraway from the field behind the churchyard.</p>
<footer>Mill Lane Bakery is open from seven until four, every day but Monday.</footer>
