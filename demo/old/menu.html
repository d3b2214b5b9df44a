<!doctype html>
<title>Menu - Mill Lane Bakery</title>
<h1>Menu</h1>
<h2>Bread</h2>
<p>Choose from sourdough, seeded wholemeal, a soft milk loaf and baguettes, all shaped by hand and sliced on request at no charge.</p>
<h2>Cakes</h2>
<p>Lemon drizzle, carrot cake and cardamom buns are on the counter by nine, and birthday cakes can be ordered with a week of notice.</p>
<footer>Mill Lane Bakery is open from seven until four, every day but Monday.</footer>
