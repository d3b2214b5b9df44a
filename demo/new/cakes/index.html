<!doctype html>
<title>Mill Lane Bakery | Cakes</title>
<h1>Cakes</h1>
<p>Lemon drizzle, carrot cake and cardamom buns are on the counter by nine, and birthday cakes can be ordered with a week of notice.</p>
<footer>Mill Lane Bakery is open from seven until four, every day but Monday.</footer>
