<!doctype html>
<title>Christmas orders - Mill Lane Bakery</title>
<h1>Christmas orders</h1>
<p>Order your stollen and mince pies by the tenth of December, and collect them from the side door on Christmas Eve.</p>
<footer>Mill Lane Bakery is open from seven until four, every day but Monday.</footer>
