<!doctype html>
<title>Mill Lane Bakery | Flour prices</title>
<h1>Flour prices</h1>
<p>The wet summer has halved the local wheat harvest, and we have had to add ten pence to the price of every white loaf.</p>
<footer>Mill Lane Bakery is open from seven until four, every day but Monday.</footer>
