<!doctype html>
<title>Mill Lane Bakery | The oven is mended</title>
<h1>The oven is mended</h1>
<p>The brick oven has a new floor at last, so from March we can bake the large country loaves again without scorching their crusts.</p>
<footer>Mill Lane Bakery is open from seven until four, every day but Monday.</footer>
