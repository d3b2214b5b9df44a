<!doctype html>
<title>Mill Lane Bakery | Open day</title>
<h1>Open day</h1>
<p>More than two hundred visitors came through the gate on Saturday to watch the old stone mill turn for the first time since the flood.</p>
<footer>Mill Lane Bakery is open from seven until four, every day but Monday.</footer>
