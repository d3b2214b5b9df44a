address,visits,redirects to
https://bakery.example/?utm_source=mail,900,
/blog/rye.html,400,
/rye,200,/blog/rye.html
/easter-offer.html,100,
