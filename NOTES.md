# Notes

## Rules that must always hold
1. Every accepted old address leads to exactly its chosen page, in one step: that page exists, and isn't redirected itself.
2. An address that still exists is never redirected, whether it's a page or any other file, and whatever was decided for another. The address / always still exists.
3. A weak match goes to review. No rule redirects an address that's in review or was declined, whether it's an old page or only listed.
4. Nothing is dumped on the home page: only an address that was accepted for it leads there.
5. The review sheet has every old page that the copy holds or shows to be missing, and every listed address. Running the command again loses no decision.
6. A page's addresses are never redirected to different pages, unless the reviewer decided each.
7. No list changes where an old page's address leads.
8. An earlier redirect that the reviewer hasn't decided is only ever redirected, in one step, to where its next address ends up, and never to the home page.
9. An address that's redirected because its slash was left off goes straight to the page where the address with the slash goes. That never changes where a redirected row leads.
10. Encoding the punctuation in a row's query never changes where its visitors go.
11. A redirect never encodes or decodes a `/ & + = ;` that the reviewer typed.

## Other rules
These are the ones that neither SPEC.md nor README.md gives.

### Addresses
- /a/ and /a/index.html are one address. Addresses are case-sensitive, and both sites are taken to be on one host.
- A folder's index.htm, index.php, default.asp or default.aspx also has the folder's address, unless another file has it. In the new copy, that address still exists even if the file isn't a page or has a query.
- /a still exists if the new copy has /a/, since servers add the slash. So does /a?x if it has /a/?x.
- If a.html gives /a as its canonical address, it has both, unless another file has /a. Redirects then lead to /a.
- Addresses come from the copies' file names, the old pages' links and any list. A `?` in a file's name begins a query. Such a page is redirected only for that query, and for it with tags added. The files `a` and `a?` have one address, and the sheet shows one of them. If one has a second address, it's that one.
- A row with no query is also redirected when a visitor adds one, which is dropped. It isn't if it leads to the home page. If the new copy has that path with some query, it only is for a query made of tags.
- An index file at the top with no query, such as /index.php, counts as the home page, and so does / with a query.
- If the new copy lacks /, no decision or earlier redirect can lead there. An old /index.php or /?p=12 still goes by its own row.

### Encoded slashes
- In a saved name, `%2F` has to be in capitals, as wget writes it. In the query, it's a plain slash.
- The sheet shows an old path's slash as the old copy has it, or else encoded if the list ever has it so. It shows an old address's other `/ & + = ;` plain.
- An old /a%2Fb still exists if the new copy has /a/b, and the other way round, since a redirect would catch both.

### Tags
- `gclid`, `fbclid` and `utm_` are case-sensitive. A stray `&` among them, or at the end of a visitor's query, counts as a tag.
- If a link is more than one row's address with tags added, the longest row's line wins. An address that still exists keeps its tags from a shorter row's line too. A row that leads to the home page is passed over, as if it weren't there.
- A tag's value may have `%26` in it. So a row such as /a?id=1&gclid=2&page=3 takes a line whenever /a?id=1 has one.
- The list drops tags from `redirects to` too, and even if an old page was saved with them or the row leads to the home page. It keeps a `&` that's all there is to drop from a query.

### A slash that's left off
- If /about isn't redirected with /about/, it gets no row for that. It can be listed and decided.
- Where /a goes with /a/, /a?id=1 goes with /a/?id=1, even if that has a row with another outcome. If that leads to the home page, /a?id=1 isn't redirected, with tags or without. If /a?id=1 has its own row, its tags go by that.
- If the new copy has /a with some query, and /a goes to the same page as /a/, then /a isn't redirected with tags.
- /a// and /a/index.html/ have no form without the slash, since that would be /a/.
- A listed /a becomes an earlier redirect even if the list sends /a/ to /a, which makes a loop that a decision on either row settles.

### Pages
- A copy that has a symbolic link in it, or no pages, is refused. Its .git folder is ignored.
- A page that can't be parsed gets a warning, and the run goes on.
- Text in `nav`, `select`, `noscript`, `svg`, `iframe`, `template`, scripts and styles is ignored.
- In either copy, a page forwards if it has a meta refresh to an address with a delay under 60 seconds, and no redirect leads to it. With a longer one, such as a session's timeout, it's an ordinary page.
- No redirect is suggested to a page whose canonical link names another page with the same title, other than /. The link only counts if it's a path from / or a whole URL, and gives the very address that the sheet would suggest for that page.
- A page that was split into more than about 50 is found to be weak, and not split. Both go to review.
- Of old pages that match the same text and score within 10, one goes to review if another shares more phrases with the new page, or matches its title or headings better. So a print version that differs a little may go to review. Exact copies are all accepted.
- Pages with the same text weigh as one page. For its phrases to count as on no other page, they also need exactly the same title, or none.

### Pages that weren't saved
- A link is the `href` of an `a`, in a menu too, resolved against the page's own address and not a `<base>`. Its host and any `#` part are ignored. One with a query doesn't count, nor one that isn't http or https.
- In the old copy, an empty folder counts as a folder. An index that was only saved with a query, such as shop/index.html?page=2, doesn't count as its index.

### The list
- It's separated by commas, and each line has as many cells as the header. Spaces around a cell are ignored, and a line of empty cells is blank. One of its three columns can't be there twice.
- Slashes aren't merged, so //a and /a//b have their own rows. An address that begins with // is a path. A `redirects to` that does is refused, since it names a host. So is a `%` without two hex digits, in either.
- If an address's lines encode its `redirects to` in several ways, the first counts.
- Visits belong to the address that's listed. They aren't added to its next address, or to its page's other row.
- A listed address that still exists, or may, or was decided, still shows its finding and best match. A chain that reaches one that may still exist is in review until that one is decided.
- An earlier redirect whose chain ends at a row in review shows that row's best match. One to an address that a decision couldn't name, such as /a for /a/, /a/b for /a%2Fb or a page that forwards, has none.
- A file is only compared at its own address, and not at its folder's. Of `a` and `a?`, only the first that has bytes and isn't a page counts.

### Folder rules
- One is used only where it makes the list shorter. It covers one ending, such as .html or a slash, and names of ASCII letters, digits, `-` and `_`. Other addresses get a line each.
- One for a slash also covers the names without it, unless all it does is drop the slash. A folder has a rule for a slash or for no ending, and not both.
- There's none for the top of the site, and none that would cover a redirect's target, or a page that only the new site has. A listed address counts as one that the old site has, so a rule may cover it with an exception.
- One that keeps each page's name doesn't lead to a folder with an encoded `/ & + = ;`.
- One that leads to a single page has to be right for most of the pages that it covers.

### The sheet
- A decision may name any file of the new site that doesn't forward, including the home page. One with a host or a `#` is refused, even a pasted link to the site itself, since the command doesn't know its host.
- A decision is written back in the sheet's own form. `accept` becomes the address that was accepted, so a later run can't change its meaning. Hex digits are put in capitals, and /a/index.html becomes /a/.
- A row with only a note has no decision, so it follows its page's other row. It follows a `none` even on a row that still exists.
- The sheet is saved before the rules. After a crash, run the command again.
