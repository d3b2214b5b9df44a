# Notes

## Open questions
- If the new copy lacks /, an old /index.php still follows its text, to /en/about/ say, with no review. Should it always exist, as / does?
- Wget saves a query's `/` as `%2F` however it was written, so a suggested match has it plain, as in ?go=a/b. Should `%2F` there be taken as encoded, as it is in a path?

## Rules that must always hold
1. Every accepted old address leads to exactly its chosen page.
2. It gets there in one step: the chosen page exists, and isn't redirected itself.
3. An address that still exists is never redirected, whether it's a page or any other file, and whatever was decided for another. The address / always still exists, so it's never redirected.
4. A weak match goes to review, and no rule redirects it until a person decides.
5. Nothing is dumped on the home page: only an address that was accepted for it leads there.
6. Every old page that the copy holds, or shows to be missing, is on the review sheet, and running the command again loses no decision.
7. A page's addresses are never redirected to different pages, unless the reviewer decided each.
8. Every listed address is on the sheet, and no list changes where an old page's address leads.
9. An earlier redirect that the reviewer hasn't decided is only ever redirected, in one step, to where its next address ends up, and never to the home page.
10. No rule redirects a listed address that's in review or declined.
11. An address that's redirected because its slash was left off goes straight to the page where the address with the slash goes.
12. A slash that's left off never changes where a redirected row leads.
13. Encoding the punctuation in a row's query never changes where its visitors go.
14. A redirect never encodes or decodes a `/ & + = ;` that the reviewer typed.

## Other rules
Addresses
- They come from the copies' file names, the old pages' links and any list, and not from a WARC file. So a saved /Why%3F is taken for /Why.
- Apart from /, "still exists" is judged by the saved copy of the new site. An address that the copy lacks is unknown to the command, and a folder rule may catch it.
- If the new copy lacks /, no decision or earlier redirect can lead there. An old /?p=12 or /index.php goes by its own row either way.
- /a/ and /a/index.html are one address. Addresses are case-sensitive, and both sites are taken to be on one host.
- /a still exists if the new site has /a/, since servers add the slash. So does /a?x if it has /a/?x.
- /a may still exist if the new copy has a folder a/ with no index, since wget can't save a page there. It goes to review whatever its match, and no folder rule redirects it.
- A folder's index.htm, index.php, default.asp or default.aspx also has the folder's address, unless another file has it. In the new copy, that address still exists even if the file isn't a page or has a query.
- If a.html gives /a as its canonical address, on whatever host, it has both, and redirects lead to /a.
- A `?` in a file's name begins a query. Such a page is redirected only for that query, and for it with tags added. The files `a` and `a?` have one address, and the sheet shows one of them. If one has a second address, it's that one.
- A saved name's `%2F` has to be in capitals, as wget writes it. The sheet shows an old path's slash as the old copy has it, or else encoded if the list ever has it so, and all other `/ & + = ;` plain.
- An old /a%2Fb still exists if the new copy has /a/b, and the other way round, since a redirect would catch both.
- In a query, `+` and a space are different marks, and a line doesn't match an encoded letter or digit.
- Any other rule also applies when a visitor adds a query, which is dropped. It doesn't if it leads to the home page. If the new site has that path with some query, it only does for a query made of tags.
- The home page is /, and not a language's front page such as /en/. An index file at the top with no query, such as /index.php, counts as the home page too, and so does / with a query.

Tags
- `gclid`, `fbclid` and `utm_` are case-sensitive. A stray `&` among them, or at the end of a visitor's query, counts as a tag.
- If a link is more than one row's address with tags added, the longest row's line wins. An address that still exists keeps its tags from a shorter row's line too.
- A tag's value may have `%26` in it. So a row such as /a?id=1&gclid=2&page=3 takes a line whenever /a?id=1 has one.
- With tags added, a row that leads to the home page goes where it would if it had no row.
- The list drops tags from `redirects to` too, and even if an old page was saved with them or the row leads to the home page. It keeps a `&` that's all there is to drop from a query.

A slash that's left off
- Accepting /about/ for the home page doesn't count for /about, which can be listed and decided.
- If the new copy has a folder about/ with no index, /about isn't redirected with /about/, and gets no row unless it's listed.
- Where /a goes with /a/, /a?id=1 goes with /a/?id=1, even if that has a row with another outcome. If that leads to the home page, /a?id=1 isn't redirected, with tags or without. If /a?id=1 has its own row, its tags go by that.
- If the new site has /a with some query, and /a goes to the same page as /a/, then /a isn't redirected with tags.
- /a// and /a/index.html/ have no shorter spelling, since that would be /a/.
- A listed /a becomes an earlier redirect even if the list sends /a/ to /a, which makes a loop that a decision on either row settles.

Pages
- A page is a file that ends in .html or .htm, or begins like HTML after any blank lines and comments, or has HTML after a notice as README.md says. Other old files get no redirects of their own, unless they're listed.
- A copy that has a symbolic link in it, or no pages, is refused. Its .git folder is ignored.
- Text in `nav`, `select`, `noscript`, `svg`, `iframe`, `template`, scripts and styles is ignored.
- In either copy, a page forwards if it has a meta refresh to an address with a delay under 60 seconds. With a longer one, such as a session's timeout, it's an ordinary page. So is one that forwards by a script.
- No redirect leads to a page that forwards. None is suggested to a page whose canonical link names another with the same title.
- An address can lead to only one page, so a person chooses where a split page leads.
- A match under another title is accepted, since relaunches often retitle pages. So is a twin or a listing with the same text, unless another old page fits that text better.
- A page that was split into more than about 50 is found to be weak, and not split. Both go to review.
- A page that can't be parsed gets a warning, and the run goes on.
- Of old pages that match the same text and score within 10, one goes to review if another shares more phrases with the new page, or matches its title or headings better. So a print version that differs a little may go to review. Exact copies are all accepted.
- Pages with the same text have to have exactly the same title, or none, for its phrases to count as on no other page. They weigh as one page's either way.

Pages that weren't saved
- A link is the `href` of an `a`, in a menu too, resolved against the page's own address and not a `<base>`. Its host and any `#` part are ignored. One with a query doesn't count, nor one that isn't http or https.
- An empty folder counts as a folder. An index that was only saved with a query, such as shop/index.html?page=2, doesn't count as its index.

The list
- It's separated by commas, and each line has as many cells as the header. Spaces around a cell are ignored, and a line of empty cells is blank. One of its three columns can't be there twice.
- Slashes aren't merged, so //a and /a//b have their own rows, though a server may take them for /a and /a/b.
- An address that begins with // is a path. A `redirects to` that does is refused, since it names a host. So is a `%` without two hex digits, in either.
- If an address's lines spell its `redirects to` in several ways, the first counts.
- Visits belong to the address that's listed. They aren't added to its next address, or to its page's other row.
- A listed address that still exists, or may, or was decided, still shows its finding and best match. One that may still exist can be decided, and until then a chain that reaches it is in review.
- An earlier redirect whose chain ends at a row in review shows that row's best match.
- An earlier redirect to an address that a decision couldn't name, such as /a for /a/, /a/b for /a%2Fb or a page that forwards, has no best match.
- A file is only compared at its own address, and not at its folder's. Of `a` and `a?`, only the first that has bytes and isn't a page counts.
- A listed address that the new copy has counts as one that both sites have, so a folder rule may cover it with an exception.

Folder rules
- One is used only where it makes the list shorter. It covers one ending, such as .html or a slash, and names of ASCII letters, digits, `-` and `_`. Other addresses get a line each.
- One for a slash also covers the names without it, unless all it does is drop the slash. A folder has a rule for a slash or for no ending, and not both.
- There's none for the top of the site, and none that would cover a page that only the new site has, or a redirect's target. So a new /blog/feed costs /blog/…/ its rule, and each post takes a line.
- One that keeps each page's name doesn't lead to a folder with an encoded `/ & + = ;`.
- One that leads to a single page has to be right for most of the pages that it covers.

The sheet
- A decision may name any file of the new site that doesn't forward, including the home page. One with a host or a `#` is refused, even a pasted link to the site itself, since the command doesn't know its host.
- Apart from `/ & + = ;`, a decision is respelled as the sheet spells addresses. Hex digits are put in capitals, and /a/index.html becomes /a/.
- Nothing is written if a decision can't be understood or carried out, or if a filled-in row is neither an old page nor listed.
- A row with only a note has no decision, so it follows its page's other row. It follows a `none` even on a row that still exists.
- `accept` is written back as the address that was accepted, so a later run can't change its meaning.
- The sheet is saved before the rules. After a crash, run the command again.
