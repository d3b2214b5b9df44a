# Reviews

## 2027-01-07, at 2bf4758
Five bugs, none of them in the slash ticket's own rules. There's no nginx or Apache here, so where a visitor "goes" is by test/servers.py's imitation of both. "Mirrored" means served on loopback and saved with wget 1.21.3, just as README.md says. In every bug the run exits with 0 and gives no warning.

Also tried, with no bug found:
- 400 generated lists with decisions, following every row and shorter spelling through both files, and 29 odd listed addresses through the sheet and back.
- A sheet that's cut short, is a link, or has semicolons, tabs or blank columns; four runs at once; a piped list; one copy inside the other. A cut sheet is refused, unless the cut leaves whole rows.
- Random bytes as a page, a 12 MB page and a Latin-1 file name. Sites of 10,000 pages with 9,000 more copies or near copies of one page, or with a 200,000-line list, took 4 to 6 s.

### Bugs, worst first
1. **The new site's home page is permanently redirected to another page.**
   - Input, mirrored: the new site answers / with a 302 to /en/, so with `--trust-server-names` its copy has en/index.html and no index.html. The old home page's text is now at /en/about/.
   - Right: / isn't redirected, or at least goes to review. It still exists (SPEC.md, rule 3), and no owner wants every visitor to land on the About page.
   - Got: the row `/, redirect, same page, /en/about/`, "to review: 0", and the line `"~^/(?:index\.html)?\?" "/en/about/"`. It catches /?s=rye too.
2. **A redirect leads to another address than its page's, even against a decision.**
   - Input, mirrored: three old pages moved to /list.php?cat=Food%26Drink, /list.php?cat=C%2B%2B and /tag/AC%2FDC/. Wget saves the last as tag/AC%2FDC/index.html.
   - Right: the redirects lead to those addresses (rules 1 and 2). README.md's limit on `%26` is only about what a line matches.
   - Got: /list.php?cat=Food&Drink, which asks for the category "Food"; /list.php?cat=C++, which asks for "C" and two spaces; and /tag/AC%252FDC/, which doesn't exist. Either of the first two, typed correctly as a decision, is written back in the wrong form. The third is refused as missing.
3. **An accepted old address isn't matched by its own line.**
   - Input, mirrored: the old site has /p.asp and /p.asp?item=green%2Dtea, as classic ASP spells a hyphen. They moved to /shop/ and /shop/green-tea/.
   - Right: /p.asp?item=green%2Dtea goes to /shop/green-tea/ (rule 1). README.md names only `%26` and `%3D` as limits.
   - Got: the sheet says /shop/green-tea/, but the visitor goes to /shop/. Only ?item=green-tea matches. A listed /p.php?f=a%2Db%5Fc%2Epdf fails in the same way. A mirrored old /tag/AC%2FDC/ shows as a redirected /tag/AC%252FDC/, and isn't redirected.
4. **A listed address with `%3F` goes where another row does, even if it's in review.**
   - Input: the old pages p.php and p.php?id=1 moved to /p/ and /one/. The list has /p.php%3Fid=1, which redirects to /p.php?id=1, and /p.php%3Fid=2 with no redirect.
   - Right: the first goes to /one/, as its row says (rules 1 and 9). The second is in review, so it isn't redirected (rule 10).
   - Got: both go to /p/, in both files.
5. **An address is redirected though the new copy has a folder of its name, if that's empty.**
   - Input: the old file shop matches new/store/index.html, and new/shop/ is an empty folder.
   - Right: /shop goes to review. README.md says so of any "folder shop/ with no index", and called it proved.
   - Got: `/shop, redirect, same page, /store/`, and a line for it. With an old shop/index.html, the shorter spelling is redirected as well.

### Gaps for the owner to decide
Each was tried. Most are named in README.md or NOTES.md, and may be deliberate.

A page is lost, or a visitor gets the wrong one:
- If the old site links only to /about and its server adds the slash, `wget --mirror` saves a file `about`. Then /about is redirected, but /about/, the page's real address, gets no row and no redirect.
- /p.php?id=1 goes to /one/, but /p.php?id=1&utm_source=mail and /p.php?id=1&fbclid=3 go to /p/, where /p.php does. So does a listed /p.php?x=b%26c whose row says /one/, and /p.php?q=a+b where the row is /p.php?q=a%20b.
- An old a/index.html "still exists" if the new copy has a/index.php. Nothing redirects /a/index.html, which such a server may not have, and its listed visits count as kept.
- Wget cuts a name at 236 bytes, which an 80-letter Thai slug exceeds. The cut name is then accepted as the address: a redirect to it leads nowhere, and one from it misses the real address.
- A dropped "Red pot" is sent to "Green pot", and a dropped post to a listing, with no review. So is a page whose match forwards by a script.
- A new b.html whose canonical link is /b on another host makes the redirect lead to /b, which the copy doesn't have.
- /about isn't redirected with /about/ if that leads home, or if the new copy has only about/logo.png. No row shows it (NOTES.md's first two questions).
- A listed /x//y counts as redirected, though a server that merges slashes would never match its line.

A folder rule catches too much:
- /staff/…/ to /team/ also catches /staff/login, if the new copy lacks that page.
- /blog/gone/ is declined, but a rule for names with no slash sends /blog/gone to /news/gone, which doesn't exist.
- /blog/f/ was accepted for the home page, but /blog/f/?utm_source=mail goes to /news/f/, which doesn't exist.

Size and time:
- 10,000 moved posts take one rule. With each post's slashless spelling, feed/ and ?replytocom=3 in the list, as a log would have them, they take 20,000 lines. One new file blog/feed also turns a folder's rule into a line for each post (NOTES.md's third question).
- A listed search for 80 Japanese characters, at a path that's redirected, makes a line of 4,102 bytes. nginx is known to refuse a parameter of more than about 4,096, and with it the whole file. That couldn't be tried here.
- Two sites of 4,000 pages, each page with a menu of 300 relative links, took 20 s.
