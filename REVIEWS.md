# Reviews

## 2027-01-07, at 2bf4758
Five bugs, none of them in the slash ticket's own rules. There's no nginx or Apache here, so where a visitor "goes" is by test/servers.py's imitation of both. "Mirrored" means served on loopback and saved with wget 1.21.3, just as README.md says. In every bug the run exits with 0 and gives no warning.

Also tried, with no bug found:
- 400 generated lists with decisions, following every row and shorter spelling through both files, and 29 odd listed addresses through the sheet and back.
- A sheet that's cut short, is a link, or has semicolons, tabs or blank columns; four runs at once; a piped list; one copy inside the other. A cut sheet is refused, unless the cut leaves whole rows.
- Random bytes as a page, a 12 MB page and a Latin-1 file name. Sites of 10,000 pages with 9,000 more copies or near copies of one page, or with a 200,000-line list, took 4 to 6 s.

### Bugs, worst first
1. **The new site's home page is permanently redirected to another page.**
   - Input, mirrored: the new site answers / with a 302 to /en/, so with `--trust-server-names` its copy has en/index.html and no index.html. The old home page's text is now at /en/about/.
   - Right: / isn't redirected, or at least goes to review. It still exists (SPEC.md, rule 3), and no owner wants every visitor to land on the About page.
   - Got: the row `/, redirect, same page, /en/about/`, "to review: 0", and the line `"~^/(?:index\.html)?\?" "/en/about/"`. It catches /?s=rye too.
2. **A redirect leads to another address than its page's, even against a decision.**
   - Input, mirrored: three old pages moved to /list.php?cat=Food%26Drink, /list.php?cat=C%2B%2B and /tag/AC%2FDC/. Wget saves the last as tag/AC%2FDC/index.html.
   - Right: the redirects lead to those addresses (rules 1 and 2). README.md's limit on `%26` is only about what a line matches.
   - Got: /list.php?cat=Food&Drink, which asks for the category "Food"; /list.php?cat=C++, which asks for "C" and two spaces; and /tag/AC%252FDC/, which doesn't exist. Either of the first two, typed correctly as a decision, is written back in the wrong form. The third is refused as missing.
3. **An accepted old address isn't matched by its own line.**
   - Input, mirrored: the old site has /p.asp and /p.asp?item=green%2Dtea, as classic ASP spells a hyphen. They moved to /shop/ and /shop/green-tea/.
   - Right: /p.asp?item=green%2Dtea goes to /shop/green-tea/ (rule 1). README.md names only `%26` and `%3D` as limits.
   - Got: the sheet says /shop/green-tea/, but the visitor goes to /shop/. Only ?item=green-tea matches. A listed /p.php?f=a%2Db%5Fc%2Epdf fails in the same way. A mirrored old /tag/AC%2FDC/ shows as a redirected /tag/AC%252FDC/, and isn't redirected.
4. **A listed address with `%3F` goes where another row does, even if it's in review.**
   - Input: the old pages p.php and p.php?id=1 moved to /p/ and /one/. The list has /p.php%3Fid=1, which redirects to /p.php?id=1, and /p.php%3Fid=2 with no redirect.
   - Right: the first goes to /one/, as its row says (rules 1 and 9). The second is in review, so it isn't redirected (rule 10).
   - Got: both go to /p/, in both files.
5. **An address is redirected though the new copy has a folder of its name, if that's empty.**
   - Input: the old file shop matches new/store/index.html, and new/shop/ is an empty folder.
   - Right: /shop goes to review. README.md says so of any "folder shop/ with no index", and called it proved.
   - Got: `/shop, redirect, same page, /store/`, and a line for it. With an old shop/index.html, the shorter spelling is redirected as well.

### Gaps for the owner to decide
Each was tried. Most are named in README.md or NOTES.md, and may be deliberate.

A page is lost, or a visitor gets the wrong one:
- If the old site links only to /about and its server adds the slash, `wget --mirror` saves a file `about`. Then /about is redirected, but /about/, the page's real address, gets no row and no redirect.
- /p.php?id=1 goes to /one/, but /p.php?id=1&utm_source=mail and /p.php?id=1&fbclid=3 go to /p/, where /p.php does. So does a listed /p.php?x=b%26c whose row says /one/, and /p.php?q=a+b where the row is /p.php?q=a%20b.
- An old a/index.html "still exists" if the new copy has a/index.php. Nothing redirects /a/index.html, which such a server may not have, and its listed visits count as kept.
- Wget cuts a name at 236 bytes, which an 80-letter Thai slug exceeds. The cut name is then accepted as the address: a redirect to it leads nowhere, and one from it misses the real address.
- A dropped "Red pot" is sent to "Green pot", and a dropped post to a listing, with no review. So is a page whose match forwards by a script.
- A new b.html whose canonical link is /b on another host makes the redirect lead to /b, which the copy doesn't have.
- /about isn't redirected with /about/ if that leads home, or if the new copy has only about/logo.png. No row shows it (NOTES.md's first two questions).
- A listed /x//y counts as redirected, though a server that merges slashes would never match its line.

A folder rule catches too much:
- /staff/…/ to /team/ also catches /staff/login, if the new copy lacks that page.
- /blog/gone/ is declined, but a rule for names with no slash sends /blog/gone to /news/gone, which doesn't exist.
- /blog/f/ was accepted for the home page, but /blog/f/?utm_source=mail goes to /news/f/, which doesn't exist.

Size and time:
- 10,000 moved posts take one rule. With each post's slashless spelling, feed/ and ?replytocom=3 in the list, as a log would have them, they take 20,000 lines. One new file blog/feed also turns a folder's rule into a line for each post (NOTES.md's third question).
- A listed search for 80 Japanese characters, at a path that's redirected, makes a line of 4,102 bytes. nginx is known to refuse a parameter of more than about 4,096, and with it the whole file. That couldn't be tried here.
- Two sites of 4,000 pages, each page with a menu of 300 relative links, took 20 s.

## 2027-01-07, second review, at 92acd84
Seven more bugs. This review looked where the one above didn't: at the matching, at reading HTML, and at canonical links. The code is the same, so that review's five bugs still stand. "Goes" and "mirrored" mean what they do there. Each run exits with 0 and gives no warning, unless it says otherwise.

Also tried, with no bug found:
- Mirrored names with Cyrillic, Latin-1, `%25` and `%23`, and a /shop that wget meets after /shop/tea.
- Pages that are cut short, empty, or in UTF-16, Shift_JIS, TIS-620, Windows-1251 or Windows-1255. A second copy of the home page as /home, /index.aspx or /Default.htm, which sends a teaser to review.
- A list with a byte-order mark and CRLF. Sites reached through links. An output folder that's a file or is linked into a site, and a rule file that links out of its folder, which are all refused.
- 20,000 posts in 6,667 daily folders, with a rule each, took 13 s, or 24 s with a 200,000-line list.

### Bugs, worst first
1. **Pages that share only a sidebar are accepted as the same page.**
   - Input: the old gallery/owl.html, fox.html and hare.html were dropped. Each has its own title and picture, no heading, and no text but a 60-word sidebar. The new pictures/tractor.html is built the same way. Two other new pages have that sidebar and 120 words of their own. Both sites have 13 more pages, without it.
   - Right: all three are `weak`, and go to review (rule 4). The titles share nothing, so by README.md's "Scores" a match needs 10 phrases "on no other old page, or on no other new one". Every shared phrase is on three pages of each site. README.md calls those limits proved, and says it's tested that "a sidebar alone is no match".
   - Got: each is `redirect, same page, /pictures/tractor.html`, with a score of 75 and "to review: 0". One folder rule sends /gallery/….html there. With a one-word caption on each page, all three are `weak`.
2. **An old page gets no row and no redirect, because of its first tag.**
   - Input, mirrored: /about.php is `<link rel="stylesheet" href="s.css"><title>About</title><body><h1>About</h1><p>…`, with no doctype or `<html>`. Its text moved to /company/.
   - Right: it's redirected there. It "begins like HTML" (NOTES.md), so it's a page and has a row (rule 6). Without the `<link>` it's found.
   - Got: it isn't on the sheet or in the count. If it's listed, the sheet says that it "isn't an old page". The same happens after `<div>`, `<h1>`, `<style>`, `<script>`, `<table>` or `<base>`. A folder rule sent such a /blog/rye.php to /news/rye/, which doesn't exist, though its text is at /recipes/rye/.
3. **A redirect leads to a print copy, though its canonical link names the real page.**
   - Input, mirrored: the old /rye.html moved to /rye/index.php, which also has 200 words of comments. /rye/index.php?print=1 has the same title and just the article. Both have the canonical link /rye/index.php.
   - Right: it leads to /rye/. NOTES.md says that no redirect "is suggested to a page whose canonical link names another with the same title".
   - Got: `/rye.html, redirect, same page, /rye/index.php?print=1`, with no review. A print copy also wins if its link is relative, as `rye.html`, or is /rye for /rye/. With the link /rye/ to rye/index.html, the answer is right.
4. **A `;` in a target is written as `%3B`.** This is the reverse of bug 2 above, since the real address has nothing encoded.
   - Input, mirrored: /y.html moved to /forum/index.php?action=help;page=rules, as some forums spell their addresses.
   - Right: the redirect leads to that address (rule 1).
   - Got: /forum/index.php?action=help%3Bpage=rules, which is one parameter and not two. A path's /a;b=1 likewise becomes /a%3Bb=1.
5. **Old pages in some standard encodings match nothing.**
   - Input: a Thai page that declares `charset=windows-874` in a meta tag, and a new page with the same title and text in UTF-8.
   - Right: `same page`, as it is when it declares tis-620. Browsers read both.
   - Got: `no match`, "No new page shares anything distinctive with it", and the old title `¹»£±ÁÀº´¿·Æ`. So such a site has to be matched by hand, from titles that can't be read. The same happens with Windows-31J, x-sjis, iso-2022-jp and iso-8859-8-i.
6. **Combined pages with print versions take minutes.**
   - Input: 6,000 old glossary entries of 100 to 300 words became one new page of 8 MB. Each also has a ?print=1 version, which adds the paragraph "Print this page now".
   - Right: seconds. Without that paragraph, the same 12,000 pages take 9 s.
   - Got: 178 s, which every run after a decision takes again. 1,000, 2,000 and 4,000 entries took 5, 22 and 89 s. All were accepted.
7. **A page that quotes a refresh tag is taken to forward, and can't be chosen.**
   - Input: /howto.html moved to /guide/, which adds the sample `<textarea><meta http-equiv="refresh" content="0; url=https://example.com/"></textarea>`.
   - Right: it's redirected there. A browser shows the sample as text, and stays on the page.
   - Got: `no match`. The decision /guide/ is refused with exit code 2, as "missing or forwards elsewhere". An old page with the sample gets the finding `forwards`.

### Gaps for the owner to decide
Each was tried, and follows from a line of NOTES.md.
- A page whose path has `%3F` is accepted under a wrong address. A mirrored new /wiki/What%3F is given as the target /wiki/What, and the right address is refused as a decision. A mirrored old /faq/why%3F/ shows as a redirected /faq/why?/index.html, and isn't redirected.
- If the old site links to both /a/ and /a/index.php, wget saves two files, which count as two pages. After the decision /c/ for /a/, /a/index.php still goes to its match, /b/, with no remark. README.md gives just this pair as rows that follow each other.
- A new /webcam/ that reloads itself by `content="30; url=/webcam/"` counts as forwarding. Its old page gets `no match`, and no decision can lead there.
