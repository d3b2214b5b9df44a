# relaunch
When a website is rebuilt, its old addresses need somewhere to go. This command reads saved copies of the old site and the new one, and pairs their pages by content. It writes a short list of permanent redirects for nginx and for Apache, and a review sheet with the evidence. Doubtful matches aren't redirected until you decide them.

## Redirecting a site
First build the program, which needs Python 3.11 or later and a C compiler. It's written to tmp/main, and needs the folder main.foreign beside it.

    stet build

### 1. Save both sites
The program reads folders in which each file's path is its address. Wget makes such copies, if you put your own sites' names in these commands:

    wget --mirror --trust-server-names --no-host-directories --directory-prefix=old https://www.example.com/
    wget --mirror --trust-server-names --no-host-directories --directory-prefix=new https://staging.example.com/

Without `--trust-server-names`, an address that only redirects is saved as if it were a page. Don't add `--adjust-extension`, which changes the names. The steps below use a bakery's two sites, which are already saved in demo/, so you can run them as shown.

### 2. Run the program
Give it the old copy, the new copy and a folder to write to.

    tmp/main demo/old demo/new out/demo

That prints:

    10 old addresses
      redirected:   6 (2 folder rules, 1 single address)
      still there:  1
      declined:     0
      to review:    3 (see out/demo/review.csv)

The six redirects take just three lines. One folder rule sends the posts in /blog/ to /news/, another sends the pages in /staff/ to /team/, and the single address keeps a dropped post from the first rule. An address that the new copy has, as it has / here, *still exists*, and is never redirected.

### 3. Decide the doubtful rows
Open out/demo/review.csv in a spreadsheet. It has a row for each old address, with those in review first. Each row has the best match, its scores, passages that the two pages share, and the runners-up.

In the `decision` column, write `accept` to take the best match, the path of a better page, or `none` for no redirect. A decision also overrides a match that was accepted, and those can be wrong, so look over the redirected rows too. For the bakery, fill in these two:

| old address | finding | decision |
|-|-|-|
| /blog/christmas.html | no match | none |
| /menu.html | split | /bread/ |

Save the sheet in place as UTF-8 CSV, and run the same command again. It keeps the `decision` and `note` columns, rewrites everything else, and prints:

    10 old addresses
      redirected:   7 (2 folder rules, 2 single addresses)
      still there:  1
      declined:     1
      to review:    1 (see out/demo/review.csv)

You can repeat this as often as you like. An address that's still in review isn't redirected.

### 4. Install the redirects
For Apache 2.4, put the contents of out/demo/redirects.apache.conf at the top of the site's .htaccess, or in its VirtualHost.

For nginx, include out/demo/redirects.nginx.conf in the `http` block, and put this line in the site's `server` block:

    if ($relaunch_target) { return 301 $relaunch_target; }

Both files have the same redirects. They haven't been run in a real nginx or Apache, so try them on a staging site first.

### If a run fails
The program exits with 2 for bad arguments, a site that it can't read, or a mistake in the sheet or the list, and then it writes no files. It exits with 3 if it can't write its files.

## Reading the sheet
The `finding` column says why a match was or wasn't accepted.

| Finding | Accepted | Meaning |
|-|-|-|
| same page | yes | One new page clearly has its text. |
| combined | yes | The same, and other old pages fill other parts of that page. |
| split | no | Its text is spread over several new pages. |
| close call | no | Another new page matches nearly as well. |
| lookalike | no | Another old page is a better match for the same text, even if only just. |
| excerpt | no | The new page has another title and lacks the old one's ending, as a listing would. |
| two pages | no | The old copy has pages at both /a%2Fb and /a/b, which share the row, and they aren't accepted for the same new page. |
| home page only | no | The best match is the home page, which isn't the same page. |
| weak, no match | no | Too little distinctive text is shared, or nothing is. |
| forwards, unreadable | no | The old page only sent visitors on, by a refresh in under 60 seconds, or couldn't be parsed. |
| not saved | no | The old site links to it, but its copy couldn't hold the page. |

Wget can't save both /shop and /shop/tea, and drops /shop. If an old page links to /shop, and the folder shop/ has no index, /shop gets a row with the finding `not saved`. A folder that nothing links to gets none. To have the page matched, save it as shop.html with a canonical link to /shop. If the new copy has a folder shop/ with files but no index, an old /shop *may still exist*, so it goes to review whatever its finding.

One saved page may have two rows, as the file a/index.php has /a/ and /a/index.php. A row with no decision of its own follows the other's, and its remarks say so. Its `decision` cell stays empty, so changing or clearing your one decision changes both. A row that still exists, or may still exist, follows no other.

## Addresses that a crawl can't see
Logs and search reports show unlinked pages, downloads and earlier redirects. Put them in a UTF-8 CSV file, such as demo/list.csv:

    address,visits,redirects to
    https://bakery.example/?utm_source=mail,900,
    /blog/rye.html,400,
    /rye,200,/blog/rye.html
    /easter-offer.html,100,

Give that file with `--list`:

    tmp/main demo/old demo/new out/listed --list demo/list.csv

That sends /rye straight to /news/rye/, puts the offer first for review, and prints:

    12 old addresses
      redirected:   7 (2 folder rules, 2 single addresses)
      still there:  1
      declined:     0
      to review:    4 (see out/listed/review.csv)
      visits kept:  1500 of 1600

Those are the visits of rows that are redirected or still there. The sheet gains a last column, `visits`, and its rows in review come most visited first. Give the list on every later run too, since a filled-in row that only the list gave is refused without it.

| Column | What it holds |
|-|-|
| address | A path from /, or an http or https link, whose host is ignored. |
| visits | Optional. It's empty or up to 12 digits, and adds up across an address's lines. |
| redirects to | Optional. It's empty, or the path where the old server sent the address. That path counts as listed too. An address can have only one, and one to itself is ignored. |

The columns may be in any order or case, and others are ignored. Any `#` part is dropped, and so are any tags at the end of a query, such as `utm_source`, so their visits add to the row without them. If a line is faulty, the message names it and nothing is written. A list of 200,000 lines adds a few seconds.

An address that already has a row keeps its finding and outcome. Any other gets a row. Unless it still exists, may still exist or is decided, it goes by the first of these findings that fits:

| Finding | Meaning |
|-|-|
| earlier redirect | It shares the fate of its next address, through a chain of any length. It leads to that address if it still exists and a decision could name it, goes straight to the same page if it's redirected, and is declined if it's declined. Otherwise it's in review, as is a loop. Its `decision` cell stays empty, so one decision at a chain's end settles all of it. |
| same file | The old copy has a file there that isn't empty or a page, and just one such file in the new copy has the same bytes. It's redirected there. With several, it's a `close call` in review. |
| listed only | It's in review, with no best match. But if /about/ has a row, /about becomes an `earlier redirect` to it, unless it has a query. |

One that would lead to the home page is in review until you decide its own row.

## Slashes, tags and encodings
If /about/ is redirected, the same rule or line sends /about and /about?utm_source=mail straight to that page too, but not the other way round. /about is left alone if it has a row of its own, if it still exists or may, or if /about/ leads to the home page.

Mailings and adverts add *tags* to the end of a link: `gclid`, `fbclid` and `utm_…` parameters. A row's line covers those, so /p.php?id=1&utm_source=mail goes where /p.php?id=1 does, and isn't redirected if that isn't. This holds even at a path that the new site has, as with /?p=12. It doesn't if the row leads to the home page, or if the link with its tags has its own row or still exists.

A query's punctuation matches whether it's plain or encoded, so /a?x=b%26c and /a?x=b&c are one row. `%2F` in a saved name's path is an encoded slash. Servers decode a path before they try the lines, so /tag/AC%2FDC/ and /tag/AC/DC/ are one row too. Apache needs `AllowEncodedSlashes On` for that.

A decision keeps each of `/ & + = ;` plain or encoded, as you typed it, and so does the list's `redirects to`. A saved name shows whether a path's slash was encoded, so the decision /tag/AC/DC/ is refused if the copy only has /tag/AC%2FDC/.

## Which files are pages
Only an old file that's a page gets a row without being listed. A file is a page if any of these holds, in upper or lower case:
- Its name ends in .html or .htm.
- After any blank lines, comments and XML declarations, it begins with a `head`, `title`, `meta` or `body` tag. Or it begins with any `<`, and has `<!doctype html` or `<html` within 1,024 bytes of that.
- It has `<!doctype html` or `<html` within its first 4,096 bytes, as after a server's notice. Its name, before any query, then has to have no extension, or end in .php, .asp, .aspx, .jsp, .cfm, .html or .htm.

## Scores
Python's html.parser reads each page. A phrase is three words in a row. A phrase, a heading or a word of a title is ignored if it's on most pages of its site, and otherwise counts as 1/n if it's on n pages. Phrases make up three fifths of a score, and the title and the headings one fifth each.

A match is only accepted if it scores at least 55, leads every other candidate by 10, keeps 30% of the old text and shares 10 distinctive phrases' worth. Unless the titles match by half, it has to keep 30% of the last fifth of the old text too. Unless the titles match by half, or the headings if the old page has no title of its own, it also needs 10 shared phrases that are on no other old page, or on no other new one. A copy with the same text and the same title isn't another page. For the home page, 70% of each page's text has to be in the other.

## Limits
The program gives no warning of these.
- **A real address may be missed.** If the old site links only to /about, and its server adds the slash, the real /about/ gets no redirect unless wget had `--trust-server-names`.
- **A very long query makes a line that nginx may refuse,** and with it the whole file. About 80 Japanese characters or 300 punctuation marks pass its limit of some 4,096 bytes.
- **A wrong match may be accepted.** Relaunches often retitle pages, so a dropped "Red pot" can lead to a new "Green pot" with the same description, and a dropped post to a listing that has all its text. A print copy can beat its page if its canonical link is relative, or says /rye or /rye/index.php for /rye/.
- **A folder rule also catches addresses that neither copy has,** such as /staff/login. It may catch /blog/gone though /blog/gone/ was declined, or a tagged link to a row that leads home.
- **A page may be passed over.** An /about.php that begins with a tag such as `link` or `div`, and has no doctype or `<html`, isn't a page and gets no row. One in windows-874, Windows-31J, x-sjis, iso-2022-jp or iso-8859-8-i matches nothing.
- **Forwarding may be misjudged.** A script's redirect isn't seen, so a redirect to that page takes a second step. A page that quickly reloads itself, or quotes a refresh tag in a `textarea`, is taken to forward and can't be chosen.
- **A saved name may not be the real address.** Wget cuts a name at 236 bytes, and saves a path's `%3F` as `?`, so redirects from or to such a page go wrong. A name can't show whether `& + = ;` were encoded, so a suggested match has them plain. If the page is really /list.php?cat=Food%26Drink, type that as the decision.
- **A visitor may miss a row's line, and go by another.** That happens with `%3F` in a listed path, an encoded letter or digit in a query, or `+` where the row has a space. A server that merges slashes never matches a listed /x//y.
- **The new copy is taken at its word.** An empty folder shop/ doesn't keep /shop from being redirected. An old /a/index.html counts as still there if the copy has a/index.php. A b.html whose canonical link is /b makes redirects lead to /b, even if the link is for another host.
- **Some addresses have to be listed or decided separately.** No row shows that /about isn't redirected with /about/, as when that leads home or the new copy has about/logo.png. If wget saved both a/index.html and a/index.php, they're two pages, and a decision on one doesn't cover the other.
- **The rules may be long.** One new /blog/feed turns the rule for /blog/…/ into a line for each post, and so can a list with each post's feed/ and ?replytocom=3.
- **Some sites are slow.** Two of 20,000 short pages each take about 30 seconds and 1 GB, and two of 4,000 take nearly as long if each page has 300 relative links. Thousands of combined pages that each have a print version take minutes.

## What's proved
`stet prove` checks the statements below for every input. Most of their claims are on `settle` in src/settlement.stet, in the order of NOTES.md's rules.

They hold for the rows and rules in memory, whichever folder rules the program chose. They don't cover the files that it writes, or rule out a panic. They take each address as the program read it, and know the new site only by its copy, so the limits above still apply. An address "may still exist" if the new copy has a folder of that name with a file somewhere in it.

These say where visitors go:
- Every address that the sheet marks as redirected leads to exactly its chosen page. That page is in the new copy, wasn't found to forward, and isn't redirected again.
- An address that's in review or was declined isn't redirected.
- The address / is never redirected, even if the new copy has no page there.
- No file of the new copy is redirected. If it's an index, nor is its folder, with or without the slash.
- An address that may still exist is only redirected by a decision on its own row.
- Where the new copy has a page with a query, no other query at that path is redirected unless it was accepted, or only adds tags to an address that was.
- A link that only adds tags to a row's query goes where that row does, unless that's the home page. The exceptions are that the link has a row or still exists, with all of those tags or with some.
- No address at all leads to /, or to /index.php and its like, unless it was accepted for it. A language's front page, such as /en/, has no such protection.

These are about a slash that's left off:
- If the row /about/ is redirected, /about goes straight to the same page. The exceptions are that /about has a row, still exists or may, or would lead to the home page. This doesn't cover a row that has a query, or ends in // or /index.html/.
- If /about/ has a row and /about doesn't, /about never goes anywhere else, unless a folder rule for addresses without a slash catches it.
- If both go to one page that isn't the home page, /about?x goes where /about/?x does, but never to the home page. The exceptions are that /about?x has a row, or the new copy has a query at either path. If x ends in tags, it's also an exception that what's left of it with fewer has a row at /about, or leads home at /about/.

These are about the sheet:
- Every address of an old page that was found, or found to be missing, has a row. So has every address that was read from the list. Each decision and note that was read from the sheet is in its row.
- A decision that could be read is refused for just three reasons: its row is neither an old page nor listed, it redirects an address that still exists, or it names a page that's missing or forwards.
- A row with no decision follows the decision on its page's other row, unless it still exists or may. Two rows that show the same page only lead to different pages if each was decided.
- An address that's gone is redirected or declined as its decision says. With no decision, it's redirected if its finding is `same page`, `combined` or `same file`, and is otherwise in review. A `same file` that would lead to the home page is in review too, and earlier redirects go by the next rule.
- An undecided earlier redirect shares its next address's fate as the table above says, unless it still exists or may. A loop of them is in review. None is redirected to the home page, or anywhere but where its next address ends up.
- The list gives no finding or earlier redirect to an old page's address, so those rows go by the matches and decisions alone.
- `same page` and `combined` need the best match's figures to reach the limits under "Scores". A match that reaches them is only held back as a split, a lookalike, two pages or unreadable.

## What's only tested
`stet test --scripts` checks these parts, on examples and on generated inputs.
- Tests cover which files are pages or indexes, which pages forward, how a file's name becomes an address, the address that a canonical link adds, and reading HTML. Generated copies check that every address of every file counts as still there, and that nothing else does but /.
- Both of a page's rows show that page, even if wget saved one of its addresses twice.
- The pages that weren't saved are found, on generated folders and links.
- Tests cover reading the list, finding the files with the same bytes (by their SHA-256), the visits, the order of the rows, and the best match that a listed address shows. test/lists.py compares generated lists with a plain model, and follows them through both servers' files.
- The scores, the other figures and the finding that a page gets are only tested. Generated families of near twins check that none is sent to another's page, generated blogs that a dropped post isn't sent to a listing of its opening, and generated sections that a sidebar alone is no match, even where several pages have no other text.
- A redirected address with no query still goes to its page when a visitor adds one, such as ?utm_source=mail. Which parameters are tags is only tested too.
- Encoding a query's punctuation changes neither its row nor where it goes, and a decision's `/ & + = ;` are read and written as typed. test/tags_and_encodings.py asks both servers' files for generated rows with tags and in many encodings, and follows generated decisions.
- An address shares one line with its form without the slash. test/slashes.py tries generated sites at both forms of every address, including those that only a folder rule knows.
- The rules are short, and neither one very long page nor a list of 200,000 lines slows the run much.
- The sheet reads back as it was written, on generated decisions and notes, and decisions survive a later run or a crash.
- The rules are written out correctly for each server, as far as an imitation of each can show. test/relaunches.py follows both files on generated sites that have moved folders, combined pages, queries, a new home page and a reviewer's decisions.
