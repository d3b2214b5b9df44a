# relaunch
Pairs the pages of a client's old and new websites by their content. It writes a short redirect list, and a review sheet with the evidence and the doubtful matches.

    stet build
    tmp/main demo/old demo/new out/demo

That prints:

    10 old addresses
      redirected:   6 (2 folder rules, 1 single address)
      still there:  1
      declined:     0
      to review:    3 (see out/demo/review.csv)

Building needs Python 3.11 or later and a C compiler. Keep the folder main.foreign beside the program.

The first two arguments are saved copies of the sites, in which each file's path is its address. `wget --mirror` makes such a copy, best without `--adjust-extension`. For the new site add `--trust-server-names`, or an address that only redirects is saved as if it were a page. The third is a folder, which gets:

| File | What it is |
|-|-|
| redirects.nginx.conf, redirects.apache.conf | The same permanent redirects for each server. The top of each file says how to install it. |
| review.csv | A row for each old address, with the doubtful ones first. It has the best match, its scores, passages that the pages share, and the runners-up. |

If /about/ is redirected, the same rule or line sends /about and /about?utm_source=mail straight to that page too, but not the other way round. /about is left alone if it has a row of its own, if it still exists or may, or if /about/ leads to the home page.

Mailings and adverts add *tags* to the end of a link: `gclid`, `fbclid` and `utm_…` parameters. A row's line covers those, so /p.php?id=1&utm_source=mail goes where /p.php?id=1 does, and isn't redirected if that isn't. This holds even at a path that the new site has, as with /?p=12. It doesn't if the row leads to the home page, or if the link with its tags has its own row or still exists.

A page may begin with plain text, such as a server's notice. Unless its file ends in .html or .htm, it's then only found if `<!doctype html` or `<html` is within its first 4,096 bytes, and its name, before any query, has no extension or ends in .php, .asp, .aspx, .jsp, .cfm, .html or .htm. Case doesn't matter.

Wget can't save both /shop and /shop/tea, and drops /shop. If an old page links to /shop, and the folder shop/ has no index, /shop gets a row with the finding `not saved`. A folder that nothing links to gets none. To have the page matched, save it as shop.html with a canonical link to /shop. If the new copy has a folder shop/ with no index, an old /shop goes to review whatever its finding, since it may still exist.

A query's punctuation matches whether it's plain or encoded, so /a?x=b%26c and /a?x=b&c are one row. `%2F` in a saved name is an encoded slash. Servers decode a path before they try the lines, so /tag/AC%2FDC/ and /tag/AC/DC/ are one row too. Apache needs `AllowEncodedSlashes On` for that.

It exits with 2 for bad arguments, a site that it can't read or a mistake in the sheet or the list, and with 3 if it can't write. Two sites of 20,000 short pages each take about 30 seconds and 1 GB.

## Addresses that a crawl can't see
Logs and search reports show unlinked pages, downloads and earlier redirects. Put them in a UTF-8 CSV file, such as demo/list.csv:

    address,visits,redirects to
    https://bakery.example/?utm_source=mail,900,
    /blog/rye.html,400,
    /rye,200,/blog/rye.html
    /easter-offer.html,100,

Then `tmp/main demo/old demo/new out/demo --list demo/list.csv` sends /rye straight to /news/rye/, puts the offer first for review, and prints:

    12 old addresses
      redirected:   7 (2 folder rules, 2 single addresses)
      still there:  1
      declined:     0
      to review:    4 (see out/demo/review.csv)
      visits kept:  1500 of 1600

Those are the visits of rows that are redirected or still there. The sheet gains a last column, `visits`, and its rows in review come most visited first. Give the list on every later run too, since a filled-in row that only the list gave is refused without it.

| Column | What it holds |
|-|-|
| address | A path from /, or an http or https link, whose host is ignored. |
| visits | Optional. It's empty or up to 12 digits, and adds up across an address's lines. |
| redirects to | Optional. It's empty, or the path where the old server sent the address. That path counts as listed too. An address can have only one, and one to itself is ignored. |

The columns may be in any order or case, and others are ignored. Any `#` part is dropped, and so are any tags at the end of a query, so their visits add to the row without them. If a line is faulty, the message names it and nothing is written. A list of 200,000 lines adds a few seconds.

An address that already has a row keeps its finding and outcome. Any other gets a row. Unless it still exists, may still exist or is decided, it goes by the first of these findings that fits:

| Finding | Meaning |
|-|-|
| earlier redirect | It shares the fate of its next address, through a chain of any length. It leads to that address if it still exists and a decision could name it, goes straight to the same page if it's redirected, and is declined if it's declined. Otherwise it's in review, as is a loop. Its `decision` cell stays empty, so one decision at a chain's end settles all of it. |
| same file | The old copy has a file there that isn't empty or a page, and just one such file in the new copy has the same bytes. It's redirected there. With several, it's a `close call` in review. |
| listed only | It's in review, with no best match. But if /about/ has a row, /about becomes an `earlier redirect` to it, unless it has a query. |

One that would lead to the home page is in review until you decide its own row.

## Reviewing
In the sheet's `decision` column, write `accept`, the path of a better page such as `/about/`, or `none` for no redirect. That also overrides a match that was accepted. Save the sheet in place as UTF-8 CSV, and run the same command again. It keeps the `decision` and `note` columns, and rewrites everything else.

A decision keeps each of `/ & + = ;` plain or encoded, as you typed it, and so does the list's `redirects to`. One limit: a saved name can't show whether `& + = ;` were encoded, or a `/` in a query, so a suggested match has them plain. If the page is really /list.php?cat=Food%26Drink, type that as the decision. A name does show whether a path's slash was encoded, so /tag/AC/DC/ is refused if the copy only has /tag/AC%2FDC/.

A page may have two rows, such as /a/ and /a/index.php. A row with no decision of its own follows the other's, and its remarks say so. Its `decision` cell stays empty, so changing or clearing your one decision changes both. A row that still exists, or may still exist, follows no other.

| Finding | Accepted | Meaning |
|-|-|-|
| same page | yes | One new page clearly has its text. |
| combined | yes | The same, and other old pages fill other parts of that page. |
| split | no | Its text is spread over several new pages. |
| close call | no | Another new page matches nearly as well. |
| lookalike | no | Another old page is a better match for the same text, even if only just. |
| excerpt | no | The new page has another title and lacks the old one's ending, as a listing would. |
| two pages | no | The old copy has pages at both /a%2Fb and /a/b, which share the row, and they aren't accepted for the same new page. |
| home page only | no | The best match is the home page, which isn't the same page. |
| weak, no match | no | Too little distinctive text is shared, or nothing is. |
| forwards, unreadable | no | The old page only sent visitors on, by a refresh in under 60 seconds, or couldn't be parsed. |
| not saved | no | The old site links to it, but its copy couldn't hold the page. |

Some mistakes are accepted without review, so look over the redirected rows too:
- Relaunches often retitle pages, so a match under another title is accepted. A dropped product can thus lead to its twin, as "Red pot" to a new "Green pot" with the same description, and a dropped post to a listing that has all its text.
- A script's redirect isn't seen. Such a page counts as an ordinary one, so a redirect to it takes a second step.

## Scores
Python's html.parser reads each page. A phrase is three words in a row. A phrase, a heading or a word of a title is ignored if it's on most pages of its site, and otherwise counts as 1/n if it's on n pages. Phrases make up three fifths of a score, and the title and the headings one fifth each.

A match is only accepted if it scores at least 55, leads every other candidate by 10, keeps 30% of the old text and shares 10 distinctive phrases' worth. Unless the titles match by half, it has to keep 30% of the last fifth of the old text too. Unless the titles match by half, or the headings if the old page has no title of its own, it also needs 10 shared phrases that are on no other old page, or on no other new one. A copy with the same text and the same title isn't another page. For the home page, 70% of each page's text has to be in the other.

## What's proved
These hold for the rows and rules in memory, whichever folder rules the program chose. They don't cover the files that it writes, or rule out a panic. They also take each address as the program read it, and know the new site only by its copy. So a server can still do something else:
- An address that the copy lacks may be redirected, unless it's / itself.
- An address with `%3F` in its path, or an encoded letter or digit in its query, may be missed or sent to the wrong page. REVIEWS.md has examples of the first.
- A redirect may lead to an address that differs from its page's in how `& + = ;` are encoded, since the copy can't show that.

Below, an address "may still exist" if the new copy has a folder of that name with a file somewhere in it. An empty folder isn't noticed.

Where visitors go:
- Every address that the sheet marks as redirected leads to exactly its chosen page. That page is in the new copy, wasn't found to forward, and isn't redirected again.
- An address that's in review or was declined isn't redirected.
- The address / is never redirected, even if the new copy has no page there.
- No file of the new copy is redirected. If it's an index, nor is its folder, with or without the slash.
- An address that may still exist is only redirected by a decision on its own row.
- Where the new copy has a page with a query, no other query at that path is redirected unless it was accepted, or only adds tags to an address that was.
- A link that only adds tags to a row's query goes where that row does, unless that's the home page. The exceptions are that the link has a row or still exists, with all of those tags or with some.
- No address at all leads to /, or to /index.php and its like, unless it was accepted for it. A language's front page, such as /en/, has no such protection.

A slash that's left off:
- If the row /about/ is redirected, /about goes straight to the same page. The exceptions are that /about has a row, still exists or may, or would lead to the home page. This doesn't cover a row that has a query, or ends in // or /index.html/.
- If /about/ has a row and /about doesn't, /about never goes anywhere else, unless a folder rule for addresses without a slash catches it.
- If both go to one page that isn't the home page, /about?x goes where /about/?x does, but never to the home page. The exceptions are that /about?x has a row, or the new copy has a query at either path. If x ends in tags, it's also an exception that what's left of it with fewer has a row at /about, or leads home at /about/.

The sheet:
- Every address of an old page that was found, or found to be missing, has a row. So has every address that was read from the list. Each decision and note that was read from the sheet is in its row.
- A decision that could be read is refused for just three reasons: its row is neither an old page nor listed, it redirects an address that still exists, or it names a page that's missing or forwards.
- A row with no decision follows the decision on its page's other row, unless it still exists or may. Two rows that show the same page only lead to different pages if each was decided.
- An address that's gone is redirected or declined as its decision says. With no decision, it's redirected if its finding is `same page`, `combined` or `same file`, and is otherwise in review. A `same file` that would lead to the home page is in review too, and earlier redirects go by the next rule.
- An undecided earlier redirect shares its next address's fate as the table above says, unless it still exists or may. A loop of them is in review. None is redirected to the home page, or anywhere but where its next address ends up.
- The list gives no finding or earlier redirect to an old page's address, so those rows go by the matches and decisions alone.
- `same page` and `combined` need the best match's figures to reach the limits under "Scores". A match that reaches them is only held back as a split, a lookalike, two pages or unreadable.

## What's only tested
- Which files are pages or indexes, which pages forward, how a name is spelled as an address, the address that a canonical link adds, and reading HTML. Generated copies check that every spelling of every file counts as still there, and nothing else does but /.
- That both of a page's rows show that page, even if wget saved one of its addresses twice.
- Finding the pages that weren't saved, on generated folders and links.
- Reading the list, finding the files with the same bytes (by their SHA-256), the visits, the order of the rows, and the best match that a listed address shows. Generated lists are compared with a plain model and followed through both servers' files, and one of 200,000 lines is timed.
- The scores and the other figures, and which finding a page gets. Generated families of near twins check that none is sent to another's page, generated blogs that a dropped post isn't sent to a listing of its opening, and generated sections that a sidebar alone is no match, even where several pages have no other text.
- That a redirected address with no query still goes to its page when a visitor adds one, such as ?utm_source=mail, and which parameters are tags.
- That encoding a query's punctuation changes neither its row nor where it goes, and that a decision's `/ & + = ;` are read and written as typed. test/tags_and_encodings.py asks both servers' files for generated rows with tags and in many encodings, and follows generated decisions.
- That an address's two spellings share a line, and what becomes of the other shorter spellings and their queries, such as those that only a folder rule knows. Generated sites are tried at every spelling.
- That the list is short, and that one very long page doesn't slow the run much.
- Writing the sheet and reading it back, on generated decisions and notes, and that decisions survive a later run or a crash.
- Writing the rules out for each server. test/relaunches.py follows both files with its own imitation of each server, on generated sites that have moved folders, combined pages, queries, a new home page and a reviewer's decisions. The files haven't been run in a real nginx or Apache, so try them on a staging site first.
