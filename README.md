# relaunch
Pairs the pages of a client's old and new websites by their content. It writes a short redirect list, and a review sheet with the evidence and the doubtful matches.

    stet build
    tmp/main demo/old demo/new out/demo

That prints:

    10 old addresses
      redirected:   6 (2 folder rules, 1 single address)
      still there:  1
      declined:     0
      to review:    3 (see out/demo/review.csv)

Building needs Python 3.11 or later and a C compiler. Keep the folder main.foreign beside the program.

The first two arguments are saved copies of the sites, in which each file's path is its address. `wget --mirror` makes such a copy, best without `--adjust-extension`. The third is a folder, which gets:

| File | What it is |
|-|-|
| redirects.nginx.conf, redirects.apache.conf | The same permanent redirects for each server. The top of each file says how to install it. |
| review.csv | A row for each old address, with the doubtful ones first. It has the best match, its scores, passages that the pages share, and the runners-up. |

It exits with 2 for bad arguments, a site that it can't read or a mistake in the sheet, and with 3 if it can't write. Two sites of 20,000 short pages each take about 30 seconds and 1 GB.

## Reviewing
In the sheet's `decision` column, write `accept`, the address of a better page, or `none` for no redirect. That also overrides a match that was accepted. Save the sheet in place as UTF-8 CSV, and run the same command again. It keeps the `decision` and `note` columns, and rewrites everything else.

| Finding | Accepted | Meaning |
|-|-|-|
| same page | yes | One new page clearly has its text. |
| combined | yes | The same, and other old pages fill other parts of that page. |
| split | no | Its text is spread over several new pages. |
| close call | no | Another new page matches nearly as well. |
| lookalike | no | Another old page is a better match for the same text, even if only just. |
| excerpt | no | The new page has another title and lacks the old one's ending, as a listing would. |
| home page only | no | The best match is the home page, which isn't the same page. |
| weak, no match | no | Too little distinctive text is shared, or nothing is. |
| forwards, unreadable | no | The old page only sent visitors on, or couldn't be parsed. |

## Scores
Python's html.parser reads each page. A phrase is three words in a row. A phrase, a heading or a word of a title is ignored if it's on most pages of its site, and otherwise counts as 1/n if it's on n pages. Phrases make up three fifths of a score, and the title and the headings one fifth each.

A match is only accepted if it scores at least 55, leads every other candidate by 10, keeps 30% of the old text and shares 10 distinctive phrases' worth. Unless the titles match by half, it has to keep 30% of the last fifth of the old text too. For the home page, 70% of each page's text has to be in the other.

## What's proved
These hold for the condensed rules as the program applies them, whichever folder rules it chose:
- Every address that the sheet marks as redirected leads to exactly its chosen page, and that page isn't redirected again.
- No address that was found in the new copy is redirected, and nor is one that's in review or was declined.
- An address is only marked as redirected if a reviewer chose its page, or its best match's figures reach the limits above.
- No address at all leads to the home page unless it was accepted for it.

That the chosen page is in the new copy is checked on every run.

## What's only tested
- Finding the pages and their addresses, reading HTML, and working out the scores and findings.
- That the list is short.
- Reading and writing the sheet, that every old page gets a row, and that decisions survive a later run or a crash.
- Writing the rules out for each server. test/servers.py follows both files on generated sites, with its own imitation of each server. They haven't been run in a real nginx or Apache, so try them on a staging site first.
