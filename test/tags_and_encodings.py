#!/usr/bin/env python3
"""Asks both servers' files for each row's address with tags added, and in other encodings."""
import csv
import random
import re
import string
from collections import Counter
from itertools import product
from pathlib import Path
from urllib.parse import quote, unquote

from support.program import fill_in, run
from support.servers import kinds_of_line, servers_for
from support.sites import Relaunch, address_of, is_home, live_links, save

FILES = ["index.html", "p.php", "shop/a.php", "shop/b.php", "about/index.html"]
QUERIES = ["id=1", "id=10", "id=1&p=2", "id=1&utm_id=7", "id=1&utm_id=7&gclid=8",
           "id=1&utm_id=7&p=2", "utm_id=7", "utm_id=7&id=1"]
TAILS = ["utm_id=7", "fbclid=a-_b", "gclid", "utm_id=7&gclid=8&utm_term=", "utm_term=a%26b=c?d",
         "&gclid=8&"]
NEAR_MISSES = ["utm=1", "gclids=1", "UTM_ID=7", "xgclid=1", "x=utm_a", "gclid=8&x=1"]
PAGES = ["x.html", "y.html", "z.html"]
EMPTY = "Page", []


def with_query(link, parameters):
    return link + ("&" if "?" in link else "?") + parameters


def without_tags(link):
    """Yields the link with one more tag dropped from its end each time."""
    while found := re.fullmatch(r"([^?]*)\?(?:(.*)&)?(|gclid|fbclid|(?:gclid=|fbclid=|utm_)[^&]*)",
                                link):
        link = found[1] + (f"?{found[2]}" if found[2] else "")
        yield link


def tagged_site(rng):
    """Returns a site whose few paths have many queries, each with any fate. /shop/ has a rule."""
    site = Relaunch(old={"index.html": EMPTY}, new=dict.fromkeys(["index.html", *PAGES], EMPTY))
    for name in "abcdefg":
        site.old[f"shop/{name}.php"] = site.new[f"store/{name}.html"] = EMPTY
        site.decisions[f"shop/{name}.php"] = f"store/{name}.html"
    names = ["p.php", "about/index.html", f"about?{rng.choice(QUERIES)}"]
    names += [f"{file}?{query}" for file in FILES for query in rng.sample(QUERIES, 4)]
    for name in names:
        site.old[name] = EMPTY
        if "?" in name and rng.random() < 0.1:
            site.new[name] = EMPTY
        else:
            site.decisions[name] = rng.choice(["", "none", "index.html", *PAGES, *PAGES])
    if rng.random() < 0.5:
        del site.new["index.html"]
    live = live_links(site.new)
    site.decisions = {name: choice for name, choice in site.decisions.items()
                      if address_of(name) not in live and choice in ["", "none", *site.new]}
    return site


def decide(top, site):
    """Returns where each address of either site should lead."""
    save(f"{top}/old", site.old)
    save(f"{top}/new", site.new)
    fill_in(top, run(top), site.decisions)
    run(top)
    wanted = dict.fromkeys([*map(address_of, site.old), *live_links(site.new)])
    return wanted | {address_of(name): address_of(choice)
                     for name, choice in site.decisions.items() if choice in site.new}


def check_tags(top, site, wanted):
    reached = Counter()
    answers_queries = {link.partition("?")[0] for link in live_links(site.new) if "?" in link}
    for follow, name in product(servers_for(top), site.old):
        row = address_of(name)
        path = row.partition("?")[0]
        assert follow(row) == wanted[row], (top, row)
        for link in {with_query(row, tail) for tail in TAILS} - wanted.keys():
            answer = follow(link)
            assert not (answer and is_home(answer)), (top, link)
            base = next((other for other in without_tags(link)
                         if other in wanted and wanted[other] != "/"), None)
            if base:
                assert answer == wanted[base], (top, link, answer, base)
                reached["?" in base, path in answers_queries, bool(answer)] += 1
            if path == "/about/" and not any(other.replace("/about/", "/about") in wanted
                                             for other in [link, *without_tags(link)]):
                assert follow(link.replace("/about/", "/about")) in (None, answer), (top, link)
        for link in {with_query(row, other) for other in NEAR_MISSES} - wanted.keys():
            assert follow(link) == follow(path + "?other"), (top, link)
    return reached


def check_visits(top):
    """A tagged link's visits go to the row without its tags, and no row is added."""
    rows = run(top)
    untagged = [place for place in rows if not any(without_tags(place))]
    links = [with_query(place, tail) for place in untagged for tail in TAILS]
    Path(top, "list.csv").write_text("address,visits\n" + "".join(f"{link},1\n" for link in links))
    listed = run(top, "--list", f"{top}/list.csv")
    assert {place: int(row["visits"]) for place, row in listed.items()} == \
        {place: len(TAILS) * (place in untagged) for place in rows}, top


def punctuated_site(rng):
    """Adds queries with any punctuation, and pages with an encoded slash in their paths."""
    site = tagged_site(rng)
    marks = [mark.replace("/", "%2F") for mark in string.punctuation + " "]
    names = [f"{rng.choice(FILES)}?q{a}x{b}" for a, b in zip(marks, rng.sample(marks, len(marks)))]
    names += ["shop/a%2Fb.php", "a%2Fb/c%2Fd/index.html", "a%2Fb/c?go=%2Fd", "%2Fe", "f%2F"]
    for name in names:
        site.old[name] = EMPTY
        site.decisions[name] = rng.choice(["", "none", *PAGES])
    return site


def encodings(rng, link):
    """Returns the link with all of its query's punctuation encoded, with each mark alone, and with
    a few at random."""
    path, mark, query = link.partition("?")
    text = unquote(query)
    marks = [at for at, c in enumerate(text) if not c.isalnum()]

    def encoded(chosen):
        return path + mark + "".join(
            rng.choice(["%{:02X}", "%{:02x}"]).format(ord(c)) if at in chosen or c in "# %" else c
            for at, c in enumerate(text))

    choices = [marks, [], *([at] for at in marks), rng.sample(marks, len(marks) // 2)]
    return [encoded(chosen) for chosen in choices]


def check_encodings(top, site, wanted, rng):
    """No encoding changes where a visitor goes, or which row has the visit."""
    for follow, place in product(servers_for(top), wanted):
        for link in encodings(rng, place):
            assert follow(link) == wanted[place], (top, link)
        for link in encodings(rng, with_query(place, "gclid&utm_id=7&fbclid=a-b")):
            # The line of a row that leads home doesn't cover tags, so another row's may.
            answer = follow(link)
            assert answer != "/" if wanted[place] == "/" else answer == wanted[place], (top, link)

    assert run(top).keys() == set(map(address_of, site.old)), top
    places = [place for place in map(address_of, site.old) if not place.endswith("&")
              and not any(without_tags(place)) and "utm" not in place]
    links = {place: encodings(rng, place) + encodings(rng, with_query(place, "gclid&utm_id=7"))
             for place in places}
    with open(f"{top}/list.csv", "w", encoding="utf-8", newline="") as file:
        csv.writer(file).writerows([("address", "visits")] +
                                   [(link, 1) for place in places for link in links[place]])
    assert {place: int(row["visits"]) for place, row in run(top, "--list", file.name).items()} == \
        {place: len(links.get(place, [])) for place in map(address_of, site.old)}, top


def typed(rng, name):
    """Writes a new file's address with any of the delimiters encoded that its name can't show."""
    def either(found):
        return rng.choice([found[0], quote(found[0], safe="")])

    path, mark, query = address_of(name).partition("?")
    return re.sub("[&+=;]", either, path) + mark + re.sub("[/&+=;]", either, query)


def check_targets(top, rng):
    """Each visitor is sent to just what was typed, even where a folder rule would nearly fit."""
    names = ["a&b+c=d;e.html", "l.php?a=b&c+d;e%2Ff", "t/a%2Fb/index.html", "t/a/b/index.html"]
    moves = {f"blog/{n}.html": f"news/{n}.html" for n in "abcdef"}
    moves["blog/g/h.html"] = rng.choice(["news/g/h.html", "news/g%2Fh.html"])
    moves |= {f"c/{n}.html": f"c++/{n}.html" for n in "abcd"}
    moves |= dict.fromkeys([f"team/{n}/index.html" for n in "abcdef"], rng.choice(names))
    moves |= {f"p.php{query}": rng.choice(names) for query in ["", "?id=1", "?id=2", "?id=3"]}
    save(f"{top}/old", dict.fromkeys(["index.html", *moves], EMPTY))
    save(f"{top}/new", dict.fromkeys([*names, *moves.values()], EMPTY))
    usual = {name: typed(rng, name) for name in moves.values()}
    decisions = {address_of(old): usual[new] if rng.random() < 0.7 else typed(rng, new)
                 for old, new in moves.items()}
    Path(top, "out").mkdir()
    Path(top, "out/review.csv").write_text("old address,best match,decision,note\n" + "".join(
        f"{place},{link},{rng.choice([link, 'accept'])},\n" for place, link in decisions.items()))

    # An earlier redirect leads to a page as the list encodes it, or to where that was decided to.
    earlier = {f"/go{n}": typed(rng, rng.choice(names)) for n in range(4)}
    earlier |= {"/via-go": "/go0", "/via-team": "/team/a/"}
    Path(top, "list.csv").write_text("address,redirects to\n" + "".join(
        f"{place},{link}{'&utm_id=7' * ('?' in link)}\n" for place, link in earlier.items()))
    wanted = decisions | earlier | {"/via-go": earlier["/go0"], "/via-team": decisions["/team/a/"]}

    for _ in range(2):
        rows = run(top, "--list", f"{top}/list.csv")
        for place, link in wanted.items():
            assert rows[place]["decision" if place in decisions else "best match"] == link, top
            for follow in servers_for(top):
                assert follow(place) == link and not follow(link), (top, place, link)
    return kinds_of_line(top)


def check_classic_asp(top):
    files = {"p.asp": "x.html", "p.asp?item=green-tea": "y.html", "p.asp?x=b&c": ""}
    decide(top, Relaunch(old=dict.fromkeys(["index.html", *files], EMPTY),
                         new=dict.fromkeys(PAGES, EMPTY), decisions=files))
    for follow in servers_for(top):
        assert follow("/p.asp?item=green%2Dtea") == "/y.html"
        assert follow("/p.asp?x=b%26c") is None
        # This would never end if a line tried each %26 as the end of a tag.
        assert follow("/p.asp?item=green-tea" + "%26utm_id=7" * 500 + "&x") == "/x.html"


check_classic_asp("asp")
reached = Counter()
for seed in range(40):
    top, site = f"tags-{seed}", tagged_site(random.Random(seed))
    wanted = decide(top, site)
    reached += check_tags(top, site, wanted)
    check_visits(top)
assert len(reached) == 8, reached
for seed in range(20):
    rng = random.Random(seed)
    top, site = f"marks-{seed}", punctuated_site(rng)
    check_encodings(top, site, decide(top, site), rng)
kinds = sum((check_targets(f"targets-{seed}", random.Random(seed)) for seed in range(20)),
            Counter())
assert kinds["folder", "renamed"] and kinds["folder", "page"], kinds
