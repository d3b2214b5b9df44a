#!/usr/bin/env python3
"""Builds relaunches whose right answers are known, runs $PROGRAM on them, and then follows the
files that it wrote as nginx and Apache would. An argument sets the size of the last relaunch."""
import random
import sys
from collections import Counter
from itertools import product
from pathlib import Path

from support.model import expected
from support.program import fill_in, run
from support.servers import kinds_of_line, servers_for
from support.sites import (HOME, Relaunch, address_of, article, crowded_relaunch, is_home, link_to,
                           links_to, live_links, save)

FOLDERS = ["", "blog/", "blog/2024/", "Blog/", "news/", "docs/v1.2/", "café/", "team/", "a b/"]
ENDINGS = [".html", "/index.html", ".php", ""]
ODD_NAMES = ["a b{}", "é{}", "50%{}", '$1"{}', "a+b;{}", "x.y{}", "[{}]", "a\\{}", "{}/index"]


def edited(rng, page):
    title, [(heading, words)] = page
    return title, [(heading, [word if rng.random() > 0.05 else "edit" for word in words])]


def relaunch(rng, size):
    """Returns a site whose sections moved, and what a reviewer then decides about a few pages."""
    site = Relaunch(old={"index.html": article(rng)}, new={"index.html": article(rng)})

    def move(source, target):
        site.old[source] = article(rng)
        site.new[target] = edited(rng, site.old[source])
        site.matches[source] = target

    sections = [[rng.choice(part) for part in [FOLDERS, ENDINGS] * 2] for _ in range(6)]
    for number in range(size):
        folder, ending, new_folder, new_ending = rng.choice(sections)
        name = (rng.choice(ODD_NAMES) if rng.random() < 0.1 else "page-{}").format(number)
        if name.endswith("/index") and ".php" in (ending, new_ending):
            name += "es"  # An index.php has two addresses, which the demo covers.
        source, target = folder + name + ending, new_folder + name + new_ending
        fates = ["moved", "renamed", "query", "kept", "gone", "moved with queries"]
        fate = rng.choices(fates, [20, 1, 1, 1, 1, 2])[0]
        if fate == "renamed":
            target = f"misc/other-{number}.html"
        elif fate == "query":
            source = f"{folder}view.php?id={number} é"
        elif fate == "kept":
            target = source
        if fate == "gone":
            site.old[source] = article(rng)
        else:
            move(source, target)
        if fate == "moved with queries":
            move(f"{source}?id=1", f"misc/query-{number}.html")
            site.old[f"{source}?id=11"] = article(rng)
            # Half keep a query, unless a disk would need a file and a folder at one name.
            if number % 2 and not source.startswith(target + "/"):
                move(f"{source}?id=10", f"{source}?id=10")

    # A folder's pages were combined into one, apart from one that was dropped.
    ending = rng.choice(ENDINGS)
    members = [f"staff/member-{number}{ending}" for number in range(rng.randint(3, 5))]
    combined = rng.choice(["people/index.html", "our café.html", "people.php?team=a b"])
    for name in members + [f"staff/former{ending}"]:
        site.old[name] = article(rng)
    site.new[combined] = "People", [site.old[name][1][0] for name in members]
    site.matches.update(dict.fromkeys(members, combined))

    # An old page became the home page. A folder rule may cover its address.
    folder, ending, _, _ = rng.choice(sections)
    move(f"{folder}welcome{ending}{rng.choice(['', '', '?lang=en'])}", "index.html")

    live = live_links(site.new)
    for name in rng.sample(sorted(site.old), 8):
        choices = ["none"]
        if address_of(name) not in live:
            choices += ["index.html", rng.choice(sorted(site.new))]
            choices += ["accept"] if name in site.matches else []
        site.decisions[name] = rng.choice(choices)
    return site


def moved_to_top(rng, ending, new_ending):
    """Returns a site that lost its /en/, where some unknown names would become the home page's."""
    site = Relaunch(old={"index.html": article(rng)}, new={"index.html": article(rng)})
    for name in ["u", "v", "default-v", "x/y"]:
        source, target = f"en/{name}{ending}", name + new_ending
        site.old[source], site.new[target] = article(rng), article(rng)
        site.decisions[source] = target
    site.unknown = [f"/en/{name}{ending}{query}" for query in ["", "?id=7"]
                    for name in ["index", "Index", "default", "DEFAULT"]]
    return site


def check_output(top, site, rows, decisions):
    live = live_links(site.new)
    outcomes = expected(site, decisions, live)
    statuses = {(address, row["status"]) for address, row in rows.items()}
    wrong = statuses ^ {(address_of(name), status) for name, (status, _) in outcomes.items()}
    assert not wrong, (top, wrong)

    folders = {link_to(str(folder)) for name in site.new for folder in Path(name).parents[:-1]}
    wanted = dict.fromkeys(live | folders)
    for name, (_, target) in outcomes.items():
        wanted.update(dict.fromkeys(links_to(name), target))
    for link, target in list(wanted.items()):
        if link.endswith("/") and "?" not in link and target:
            wanted.setdefault(link[:-1], None if is_home(target) else target)
    unknown = [link for link in site.unknown if link not in wanted]
    answers_queries = {link.partition("?")[0] for link in live if "?" in link}
    for link, target in list(wanted.items()):
        mark = "&" if "?" in link else "?"
        is_spared = link.partition("?")[0] in answers_queries
        if is_spared:
            wanted[link + mark + "sort=price"] = None
        elif "?" not in link and target != "/":
            wanted.setdefault(link + "?sort=price", target)
        if "?" in link:
            unknown.append(link + "7")
        if target == "/":
            unknown.append(link + mark + "utm_source=mail")
        elif is_spared and wanted.get(link + "/") == target:
            wanted[link + mark + "utm_source=mail"] = None
        else:
            wanted.setdefault(link + mark + "utm_source=mail", target)
    wanted.update(dict.fromkeys(
        ["/wp-login.php", "/blog/logo.png", "/blog//evil.example/", "/blog/a%0D%0Ab.html"]))

    servers = servers_for(top)
    for link, target in wanted.items():
        answers = [follow(link) for follow in servers]
        assert answers == [target, target], (top, link, answers, target)

    # A rule may catch an address that neither site has, but it never sends one home.
    for link in unknown:
        first, second = (follow(link) for follow in servers)
        assert first == second and not HOME.fullmatch(first or ""), (top, link, first, second)


def check(top, site):
    save(f"{top}/old", site.old)
    save(f"{top}/new", site.new)
    rows = run(top)
    check_output(top, site, rows, {})
    fill_in(top, rows, site.decisions)
    rows = run(top)
    check_output(top, site, rows, site.decisions)
    assert run(top) == rows, (top, "another run changed the sheet")
    return kinds_of_line(top)


def expect_every_kind(counts):
    kinds = [("folder", "renamed"), ("folder", "page"), ("path", "page"), ("path", "stay"),
             ("exact", "page"), ("exact", "stay"), ("exact", "home"), ("queries", "stay")]
    assert set(counts) == set(kinds) and min(counts.values()) >= 6, counts
    assert counts["folder", "renamed"] >= 12, counts


expect_every_kind(sum((check(f"site-{seed}", relaunch(random.Random(seed), 80))
                       for seed in range(12)), Counter()))
expect_every_kind(sum((check(f"crowded-{seed}", crowded_relaunch(random.Random(seed)))
                       for seed in range(40)), Counter()))
for number, endings in enumerate(product(["", "/index.html"],
                                         [".htm", ".php", ".asp", ".ASPX"])):
    kinds = check(f"top-{number}", moved_to_top(random.Random(number), *endings))
    assert kinds == {("folder", "renamed"): 1}, kinds
check("large", relaunch(random.Random(12), int(sys.argv[1]) if len(sys.argv) > 1 else 1500))
