#!/usr/bin/env python3
"""Builds relaunches whose right answers are known, runs $PROGRAM on them, and then follows the
files that it wrote as nginx and Apache would. An argument sets the size of the last relaunch."""
import csv
import random
import re
import sys
from collections import Counter
from itertools import product
from pathlib import Path

from support.model import expected, listed_outcome, slashes_added
from support.program import fill_in, run
from support.servers import kinds_of_line, nginx, servers_for
from support.sites import (HOME, Relaunch, address_of, article, crowded_relaunch, is_home, link_to,
                           links_to, live_links, save)

FOLDERS = ["", "blog/", "blog/2024/", "Blog/", "news/", "docs/v1.2/", "café/", "team/", "a b/"]
ENDINGS = [".html", "/index.html", ".php", ""]
ODD_NAMES = ["a b{}", "é{}", "50%{}", '$1"{}', "a+b;{}", "x.y{}", "[{}]", "a\\{}", "{}/index"]


def edited(rng, page):
    title, [(heading, words)] = page
    return title, [(heading, [word if rng.random() > 0.05 else "edit" for word in words])]


def relaunch(rng, size):
    """Returns a site whose sections moved, and what a reviewer then decides about a few pages."""
    site = Relaunch(old={"index.html": article(rng)}, new={"index.html": article(rng)})

    def move(source, target):
        site.old[source] = article(rng)
        site.new[target] = edited(rng, site.old[source])
        site.matches[source] = target

    sections = [[rng.choice(part) for part in [FOLDERS, ENDINGS] * 2] for _ in range(6)]
    for number in range(size):
        folder, ending, new_folder, new_ending = rng.choice(sections)
        name = (rng.choice(ODD_NAMES) if rng.random() < 0.1 else "page-{}").format(number)
        if name.endswith("/index") and ".php" in (ending, new_ending):
            name += "es"  # An index.php has two addresses, which the demo covers.
        source, target = folder + name + ending, new_folder + name + new_ending
        fates = ["moved", "renamed", "query", "kept", "gone", "moved with queries"]
        fate = rng.choices(fates, [20, 1, 1, 1, 1, 2])[0]
        if fate == "renamed":
            target = f"misc/other-{number}.html"
        elif fate == "query":
            source = f"{folder}view.php?id={number} é"
        elif fate == "kept":
            target = source
        if fate == "gone":
            site.old[source] = article(rng)
        else:
            move(source, target)
        if fate == "moved with queries":
            move(f"{source}?id=1", f"misc/query-{number}.html")
            site.old[f"{source}?id=11"] = article(rng)
            # Half keep a query, unless a disk would need a file and a folder at one name.
            if number % 2 and not source.startswith(target + "/"):
                move(f"{source}?id=10", f"{source}?id=10")

    # A folder's pages were combined into one, apart from one that was dropped.
    ending = rng.choice(ENDINGS)
    members = [f"staff/member-{number}{ending}" for number in range(rng.randint(3, 5))]
    combined = rng.choice(["people/index.html", "our café.html", "people.php?team=a b"])
    for name in members + [f"staff/former{ending}"]:
        site.old[name] = article(rng)
    site.new[combined] = "People", [site.old[name][1][0] for name in members]
    site.matches.update(dict.fromkeys(members, combined))

    # An old page became the home page. A folder rule may cover its address.
    folder, ending, _, _ = rng.choice(sections)
    move(f"{folder}welcome{ending}{rng.choice(['', '', '?lang=en'])}", "index.html")

    live = live_links(site.new)
    for name in rng.sample(sorted(site.old), 8):
        choices = ["none"]
        if address_of(name) not in live:
            choices += ["index.html", rng.choice(sorted(site.new))]
            choices += ["accept"] if name in site.matches else []
        site.decisions[name] = rng.choice(choices)
    return site


def moved_to_top(rng, ending, new_ending):
    """Returns a site that lost its /en/, where some unknown names would become the home page's."""
    site = Relaunch(old={"index.html": article(rng)}, new={"index.html": article(rng)})
    for name in ["u", "v", "default-v", "x/y"]:
        source, target = f"en/{name}{ending}", name + new_ending
        site.old[source], site.new[target] = article(rng), article(rng)
        site.decisions[source] = target
    site.unknown = [f"/en/{name}{ending}{query}" for query in ["", "?id=7"]
                    for name in ["index", "Index", "default", "DEFAULT"]]
    return site


def check_output(top, site, rows, decisions):
    live = live_links(site.new)
    outcomes = expected(site, decisions, live)
    statuses = {(address, row["status"]) for address, row in rows.items()}
    wrong = statuses ^ {(address_of(name), status) for name, (status, _) in outcomes.items()}
    assert not wrong, (top, wrong)

    folders = {link_to(str(folder)) for name in site.new for folder in Path(name).parents[:-1]}
    wanted = dict.fromkeys(live | folders)
    for name, (_, target) in outcomes.items():
        wanted.update(dict.fromkeys(links_to(name), target))
    for link, target in list(wanted.items()):
        if link.endswith("/") and "?" not in link and target:
            wanted.setdefault(link[:-1], None if is_home(target) else target)
    unknown = [link for link in site.unknown if link not in wanted]
    answers_queries = {link.partition("?")[0] for link in live if "?" in link}
    for link, target in list(wanted.items()):
        mark = "&" if "?" in link else "?"
        is_spared = link.partition("?")[0] in answers_queries
        if is_spared:
            wanted[link + mark + "sort=price"] = None
        elif "?" not in link and target != "/":
            wanted.setdefault(link + "?sort=price", target)
        if "?" in link:
            unknown.append(link + "7")
        if target == "/":
            unknown.append(link + mark + "utm_source=mail")
        elif is_spared and wanted.get(link + "/") == target:
            wanted[link + mark + "utm_source=mail"] = None
        else:
            wanted.setdefault(link + mark + "utm_source=mail", target)
    wanted.update(dict.fromkeys(
        ["/wp-login.php", "/blog/logo.png", "/blog//evil.example/", "/blog/a%0D%0Ab.html"]))

    servers = servers_for(top)
    for link, target in wanted.items():
        answers = [follow(link) for follow in servers]
        assert answers == [target, target], (top, link, answers, target)

    # A rule may catch an address that neither site has, but it never sends one home.
    for link in unknown:
        first, second = (follow(link) for follow in servers)
        assert first == second and not HOME.fullmatch(first or ""), (top, link, first, second)


def check(top, site):
    save(f"{top}/old", site.old)
    save(f"{top}/new", site.new)
    rows = run(top)
    check_output(top, site, rows, {})
    fill_in(top, rows, site.decisions)
    rows = run(top)
    check_output(top, site, rows, site.decisions)
    assert run(top) == rows, (top, "another run changed the sheet")
    return kinds_of_line(top)


def check_list(top, rng):
    """Lists a few addresses that redirect to each other, among a crowded site's folder rules."""
    site = crowded_relaunch(rng)
    save(f"{top}/old", site.old)
    save(f"{top}/new", site.new)
    pages = {address_of(name): outcome
             for name, outcome in expected(site, site.decisions, live_links(site.new)).items()}
    old = rng.sample(sorted(site.old), 4)
    extra = [name.partition("?")[0] + "?x=1" for name in old]
    extra += [re.sub(r"[u-zX]", "q", name, count=1).partition("?")[0] for name in old]
    extra += [*rng.sample(sorted(site.new), 2), "a", "new", "q", "r", "s", "index.html"]
    extra += [str(Path(rng.choice(sorted(site.new))).parent).replace(".", "q")]
    places = sorted({address_of(name) for name in old + extra})
    redirects = {place: rng.choice(places) for place in places if rng.random() < 0.8}
    visits = {place: rng.randrange(3) for place in places}
    with open(f"{top}/list.csv", "w", encoding="utf-8", newline="") as file:
        csv.writer(file).writerows([("address", "visits", "redirects to")] + [
            (place, visits[place], redirects.get(place)) for place in places])
    redirects = {place: to for place, to in redirects.items() if place != to}
    redirects = slashes_added(places, pages.keys() | places) | redirects

    undecided = [place for place in places if place not in pages.keys() | live_links(site.new)]
    choices = ["none", "index.html", rng.choice(sorted(site.new))]
    site.decisions |= {place[1:]: rng.choice(choices) for place in undecided
                       if "%" not in place and rng.random() < 0.2}
    fill_in(top, run(top, "--list", f"{top}/list.csv"), site.decisions)
    rows = run(top, "--list", f"{top}/list.csv")
    assert rows.keys() == pages.keys() | places, top

    servers, reached = servers_for(top), Counter()
    for place, row in rows.items():
        status, target, rule = listed_outcome(place, pages, site, redirects)
        assert (row["status"], int(row["visits"])) == (status, visits.get(place, 0)), (top, row)
        for follow in servers:
            assert follow(place) == target and not (target and follow(target)), (top, place)
        reached[status, rule] += 1
    return reached


def check_slashes(top, rng):
    """Decides a few folders' addresses, with and without their slashes, and tries every spelling."""
    folders = ["/a/", "/a/b/", "/c/"]
    paths = [folder + name for folder in folders for name in [*"stuvwxyz", "v1.2"]]
    site = Relaunch(old={"index.html": article(rng)}, new={"index.html": article(rng)})
    listed = set()

    def add_page(link):
        name = link[1:] + ("index.html" if link.endswith("/") else "")
        # A disk can't have a file and a folder at one name.
        if any(other.startswith(name + "/") or name.startswith(other + "/") for other in site.new):
            return ""
        site.new[name] = "Page", []
        return name

    for folder in folders:
        ending = rng.choice(["/", "/", "/", ""])
        new_folder, new_ending = rng.choice([("/new" + folder, "/"), ("/new/", ""), (folder, "")])
        one_page = rng.random() < 0.2 and "/all/"
        for name in rng.sample([*"stuvwxyz", "v1.2"], 7):
            path = folder + name
            choices = {path + ending: add_page(one_page or new_folder + name + new_ending)}
            for other in [path, path + "/", path + "?id=1", path + "/?id=1"]:
                if rng.random() < 0.15:
                    choices[other] = rng.choice(["", "", "none", "index.html", add_page("/all/")])
            listed |= choices.keys()
            site.decisions |= {place[1:]: choice for place, choice in choices.items() if choice}
    for path in rng.sample(paths, 2):
        add_page(path + rng.choice(["", "/", "/logo.png", "?p=2", "/index.html?p=2"]))
    live = live_links(site.new)
    site.decisions = {name: choice for name, choice in site.decisions.items()
                      if "/" + name not in live}

    save(f"{top}/old", site.old)
    save(f"{top}/new", site.new)
    Path(top, "list.csv").write_text("\n".join(["address", *sorted(listed)]))
    fill_in(top, run(top, "--list", f"{top}/list.csv"), site.decisions)
    rows = run(top, "--list", f"{top}/list.csv")
    assert rows.keys() == listed | {"/"}, top

    redirects = slashes_added(listed, listed)
    wanted = {place: listed_outcome(place, {}, site, redirects)[1] for place in listed}
    folder_names = {"/" + str(folder) for name in site.new for folder in Path(name).parents[:-1]}
    wanted = dict.fromkeys(live | folder_names) | wanted
    answers_queries = {link.partition("?")[0] for link in live if "?" in link}

    lines = Path(f"{top}/out/redirects.nginx.conf").read_text().splitlines()
    by_own_rule = nginx("\n".join(line for line in lines if r"(?<!/index)\?" in line))
    reached = Counter()
    for follow, path, query in product(servers_for(top), paths, ["", "?id=1", "?utm_source=mail"]):
        short, long = path + query, path + "/" + query
        answer, of_long = follow(short), follow(long)
        assert of_long == wanted.get(long, of_long) and not (answer and follow(answer)), (top, long)
        if short in wanted:
            kind, allowed = "own", [wanted[short]]
        elif query and path in answers_queries:
            keeps_tags = "utm" in query and wanted.get(path) not in ("/", wanted.get(path + "/"))
            kind, allowed = "spared", [wanted.get(path) if keeps_tags else None]
        elif wanted.get(path) not in (None, "/", follow(path + "/?other")):
            kind, allowed = "own path", [wanted[path]]
        elif wanted.get(path, wanted.get(path + "/")) not in (None, "/"):
            kind, allowed = "follows", [None if of_long == "/" else of_long]
        elif of_long == "/":
            kind, allowed = "home", [None, by_own_rule(short)]
        else:
            kind, allowed = "other", [None, of_long, by_own_rule(short)]
        assert answer in allowed, (top, short, kind, answer, of_long)
        reached[kind, bool(answer)] += 1
    return reached


def expect_every_kind(counts):
    kinds = [("folder", "renamed"), ("folder", "page"), ("path", "page"), ("path", "stay"),
             ("exact", "page"), ("exact", "stay"), ("exact", "home"), ("queries", "stay")]
    assert set(counts) == set(kinds) and min(counts.values()) >= 6, counts
    assert counts["folder", "renamed"] >= 12, counts


if __name__ == "__main__":
    expect_every_kind(sum((check(f"site-{seed}", relaunch(random.Random(seed), 80))
                           for seed in range(12)), Counter()))
    expect_every_kind(sum((check(f"crowded-{seed}", crowded_relaunch(random.Random(seed)))
                           for seed in range(40)), Counter()))
    for number, endings in enumerate(product(["", "/index.html"],
                                             [".htm", ".php", ".asp", ".ASPX"])):
        kinds = check(f"top-{number}", moved_to_top(random.Random(number), *endings))
        assert kinds == {("folder", "renamed"): 1}, kinds
    reached = sum((check_list(f"list-{seed}", random.Random(seed)) for seed in range(30)),
                  Counter())
    in_review = ["may exist", "listed only", "loop", "lacks its slash", "home", "shared"]
    assert all(reached["review", rule] for rule in in_review), reached
    assert reached["redirect", "shared"] and reached["no redirect", "shared"], reached
    reached = sum((check_slashes(f"slashes-{seed}", random.Random(seed)) for seed in range(40)),
                  Counter())
    staying = ["own", "spared", "follows", "home", "other"]
    assert all(reached[kind, False] for kind in staying), reached
    assert all(reached[kind, True] for kind in ["own", "own path", "follows", "other"]), reached
    check("large", relaunch(random.Random(12), int(sys.argv[1]) if len(sys.argv) > 1 else 1500))
