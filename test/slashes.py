#!/usr/bin/env python3
"""Decides a few folders' addresses, with and without their slashes, and asks both servers' files
for every form of each."""
import random
from collections import Counter
from itertools import product
from pathlib import Path

from support.model import listed_outcome, slashes_added
from support.program import fill_in, run
from support.servers import nginx, servers_for
from support.sites import Relaunch, article, live_links, save

FOLDERS = ["/a/", "/a/b/", "/c/"]
NAMES = [*"stuvwxyz", "v1.2"]
PATHS = [folder + name for folder in FOLDERS for name in NAMES]


def slashed_site(rng):
    """Returns a site with its decisions, and the addresses to list."""
    site = Relaunch(old={"index.html": article(rng)}, new={"index.html": article(rng)})
    listed = set()

    def add_page(link):
        name = link[1:] + ("index.html" if link.endswith("/") else "")
        # A disk can't have a file and a folder at one name.
        if any(other.startswith(name + "/") or name.startswith(other + "/") for other in site.new):
            return ""
        site.new[name] = "Page", []
        return name

    for folder in FOLDERS:
        ending = rng.choice(["/", "/", "/", ""])
        new_folder, new_ending = rng.choice([("/new" + folder, "/"), ("/new/", ""), (folder, "")])
        one_page = rng.random() < 0.2 and "/all/"
        for name in rng.sample(NAMES, 7):
            path = folder + name
            choices = {path + ending: add_page(one_page or new_folder + name + new_ending)}
            for other in [path, path + "/", path + "?id=1", path + "/?id=1"]:
                if rng.random() < 0.15:
                    choices[other] = rng.choice(["", "", "none", "index.html", add_page("/all/")])
            listed |= choices.keys()
            site.decisions |= {place[1:]: choice for place, choice in choices.items() if choice}
    for path in rng.sample(PATHS, 2):
        add_page(path + rng.choice(["", "/", "/logo.png", "?p=2", "/index.html?p=2"]))
    live = live_links(site.new)
    site.decisions = {name: choice for name, choice in site.decisions.items()
                      if "/" + name not in live}
    return site, listed


def allowed_answers(path, query, wanted, answers_queries, follow, by_own_rule):
    """Returns the kind of case that a path with no slash is, and where it may lead with this query.
    `wanted` has the target of each address that has a row, exists or may."""
    short, of_long = path + query, follow(path + "/" + query)

    # The address has a fate of its own.
    if short in wanted:
        return "own", [wanted[short]]

    # The new site answers queries at the path, so they stay. Tags still go with the path, unless it
    # leads home or only goes where it does with its slash.
    if query and path in answers_queries:
        keeps_tags = "utm" in query and wanted.get(path) not in ("/", wanted.get(path + "/"))
        return "spared", [wanted.get(path) if keeps_tags else None]

    # The path's own row leads elsewhere than its queries do with a slash, and takes its own along.
    if wanted.get(path) not in (None, "/", follow(path + "/?other")):
        return "own path", [wanted[path]]

    # The path goes where it does with its slash, and so does each query, but never home.
    if wanted.get(path, wanted.get(path + "/")) not in (None, "/"):
        return "follows", [None if of_long == "/" else of_long]

    # Only the address with the slash was accepted for the home page. A folder rule for names with
    # no ending may still catch this one.
    if of_long == "/":
        return "home", [None, by_own_rule(short)]

    # No row redirects it, so it stays unless a folder rule of either kind catches it.
    return "other", [None, of_long, by_own_rule(short)]


def check_slashes(top, rng):
    site, listed = slashed_site(rng)
    save(f"{top}/old", site.old)
    save(f"{top}/new", site.new)
    Path(top, "list.csv").write_text("\n".join(["address", *sorted(listed)]))
    fill_in(top, run(top, "--list", f"{top}/list.csv"), site.decisions)
    rows = run(top, "--list", f"{top}/list.csv")
    assert rows.keys() == listed | {"/"}, top

    live = live_links(site.new)
    redirects = slashes_added(listed, listed)
    wanted = {place: listed_outcome(place, {}, site, redirects)[1] for place in listed}
    folder_names = {"/" + str(folder) for name in site.new for folder in Path(name).parents[:-1]}
    wanted = dict.fromkeys(live | folder_names) | wanted
    answers_queries = {link.partition("?")[0] for link in live if "?" in link}

    # This follows just the folder rules for names with no ending.
    lines = Path(f"{top}/out/redirects.nginx.conf").read_text().splitlines()
    by_own_rule = nginx("\n".join(line for line in lines if r"(?<!/index)\?" in line))
    reached = Counter()
    for follow, path, query in product(servers_for(top), PATHS, ["", "?id=1", "?utm_source=mail"]):
        short, long = path + query, path + "/" + query
        answer, of_long = follow(short), follow(long)
        assert of_long == wanted.get(long, of_long) and not (answer and follow(answer)), (top, long)
        kind, allowed = allowed_answers(path, query, wanted, answers_queries, follow, by_own_rule)
        assert answer in allowed, (top, short, kind, answer, of_long)
        reached[kind, bool(answer)] += 1
    return reached


reached = sum((check_slashes(f"slashes-{seed}", random.Random(seed)) for seed in range(40)),
              Counter())
staying = ["own", "spared", "follows", "home", "other"]
assert all(reached[kind, False] for kind in staying), reached
assert all(reached[kind, True] for kind in ["own", "own path", "follows", "other"]), reached
