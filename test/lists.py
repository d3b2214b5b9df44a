#!/usr/bin/env python3
"""Compares the sheet and both servers' files with a plain model, on generated lists."""
import csv
import random
import re
from collections import Counter
from pathlib import Path

from support.model import expected, listed_outcome, slashes_added
from support.program import fill_in, run
from support.servers import servers_for
from support.sites import address_of, crowded_relaunch, live_links, save


def check_list(top, rng):
    """Lists a few addresses that redirect to each other, among a crowded site's folder rules."""
    site = crowded_relaunch(rng)
    save(f"{top}/old", site.old)
    save(f"{top}/new", site.new)
    pages = {address_of(name): outcome
             for name, outcome in expected(site, site.decisions, live_links(site.new)).items()}
    old = rng.sample(sorted(site.old), 4)
    extra = [name.partition("?")[0] + "?x=1" for name in old]
    extra += [re.sub(r"[u-zX]", "q", name, count=1).partition("?")[0] for name in old]
    extra += [*rng.sample(sorted(site.new), 2), "a", "new", "q", "r", "s", "index.html"]
    extra += [str(Path(rng.choice(sorted(site.new))).parent).replace(".", "q")]
    places = sorted({address_of(name) for name in old + extra})
    redirects = {place: rng.choice(places) for place in places if rng.random() < 0.8}
    visits = {place: rng.randrange(3) for place in places}
    with open(f"{top}/list.csv", "w", encoding="utf-8", newline="") as file:
        csv.writer(file).writerows([("address", "visits", "redirects to")] + [
            (place, visits[place], redirects.get(place)) for place in places])
    redirects = {place: to for place, to in redirects.items() if place != to}
    redirects = slashes_added(places, pages.keys() | places) | redirects

    undecided = [place for place in places if place not in pages.keys() | live_links(site.new)]
    choices = ["none", "index.html", rng.choice(sorted(site.new))]
    site.decisions |= {place[1:]: rng.choice(choices) for place in undecided
                       if "%" not in place and rng.random() < 0.2}
    fill_in(top, run(top, "--list", f"{top}/list.csv"), site.decisions)
    rows = run(top, "--list", f"{top}/list.csv")
    assert rows.keys() == pages.keys() | places, top

    servers, reached = servers_for(top), Counter()
    for place, row in rows.items():
        status, target, rule = listed_outcome(place, pages, site, redirects)
        assert (row["status"], int(row["visits"])) == (status, visits.get(place, 0)), (top, row)
        for follow in servers:
            assert follow(place) == target and not (target and follow(target)), (top, place)
        reached[status, rule] += 1
    return reached


reached = sum((check_list(f"list-{seed}", random.Random(seed)) for seed in range(30)),
              Counter())
in_review = ["may exist", "listed only", "loop", "lacks its slash", "home", "shared"]
assert all(reached["review", rule] for rule in in_review), reached
assert reached["redirect", "shared"] and reached["no redirect", "shared"], reached
