#!/usr/bin/env python3
"""Builds relaunches whose right answers are known, runs $PROGRAM on them, and then follows the
files that it wrote as nginx and Apache would. An argument sets the size of the last relaunch."""
import csv
import os
import random
import re
import subprocess
import sys
from pathlib import Path
from urllib.parse import quote, unquote_to_bytes

FOLDERS = ["", "blog/", "blog/2024/", "Blog/", "news/", "docs/v1.2/", "café/", "team/", "a b/"]
ENDINGS = [".html", "/index.html", ".php", ""]
ODD_NAMES = ["a b{}", "é{}", "50%{}", '$1"{}', "a+b;{}", "x.y{}", "[{}]", "a\\{}", "{}/index"]


def subject(link):
    """Both servers match on the decoded path and the raw query."""
    path, _, query = link.partition("?")
    return unquote_to_bytes(path) + b"?" + query.encode()


def nginx(config):
    rules = re.findall(r'^  "~(\S+)" "(\S*)";$', config, re.MULTILINE)
    assert len(rules) == sum(line.startswith(" ") for line in config.splitlines())
    rules = [(re.compile(expression.encode()), target) for expression, target in rules]

    def follow(link):
        text = subject(link)
        for expression, target in rules:
            if found := expression.search(text):
                return re.sub(r"\$(\d)", lambda n: found[int(n[1])].decode(), target) or None

    return follow


def apache(config):
    lines = [line.split() for line in config.splitlines() if line.startswith("Rewrite")][1:]
    guard, *pairs = zip(lines[::2], lines[1::2])
    assert guard[1][3] == f"[S={len(pairs)}]"
    rules = [(re.compile(expression.encode()), target, flags)
             for (_, _, expression), (_, _, target, flags) in pairs]

    def follow(link):
        text = subject(link)
        for at, (expression, target, flags) in enumerate(rules):
            if found := expression.search(text):
                if target == "-":
                    assert flags == f"[S={len(rules) - at - 1}]"
                    return None
                return re.sub(r"\\(.)|%(\d)", lambda n: n[1] or found[int(n[2])].decode(), target)

    return follow


def link_to(name):
    path, mark, query = name.partition("?")
    return quote("/" + path, safe="/+") + mark + quote(query, safe="=")


def address_of(name):
    return re.sub(r"/index\.html($|\?)", r"/\1", link_to(name))


def relaunch(rng, size):
    """Returns each site's pages, and for each old one, the new page that it should lead to."""
    vocabulary = [f"w{n}" for n in range(5000)]

    def article():
        title = " ".join(rng.choices(vocabulary, k=3))
        return title, rng.choices(vocabulary, k=rng.randint(80, 600))

    def edited(page):
        return page[0], [word if rng.random() > 0.05 else "edit" for word in page[1]]

    old, new, wanted = {"index.html": article()}, {"index.html": article()}, {"index.html": None}
    sections = [[rng.choice(part) for part in [FOLDERS, ENDINGS] * 2] for _ in range(6)]
    for number in range(size):
        folder, ending, new_folder, new_ending = rng.choice(sections)
        name = (rng.choice(ODD_NAMES) if rng.random() < 0.1 else "page-{}").format(number)
        if name.endswith("/index") and ".php" in (ending, new_ending):
            name += "es"  # An index.php has two addresses, which the demo covers.
        source, target = folder + name + ending, new_folder + name + new_ending
        fate = rng.choices(["moved", "renamed", "query", "kept", "gone"], [20, 1, 1, 1, 1])[0]
        if fate == "renamed":
            target = f"misc/other-{number}.html"
        elif fate == "query":
            source = f"{folder}view.php?id={number} é"
        elif fate == "kept":
            target = source
        old[source] = article()
        if fate != "gone":
            new[target] = edited(old[source])
        # A server adds a folder's slash itself, so /a still exists if /a/ does.
        exists = fate != "gone" and target in (source, source + "/index.html")
        wanted[source] = None if fate == "gone" or exists else address_of(target)
    return old, new, wanted


def save(top, pages):
    for name, (title, words) in pages.items():
        paragraphs = "".join(f"<p>{' '.join(words[at:at + 40])}" for at in range(0, len(words), 40))
        path = Path(top, name)
        path.parent.mkdir(parents=True, exist_ok=True)
        path.write_text(f"<html><title>{title} | Shop</title><h1>{title}</h1>{paragraphs}"
                        "<footer>Open every day from nine to five</footer>")


def check(seed, size):
    old, new, wanted = relaunch(random.Random(seed), size)
    save(f"{seed}/old", old)
    save(f"{seed}/new", new)
    subprocess.run([os.environ["PROGRAM"], f"{seed}/old", f"{seed}/new", f"{seed}/out"], check=True)

    with open(f"{seed}/out/review.csv", encoding="utf-8-sig", newline="") as sheet:
        statuses = {row["old address"]: row["status"] for row in csv.DictReader(sheet)}
    live = {*new, *(name.removesuffix("/index.html") for name in new)}
    assert statuses == {
        address_of(name): "redirect" if target else "still exists" if name in live else "review"
        for name, target in wanted.items()
    }

    for server in [nginx, apache]:
        config = Path(f"{seed}/out/redirects.{server.__name__}.conf").read_text()
        follow = server(config)
        for name, target in {**dict.fromkeys(live), **wanted}.items():
            links = {link_to(name), address_of(name)}
            if "?" not in name:
                links.add(address_of(name) + "?utm_source=mail")
            for link in links:
                assert follow(link) == target, (seed, server.__name__, link, follow(link), target)
        for link in ["/wp-login.php", "/blog/logo.png", "/blog//evil.example/", "/blog/a%0D%0Ab.html"]:
            assert follow(link) is None, (seed, server.__name__, link)
    return config.count("%1")


folder_rules = sum(check(seed, 80) for seed in range(12))
assert folder_rules >= 12, "these relaunches should try folder rules too"
check(12, int(sys.argv[1]) if len(sys.argv) > 1 else 1500)
