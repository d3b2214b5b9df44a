"""Describes and saves made-up sites, and gives the links to their files."""
import re
from dataclasses import dataclass, field
from pathlib import Path
from urllib.parse import quote

PLAIN = "/,;+=&@:!()"
HOME = re.compile(r"/(index\.(html?|php)|default\.aspx?)?", re.IGNORECASE)


def is_home(link):
    return bool(HOME.fullmatch(link)) or link.startswith("/?")


def link_to(name):
    path, mark, query = name.partition("?")
    return quote("/" + path, safe=PLAIN).replace("%252F", "%2F") + mark + \
        quote(query.replace("%2F", "/"), safe=PLAIN)


def address_of(name):
    return re.sub(r"/index\.html($|\?)", r"/\1", link_to(name))


def links_to(name):
    """The ways in which a visitor may ask for a file."""
    return {link_to(name), address_of(name)}


def live_links(new):
    """A server adds a folder's slash itself, so /a still exists if /a/ does."""
    links = {link for name in new for link in links_to(name)}
    return links | {re.sub(r"(?<=.)/($|\?)", r"\1", link, count=1) for link in links}


@dataclass
class Relaunch:
    """Each site maps a file's name to its title and sections. A section is a heading and words."""
    old: dict = field(default_factory=dict)
    new: dict = field(default_factory=dict)
    matches: dict = field(default_factory=dict)  # The new file that has an old file's text.
    decisions: dict = field(default_factory=dict)  # "accept", "none" or a new file, for an old one.
    unknown: list = field(default_factory=list)  # Links to try that neither site may have.


def article(rng):
    words = [f"w{rng.randrange(5000)}" for _ in range(rng.randint(80, 600))]
    title = " ".join(words[:3])
    return title, [(title, words[3:])]


def crowded_relaunch(rng):
    """Returns two sites that draw on the same few addresses, and have no text in common. So the
    reviewer's decisions are the whole plan, and its rules and exceptions overlap in many ways."""
    folders = ["", "a/", "a/b/", "A/", "c/"]
    names = ["u", "v", "w", "x", "y", "z", "X", "x/y", "x-y", "x y"]
    endings = [".html", "/index.html", ".php"]
    queries = ["?id=1", "?id=10", "?id=1&p=2", "?q=a b", "?q=a%20b", "?q=50%"]
    site = Relaunch(old={"index.html": article(rng)}, new={"index.html": article(rng)})
    for _ in range(rng.randint(2, 6)):
        folder, ending, new_ending = rng.choice(folders), rng.choice(endings), rng.choice(endings)
        # A folder with new pages gets no rule, so most pages have to move out of these.
        new_folder = rng.choice(["", "new/", "new/"]) + rng.choice(folders)
        one_page = rng.choice([None, None, None, "index.html", "all.html", "all.php?id=1"])
        for name in rng.sample(names, rng.randint(3, len(names))):
            source, target = folder + name + ending, one_page or new_folder + name + new_ending
            site.old[source], site.new[target] = article(rng), article(rng)
            site.decisions[source] = target
            for query in rng.sample(queries, rng.choice([0, 0, 0, 2])):
                copies = [[site.old], [site.old, site.new], [site.new]]
                for pages in rng.choices(copies, [4, 2, 1])[0]:
                    pages[source + query] = article(rng)

    live = live_links(site.new)
    for name in site.old:
        if address_of(name) in live:
            site.decisions.pop(name, None)
        elif name not in site.decisions or rng.random() < 0.2:
            other_page = rng.choice(sorted(site.new))
            site.decisions[name] = rng.choice(["", "", "none", "none", "index.html", other_page])
    site.unknown = [link_to(folder + name + ending + query) for folder in folders for name in names
                    for ending in endings for query in ["", *queries]]
    return site


def html_of(title, sections):
    html = f"<html><title>{title} | Shop</title>"
    for heading, words in sections:
        html += f"<h1>{heading}</h1>"
        html += "".join(f"<p>{' '.join(words[at:at + 40])}" for at in range(0, len(words), 40))
    return html + "<footer>Open every day from nine to five</footer>"


def save(top, pages):
    save_files(top, {name: html_of(*page) for name, page in pages.items()})


def save_files(top, files):
    for name, text in files.items():
        path = Path(top, name)
        path.parent.mkdir(parents=True, exist_ok=True)
        path.write_text(text)
