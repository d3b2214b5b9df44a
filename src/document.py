"""The Python side of document.stet."""
from __future__ import annotations

import codecs
import re
from collections import Counter
from html.parser import HTMLParser

from stet import Block, Document

HEADINGS = {"h1", "h2", "h3", "h4", "h5", "h6"}

# Elements that hold code, fallbacks or menus, and none of the page's own text.
SKIPPED = {"script", "style", "template", "noscript", "svg", "nav", "select", "iframe"}

# Elements whose end also ends any that were left open inside them.
CONTAINERS = SKIPPED | {"article", "aside", "div", "footer", "header", "main", "section", "table"}

# Elements that don't interrupt a sentence. Every other tag ends a block.
INLINE = {
    "a", "abbr", "acronym", "b", "bdi", "bdo", "big", "cite", "code", "data", "del", "dfn", "em",
    "font", "i", "img", "ins", "kbd", "mark", "nobr", "q", "s", "samp", "small", "span", "strike",
    "strong", "sub", "sup", "time", "tt", "u", "var", "wbr",
}

DECLARED_CHARSET = re.compile(rb"""<meta[^<>]{0,200}charset\s*=\s*["']?([\w-]+)""", re.IGNORECASE)
REFRESH_TO_ADDRESS = re.compile(r"\s*([\d.]+)[\s;,]+[^\s;,]")
TIMEOUT_SECONDS = 60  # A refresh this late ends a session, and the page is there to be read.


def decode(page: bytes) -> str:
    """A saved copy has lost its HTTP headers, so the encoding has to come from the bytes."""
    if page.startswith((codecs.BOM_UTF16_LE, codecs.BOM_UTF16_BE)):
        return page.decode("utf-16", "replace")

    try:
        # Pages often declare the wrong encoding, and other text is hardly ever valid UTF-8.
        return page.decode("utf-8-sig")
    except UnicodeDecodeError:
        pass

    declared = DECLARED_CHARSET.search(page, 0, 4096)
    label = declared[1].decode() if declared else ""
    try:
        # Browsers read these two as Windows-1252, and so pages rely on it.
        if codecs.lookup(label).name not in ("ascii", "iso8859-1"):
            return page.decode(label, "replace")
    except (LookupError, UnicodeError):
        pass

    return page.decode("cp1252", "replace")


def tidy(pieces: list[str]) -> str:
    return " ".join("".join(pieces).split())


def refresh_forwards(content: str) -> bool:
    refresh = REFRESH_TO_ADDRESS.match(content)
    if not refresh:
        return False

    # Browsers only read the whole seconds. Unlike int, float takes any number of digits.
    return float(refresh[1].partition(".")[0] or 0) < TIMEOUT_SECONDS


class TextCollector(HTMLParser):
    def __init__(self):
        super().__init__()
        self.title = ""
        self.blocks = []
        self.canonical = None
        self.forwards = False
        self.hrefs = []
        self.pieces = []
        self.in_title = False
        self.in_heading = False
        self.open = []  # The containers that are open, outermost first.
        self.open_counts = Counter()
        self.skipped = 0  # How many of them are skipped elements.

    def end_block(self):
        text = tidy(self.pieces)
        self.pieces = []
        if self.in_title:
            self.title = self.title or text
        elif text:
            self.blocks.append(Block(text=text, is_heading=self.in_heading))
        self.in_title = False

    def count(self, container, change):
        self.open_counts[container] += change
        if container in SKIPPED:
            self.skipped += change

    def handle_starttag(self, tag, attrs):
        if tag == "meta":
            self.read_meta(dict(attrs))
        if tag == "a":
            self.read_anchor(attrs)
        if tag in CONTAINERS:
            self.open.append(tag)
            self.count(tag, 1)
        if self.skipped or tag in INLINE:
            return
        if tag == "br":
            self.pieces.append(" ")
        else:
            self.end_block()
            self.in_title = tag == "title"
            # A paragraph ends a heading that was never closed.
            self.in_heading = tag in HEADINGS or (self.in_heading and tag != "p")
            if tag == "link":
                self.read_link(dict(attrs))

    def handle_endtag(self, tag):
        if self.open_counts[tag]:
            closed = None
            while closed != tag:
                closed = self.open.pop()
                self.count(closed, -1)
        if not self.skipped and tag not in SKIPPED and tag not in INLINE and tag != "br":
            self.end_block()
            if tag in HEADINGS:
                self.in_heading = False

    def handle_data(self, data):
        if not self.skipped:
            self.pieces.append(data)

    def read_meta(self, attributes):
        # A refresh in <noscript> leads to a plain version, and the page is still a real one.
        is_refresh = (attributes.get("http-equiv") or "").lower() == "refresh"
        if is_refresh and not self.skipped:
            self.forwards |= refresh_forwards(attributes.get("content") or "")

    def read_anchor(self, attrs):
        for name, value in attrs:
            if name == "href":
                self.hrefs.append(value or "")
                return

    def read_link(self, attributes):
        if "canonical" in (attributes.get("rel") or "").lower().split():
            self.canonical = self.canonical or (attributes.get("href") or "").strip() or None

    def parse_marked_section(self, i, report=1):
        # html.parser raises an error at a <![…]> that it doesn't know. A browser skips it.
        return self.parse_bogus_comment(i)


def parse(page: bytes) -> Document:
    collector = TextCollector()
    # A few codecs can produce half of a surrogate pair, which a Text can't hold.
    collector.feed(decode(page).encode("utf-8", "replace").decode("utf-8"))
    collector.close()
    collector.end_block()
    return Document(
        title=collector.title,
        blocks=collector.blocks,
        canonical=collector.canonical,
        forwards=collector.forwards,
        hrefs=collector.hrefs,
    )
