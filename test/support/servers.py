"""Follows the files that the program wrote, as nginx and Apache would."""
import re
from collections import Counter
from pathlib import Path
from urllib.parse import unquote_to_bytes


def subject(link):
    """Both servers match on the decoded path and the raw query."""
    path, _, query = link.partition("?")
    return unquote_to_bytes(path) + b"?" + query.encode()


def nginx(config):
    rules = re.findall(r'^  "~(\S+)" "(\S*)";$', config, re.MULTILINE)
    assert len(rules) == sum(line.startswith(" ") for line in config.splitlines())
    rules = [(re.compile(expression.encode()), target) for expression, target in rules]

    def follow(link):
        text = subject(link)
        for expression, target in rules:
            if found := expression.search(text):
                return re.sub(r"\$(\d)", lambda n: found[int(n[1])].decode(), target) or None

    return follow


def apache(config):
    lines = [line.split() for line in config.splitlines() if line.startswith("Rewrite")][1:]
    guard, *pairs = zip(lines[::2], lines[1::2])
    assert guard[1][3] == f"[S={len(pairs)}]"
    assert all(condition[1] == "%{REQUEST_URI}?%{QUERY_STRING}" for condition, _ in pairs)
    rules = [(re.compile(expression.encode()), target, flags)
             for (_, _, expression), (_, _, target, flags) in pairs]

    def follow(link):
        text = subject(link)
        for at, (expression, target, flags) in enumerate(rules):
            if found := expression.search(text):
                if target == "-":
                    assert flags == f"[S={len(rules) - at - 1}]"
                    return None
                assert flags == "[R=301,NE,QSD,L]"
                return re.sub(r"\\(.)|%(\d)", lambda n: n[1] or found[int(n[2])].decode(), target)

    return follow


def servers_for(top):
    return [server(Path(f"{top}/out/redirects.{server.__name__}.conf").read_text())
            for server in [nginx, apache]]


def kinds_of_line(top):
    """Counts the kinds of line in a run's output, to show that the drawn sites reach them all."""
    config = Path(f"{top}/out/redirects.nginx.conf").read_text()
    reach = {"?": "path", ".": "queries"}
    return Counter(
        ("folder" if "(?<!" in expression else reach.get(expression[-1], "exact"),
         "renamed" if "$1" in target else {"": "stay", "/": "home"}.get(target, "page"))
        for expression, target in re.findall(r'^  "~(\S+)" "(\S*)";$', config, re.MULTILINE))
