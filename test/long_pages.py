#!/usr/bin/env python3
"""Checks that one very long page doesn't make $PROGRAM much slower than the same text does on
pages of their own. An argument sets the number of pages."""
import os
import resource
import subprocess
import sys
from pathlib import Path

COUNT = int(sys.argv[1]) if len(sys.argv) > 1 else 4000
MAX_SLOWDOWN = 4

SECTIONS = [f"<h1>Term{term}</h1>" + " ".join(f"t{term}x{n}" for n in range(100 + term * 37 % 200))
            for term in range(COUNT)]


def pages(folder):
    return {f"{folder}/{term}.html": f"<title>Term{term}</title>{section}"
            for term, section in enumerate(SECTIONS)}


ONE_PAGE = {"all.html": "<title>Glossary</title>" + "".join(SECTIONS)}


def save(top, files):
    for name, html in files.items():
        path = Path(top, name)
        path.parent.mkdir(parents=True, exist_ok=True)
        path.write_text(html)


def used_seconds():
    """Counts the processor's time, which a busy machine changes little."""
    usage = resource.getrusage(resource.RUSAGE_CHILDREN)
    return usage.ru_utime + usage.ru_stime


def seconds(old, new, redirected):
    start = used_seconds()
    command = [os.environ["PROGRAM"], old, new, f"{old}-to-{new}"]
    printed = subprocess.run(command, check=True, stdout=subprocess.PIPE, text=True).stdout
    assert f"redirected:   {redirected} " in printed, (old, new, printed)
    return used_seconds() - start


def check(old, new, redirected):
    slowdown = seconds(old, new, redirected) / usual
    print(f"{old} to {new}: {slowdown:.1f} times as long")
    assert slowdown <= MAX_SLOWDOWN


save("pages", pages("terms"))
save("moved", pages("glossary"))
save("moved-with-print", pages("glossary") | ONE_PAGE)
save("one-page", ONE_PAGE)
usual = seconds("pages", "moved", COUNT)
check("pages", "moved-with-print", COUNT)
check("pages", "one-page", COUNT)
check("one-page", "moved", 0)
check("moved-with-print", "pages", COUNT)
