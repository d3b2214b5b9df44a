#!/usr/bin/env python3
"""Checks that one very long page doesn't make $PROGRAM much slower than the same text does on
pages of their own. An argument sets the number of pages."""
import sys

from support.program import run_timed
from support.sites import save_files

COUNT = int(sys.argv[1]) if len(sys.argv) > 1 else 4000
MAX_SLOWDOWN = 4

SECTIONS = [f"<h1>Term{term}</h1>" + " ".join(f"t{term}x{n}" for n in range(100 + term * 37 % 200))
            for term in range(COUNT)]


def pages(folder):
    return {f"{folder}/{term}.html": f"<title>Term{term}</title>{section}"
            for term, section in enumerate(SECTIONS)}


ONE_PAGE = {"all.html": "<title>Glossary</title>" + "".join(SECTIONS)}


def seconds(old, new, redirected):
    printed, taken = run_timed(old, new, f"{old}-to-{new}")
    assert f"redirected:   {redirected} " in printed, (old, new, printed)
    return taken


def check(old, new, redirected):
    slowdown = seconds(old, new, redirected) / usual
    print(f"{old} to {new}: {slowdown:.1f} times as long")
    assert slowdown <= MAX_SLOWDOWN


save_files("pages", pages("terms"))
save_files("moved", pages("glossary"))
save_files("moved-with-print", pages("glossary") | ONE_PAGE)
save_files("one-page", ONE_PAGE)
usual = seconds("pages", "moved", COUNT)
check("pages", "moved-with-print", COUNT)
check("pages", "one-page", COUNT)
check("one-page", "moved", 0)
check("moved-with-print", "pages", COUNT)
