#!/usr/bin/env python3
"""Checks that $PROGRAM takes a list of 200,000 lines in its stride, whatever their shape. An
argument sets the number of lines."""
import sys
from pathlib import Path

from support.program import peak_megabytes, run_timed

COUNT = int(sys.argv[1]) if len(sys.argv) > 1 else 200_000
MAX_SECONDS = 60
MOST_VISITS = 999_999_999_999
PARTS = 5
SIZE = COUNT // PARTS
TRAPPED = 4000

for side in ["old", "new"]:
    Path(side, "files").mkdir(parents=True)
    Path(side, "index.html").write_text("<title>Home</title>")
Path("new/contact.html").write_text("<title>Contact</title>")

# The files all have one size, and half of them have the same bytes too.
FILES = 2000
for n in range(FILES):
    for path in [f"old/files/{n}.pdf", f"new/files/moved-{n}.pdf"]:
        Path(path).write_text(f"{n % 2 * n:08}" * 500)

# Two long chains, of which one is listed from its end, a long loop, and many dead ends.
lines = [(f"/blog/{n % 97}/{n}.html", f"/blog/{(n + 1) % 97}/{n + 1}.html") for n in range(SIZE - 1)]
lines += [(f"/blog/{(SIZE - 1) % 97}/{SIZE - 1}.html", "/contact.html")]
lines += [(f"/go?to={n}", f"/go?to={n - 1}" if n else "/contact.html") for n in range(SIZE)]
lines += [(f"/loop/{n}", f"/loop/{(n + 1) % SIZE}") for n in range(SIZE)]
lines += [(f"/blog/{n}/a/b/c/gone.html", "") for n in range(SIZE)]
lines += [(f"/files/{n}.pdf", "") for n in range(SIZE - TRAPPED - 1)]

# A crawler that's caught in a relative link asks for paths as long as a server takes.
lines += [(f"/trap/{'a/' * n}", "") for n in range(TRAPPED)]
lines += [(f"/deep/{'a/' * TRAPPED}", "/contact.html")]
Path("list.csv").write_text("address,redirects to,visits\n" + "".join(
    f"{place},{to},{MOST_VISITS}\n" for place, to in lines))

printed, seconds = run_timed("old", "new", "out", "--list", "list.csv")
print(f"{printed}{seconds:.1f} seconds, {peak_megabytes()} MB")

redirected = 2 * SIZE + FILES // 2 + 1
assert printed.startswith(f"{len(lines) + 2:,} old addresses\n  redirected:   {redirected} ")
assert printed.endswith(f" {redirected * MOST_VISITS} of {len(lines) * MOST_VISITS}\n")
assert seconds < MAX_SECONDS

# Moved addresses that are listed both with their slashes and without take one line for the two.
PAIRS = COUNT // 2
Path("pairs.csv").write_text("address,redirects to\n" + "".join(
    f"/post-{n}/,/contact.html\n/post-{n},\n" if n % 2 else
    f"/news/{n % 97}/{n}/,/contact.html\n/news/{n % 97}/{n},\n" for n in range(PAIRS)))
printed, seconds = run_timed("old", "new", "out-pairs", "--list", "pairs.csv")
print(f"{printed}{seconds:.1f} seconds")

assert f"redirected:   {2 * PAIRS} (1 folder rule, {PAIRS // 2:,} single addresses)" in printed
assert seconds < MAX_SECONDS
