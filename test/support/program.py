"""Runs the built program, $PROGRAM, and reads and fills in its sheet."""
import csv
import os
import resource
import subprocess

from support.sites import address_of, link_to


def run_timed(*arguments):
    """Returns what the program printed, and the seconds of the processor's time that it took, which
    a busy machine changes little."""
    start = used_seconds()
    command = [os.environ["PROGRAM"], *arguments]
    printed = subprocess.run(command, check=True, stdout=subprocess.PIPE, text=True).stdout
    return printed, used_seconds() - start


def used_seconds():
    usage = resource.getrusage(resource.RUSAGE_CHILDREN)
    return usage.ru_utime + usage.ru_stime


def peak_megabytes():
    """Returns the most memory that any run so far has taken."""
    return resource.getrusage(resource.RUSAGE_CHILDREN).ru_maxrss // 1024


def run(top, *options):
    """Runs the program on the sites in a folder, and returns the sheet's rows by their address."""
    run_timed(f"{top}/old", f"{top}/new", f"{top}/out", *options)
    with open(f"{top}/out/review.csv", encoding="utf-8-sig", newline="") as sheet:
        return {row["old address"]: row for row in csv.DictReader(sheet)}


def fill_in(top, rows, decisions):
    for name, choice in decisions.items():
        is_word = choice in ("", "accept", "none")
        rows[address_of(name)]["decision"] = choice if is_word else link_to(choice)
    with open(f"{top}/out/review.csv", "w", encoding="utf-8", newline="") as sheet:
        writer = csv.DictWriter(sheet, rows["/"].keys())
        writer.writeheader()
        writer.writerows(rows.values())
