"""Says what should become of each address, plainly and without regard to the program's code."""
from support.sites import address_of, is_home, link_to, live_links


def expected(site, decisions, live):
    """Returns each old file's status in the sheet, and the address that it should lead to."""
    def outcome(name):
        choice = decisions.get(name) or "accept"
        if address_of(name) in live:
            return "still exists", None
        if choice == "none":
            return "no redirect", None
        target = site.matches.get(name) if choice == "accept" else choice
        return ("redirect", address_of(target)) if target else ("review", None)

    return {name: outcome(name) for name in site.old}


def listed_outcome(place, pages, site, redirects, seen=()):
    """Returns an address's status and target, and the rule that gave them, as README.md says under
    "Addresses that a crawl can't see". `pages` has the old pages' outcomes."""
    if place in pages:
        return *pages[place], "page"
    if place in live_links(site.new):
        return "still exists", None, "exists"
    decision = site.decisions.get(place[1:])
    if decision:
        return ("no redirect", None, "own") if decision == "none" else \
            ("redirect", address_of(decision), "own")
    if any(link_to(name).startswith(place + "/") for name in site.new):
        return "review", None, "may exist"
    if place not in redirects:
        return "review", None, "listed only"
    if place in seen:
        return "review", None, "loop"
    status, target, rule = listed_outcome(redirects[place], pages, site, redirects, (*seen, place))
    if status == "still exists":
        target = redirects[place]
        if target not in map(address_of, site.new):
            return "review", None, "lacks its slash"
    if target and is_home(target):
        return "review", None, "home"
    return "redirect" if target else status, target, "loop" if rule == "loop" else "shared"


def slashes_added(listed, rows):
    """The earlier redirects of the addresses that the list says nothing else about."""
    return {place: place + "/" for place in listed
            if "?" not in place and not place.endswith("/") and place + "/" in rows}
