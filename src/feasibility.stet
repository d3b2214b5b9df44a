// Checks that what a reviewer wrote in the sheet can be carried out.
import ./address { Address }
import ./decisions { Entry, SheetError }
import ./matching { Match }
import ./site { Site }

// The entry is for an old address. If it chooses a page, that's one where a visit ends.
pub spec fn is_feasible(place: Address, entry: Entry, matches: [Match], new_site: Site) -> Bool {
  (any found in matches { found.is_at(place) })
    and (if entry.decision is some(:redirect(target)) {
      not new_site.live().has(place) and new_site.is_endpoint(target)
    })
}

// Refuses an entry that couldn't be carried out, or that the next sheet would have no row for.
pub fn check_entries(entries: Map<Address, Entry>, matches: [Match], new_site: Site) {
  claim succeeds == every place, entry in entries { is_feasible(place, entry, matches, new_site) }

  old_addresses = Set.of(matches.flat_map(found => found.addresses()))
  live = new_site.live()
  endpoints = new_site.endpoints()
  for place, entry in entries {
    if not old_addresses.has(place) {
      fail refusal(
        place,
        entry,
        "isn't an old page, so delete its row, or give it in a file with --list",
      )
    }

    some(:redirect(target)) = entry.decision else continue
    if live.has(place) {
      fail refusal(place, entry, "still exists, so it can't be redirected")
    }

    if not target.is_among(endpoints) {
      fail refusal(
        place,
        entry,
        "can't lead to {target.text()}, which is missing or forwards elsewhere",
      )
    }
  }
}

fn refusal(place: Address, entry: Entry, problem: Str) -> SheetError {
  SheetError { message: "{decisions.row_name(place, entry.typed)} {problem}" }
}
