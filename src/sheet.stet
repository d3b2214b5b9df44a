// The review sheet: a CSV file with a row for each old address, and the evidence for its match.
import csv
import ./address { Address }
import ./judging { max_named }
import ./listing { Listing }
import ./matching { Match }
import ./outcome { Outcome, Row }
import ./scoring { Candidate }

const columns: List<Text> = [
  "old address",
  "status",
  "finding",
  "best match",
  "score",
  "remarks",
  "decision",
  "note",
  "old title",
  "new title",
  "title %",
  "headings %",
  "old text kept %",
  "new text filled %",
  "distinctive phrases",
  "shared passages",
  "runners-up",
]

// The rows that need a person come first.
table status(outcome: Outcome) -> (Int, Str) {
  :review      => (0, "review")
  :redirect(_) => (1, "redirect")
  :declined    => (2, "no redirect")
  :unchanged   => (3, "still exists")
}

pub fn write(rows: Map<Address, Row>, list: Listing? = none) -> Text {
  var writer = csv.Writer.for_people(',')
  writer.write_row(if list is none { columns } else { columns + ["visits"] })
  for entry in rows.entry_list().sorted_by(entry => order(entry.key, entry.value.outcome, list)) {
    var line = cells(entry.key, entry.value)
    if list is some(listed) { line.push("{listed.visits_to(entry.key)}") }
    writer.write_row(line)
  }

  "\u{feff}{writer.take_text()}"  // Without this mark, Excel doesn't read the file as UTF-8.
}

// Of the rows in review, the most visited come first.
fn order(place: Address, outcome: Outcome, list: Listing?) -> (Int, listing.Visits, Text) {
  urgency = if outcome is :review and list is some(listed) { listed.visits_to(place) } else { 0 }
  (status(outcome).0, -urgency, place.text())
}

fn cells(place: Address, row: Row) -> List<Text> {
  found = row.found
  candidates = found.candidates()
  copies = found.copies()
  best: read Candidate? = candidates.first()
  runners_up = candidates.last_items(max(candidates.size - 1, 0)).first_items(2)
  other_copies = copies.last_items(max(copies.size - 1, 0)).map(other => other.text())
  [
    found.link_to(place).text(),
    status(row.outcome).1,
    found.finding().label,
    (row.destination else found.best())?.text() else "",
    number(best?.score),
    remarks(place, row),
    row.entry.decision?.text() else "",
    row.entry.note,
    if found.evidence is :page(title, _) { title } else { "" },
    best?.title else "",
    number(best?.title_match),
    number(best?.heading_match),
    number(best?.text.kept),
    number(best?.text.fills),
    number(best?.text.strength),
    (best?.quotes else []).map(quote => "“{quote}”").join(" "),
    (runners_up.map(other => "{other.link.text()} ({other.score})") + other_copies).join(", "),
  ]
}

fn number(value: Int?) -> Text {
  if value is some(n) { "{n}" } else { "" }
}

fn remarks(place: Address, row: Row) -> Text {
  found = row.found
  if row.presence is :hidden {
    warning = "It may still exist: the new copy has a folder here, so it can't show a page."
    return "{warning} {finding_remarks(found)}".trim()
  }

  if row.follows is some(other) {
    return "It follows the decision for {found.link_to(other).text()}. {finding_remarks(found)}".trim()
  }

  unscored = row.destination else found.copies().first()
  if row.outcome is :review and unscored is some(target) and target.may_be_home() {
    return "{finding_remarks(found)} Only a decision on this row can lead it to the home page."
  }

  if row.outcome is :unchanged and found.finding() is not :split | :not_saved | :earlier_redirect {
    if not found.finding().is_strong { return "" }
    best = found.candidates()[0].link
    if best.address.text() == "{place.text()}/" {
      return "The server is relied on to add the slash."
    }

    if best != found.link_to(place) {
      is_top = place == Address.top()
      reason = if is_top { "The home page always exists" } else { "The new copy has this address" }
      return "{reason}, but the text is now at {best.text()}."
    }
  }

  finding_remarks(found)
}

fn finding_remarks(found: Match) -> Text {
  match found.finding() {
    :same => ""
    :combined => "Combined with {others_named(found)}."
    :split => "Split among {name_some(found.candidates().filter(judging.is_part).map(part_text))}."
    :close_call if not found.copies().is_empty() => "Several new files have the same bytes."
    :close_call => "Another page matches nearly as well."
    :lookalike => "The same text is a better match for {others_named(found)}."
    :excerpt => "The new page has another title and lacks the ending, so it may be a listing."
    :two_pages =>
      "The old copy has a page with %2F here and one with /, which a server takes for one."
    :home_only => "The best match is the home page, which isn't the same page."
    :weak => "The pages share too little distinctive text."
    :no_match => "No new page shares anything distinctive with it."
    :forwards => "It only sent visitors on to another page."
    :unreadable => "The page couldn't be parsed."
    :not_saved => "The old copy couldn't hold the page, since it has a folder of the same name."
    :earlier_redirect =>
      "The old server sent it to {(found.next() else panic("it has one")).text()}."
    :same_file => "One new file has the same bytes."
    :listed_only => "It's in the list, but isn't an old page, and no new file has its bytes."
  }
}

fn part_text(part: Candidate) -> Text { "{part.link.text()} ({part.adds}%)" }

fn others_named(found: Match) -> Text {
  :page(_, verdict) = found.evidence else panic("only a page is compared with others")
  name_some(verdict.others.map(other => other.text()), verdict.more_others)
}

fn name_some(items: [Text], left_out: Int = 0) -> Text {
  shown = items.first_items(max_named)
  more = items.size - shown.size + left_out
  if more > 0 { "{shown.join(", ")} and {more} more" } else { shown.join(", ") }
}
