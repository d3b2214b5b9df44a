import ./decisions { Decision, Entry }
import ./document { Document }
import ./judging { Verdict }
import ./link { Link }
import ./matching { Match }
import ./site { Page }

type Choice = undecided | declined | file(name: Text)

data Filled { name: Text, title: Text, choice: Choice, note: Text, awkward: Awkward }

// These mean something to a CSV reader or a spreadsheet.
table Awkward | text: Str {
  nothing     | ""
  formula     | "=1+1"
  apostrophe  | "'"
  escaped     | "'-"
  separators  | ";\t;,\""
  lines       | "a\r\nb\rc\n"
  mark        | "\u{feff}"
}

fn Filled.row(self) -> Row {
  decision: Decision? = match @choice {
    :undecided => none
    :declined => :no_redirect
    :file(name) => :redirect(Link.of_file("new{name}"))
  }

  document = Document { title: "{@awkward.text}{@title}" }
  page = Page { link: Link.of_file("old{@name}"), document }
  Row {
    found: Match(page, Verdict(page, [])),
    entry: Entry { decision, note: "{@awkward.text}{@note}".trim(), typed: page.link.text() },
    presence: :gone,
    outcome: :review,
  }
}

test "every decision and note reads back from the sheet" (filled: List<Filled>) {
  rows = Map.of(filled.map(each => each.row()), row => (row.found.link.address, row))
  var entries = Map.of(rows.entry_list(), row => (row.key, row.value.entry))
  entries.retain((_, entry) => entry.decision is not none or entry.note != "")
  expect decisions.read_entries(write(rows)) == entries
}

test "a note with tabs on several lines doesn't change the separator" {
  note = "\n\t\na"
  row = Filled { name: "", title: "", choice: :undecided, note, awkward: :separators }.row()
  expect decisions.read_entries(write(Map.of_pairs([(Address.of_file("old"), row)]))).values()
    == [row.entry]
}
