// Reads what a reviewer has written in the review sheet.
import csv
import ./address { Address }
import ./link { Link }

pub type Decision = redirect(Link) | no_redirect

pub fn Decision.text(self) -> Text {
  match self {
    :redirect(target) => target.text()
    :no_redirect => "none"
  }
}

pub data Entry {
  decision: Decision? = none,
  note: Text = "",
  typed: Text = "",  // The "old address" cell, which is only kept for messages.
}

// Returns what a message calls a row. An Address can't show an encoded slash, so a cell that has
// one is quoted. A Link wouldn't do, since it drops a host and puts hex digits in capitals.
pub fn row_name(place: Address, typed: Str) -> Text {
  if link.has_encoded_slash(typed) { typed } else { place.text() }
}

pub data SheetError { message: Text }

// Returns the rows that have a decision or a note. A spreadsheet may have sorted the rows, moved
// the columns or saved the file with semicolons.
pub fn read_entries(sheet: [u8]) -> Map<Address, Entry> {
  text = sheet.utf8() else fail SheetError { message: "it has to be saved as UTF-8" }
  read_rows(text) catch csv.ParseError(e) { fail SheetError { message: "{e}" } }
}

fn read_rows(text: Str) -> Map<Address, Entry> {
  // Only the header is looked at, since a note or a title may be full of other separators.
  separator = csv.guess_separator(text.cut('\n').0)
  var reader = csv.named_reader(text, separator), entries = Map<Address, Entry>()
  while reader.next() {
    written = cell(reader, "decision")
    note = cell(reader, "note")
    if written == "" and note == "" { continue }
    typed = cell(reader, "old address")
    place = old_address(typed) else fail at_row(reader, "\"old address\" isn't an address")
    if entries.has(place) {
      fail at_row(reader, "{row_name(place, typed)} is filled in twice")
    }

    decision: Decision? = match written.lower_ascii()[..] {
      "" => none
      "none" => :no_redirect
      // This is the match that the reviewer saw, even if another would be the best by now.
      "accept" => redirect_to(reader, "best match", "\"best match\" isn't an address")
      else => redirect_to(reader, "decision", "the decision has to be accept, none or an address")
    }

    entries[place] = Entry { decision, note, typed }
  }

  entries
}

fn cell(reader: csv.Reader, column: Str) -> Text {
  text = reader.get(column) else fail SheetError { message: "it has no \"{column}\" column" }
  csv.unescape_formula(text).trim()
}

// A listed path may begin with two slashes, and what follows them isn't a host.
fn old_address(text: Str) -> Address? {
  if text.starts_with("//") { Address.parse_path(text) } else { Address.parse(text) }
}

// An Address has no host or fragment. Dropping one could send visitors somewhere else, such as to
// the home page for a link to another site.
fn redirect_to(reader: csv.Reader, column: Str, if_malformed: Str) -> Decision {
  text = cell(reader, column)
  if Address.parse(text) is none { fail at_row(reader, if_malformed) }
  if not text.starts_with("/") or text.starts_with("//") or text.has('#') {
    fail at_row(reader, "write the new page's path, such as /about/, with no host and no #")
  }

  :redirect(Link.parse_path(text) else panic("it's a path"))
}

fn at_row(reader: csv.Reader, problem: Str) -> SheetError {
  SheetError { message: "row {reader.row_number}: {problem}" }
}
