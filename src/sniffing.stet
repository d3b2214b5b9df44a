// Tells a page from any other file, by its name and its first bytes.
import io

// A page that was saved under its address may have any extension, or none.
pub fn is_page(name: Str, path: Path) -> Bool {
  if [".html", ".htm"].any(extension => name.lower_ascii().ends_with(extension)) { return true }

  var buffer = List.filled(notice_bytes, u8(0))
  size = io.open(path).read_at(0, edit buffer)
  start = without_encoding(buffer[..size])

  // A server may print a notice before the page. But a script may quote HTML, so the name counts.
  if is_named_like_page(name) and has_html_tag(start) { return true }

  // Only markup is read to its end, since a download may be huge.
  if start.trim_start().first() is some(c) and c != '<' { return false }
  starts_like_html(without_encoding(io.read(path)))
}

const notice_bytes = 4096
const sniffed_bytes = 1024

const page_extensions = ["", "html", "htm", "php", "asp", "aspx", "jsp", "cfm"]

fn is_named_like_page(name: Str) -> Bool {
  path = name.cut('?').0.lower_ascii()
  extension = (path.cut_last('/').1 else path).cut_last('.').1 else ""
  page_extensions.any(known => known == extension)
}

fn has_html_tag(markup: [u8]) -> Bool {
  text = markup.lower_ascii()
  text.contains("<!doctype html") or text.contains("<html")
}

// Leaves tags as ASCII, even in UTF-16.
fn without_encoding(bytes: [u8]) -> List<u8> {
  if bytes.starts_with([0xff, 0xfe]) or bytes.starts_with([0xfe, 0xff]) {
    return bytes[2..].filter(c => c != 0)
  }

  bytes.strip_prefix("\u{feff}") else bytes
}

// A page may leave out its <html> tag, or have a server's warning before it.
fn starts_like_html(markup: [u8]) -> Bool {
  text = without_preamble(markup).first_items(sniffed_bytes).lower_ascii()
  tag = text.strip_prefix("<") else return false
  name = tag[..tag.find_where(c => not c.is_letter()) else tag.size]
  ["head", "title", "meta", "body"].any(opening => name == opening.bytes) or has_html_tag(text)
}

// Skips blank lines, comments and XML declarations.
fn without_preamble(markup: [u8]) -> [u8] {
  var rest = markup.trim_start()
  while rest.starts_with("<!--") or rest.starts_with("<?xml") {
    closing = if rest.starts_with("<!--") { "-->" } else { "?>" }
    after = rest.cut_bytes(closing).1 else break
    rest = after.trim_start()
  }

  rest
}
