// Reads the text out of a saved page. document.py answers the port, with Python's html.parser.
import glue

// A heading, or a paragraph, list item, table cell or other run of text.
pub data Block { text: Text, is_heading: Bool = false }

pub data Document {
  title: Text = "",
  blocks: List<Block> = [],
  canonical: Text? = none,  // The href of <link rel="canonical">, as it's written.
  forwards: Bool = false,   // A <meta http-equiv="refresh"> sends visitors on within a minute.
  hrefs: List<Text> = [],   // The href of each <a>, as it's written, even in a menu.
}

pub port PageReader {
  parse(page: [u8]) readonly -> Document fails glue.LibraryError
}
