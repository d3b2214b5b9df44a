// Breaks text into words and phrases. Each is known by a hash that ignores case and punctuation.
import fnv
import unicode
import xxh

// A word or a phrase, and the bytes of the text that it covers.
pub data Span { key: u64, start: Size, end: Size }

const words_per_phrase = 3

type CharKind = gap | letter | whole_word

fn kind_of(c: Char) -> CharKind {
  if c is 'a'..='z' | 'A'..='Z' | '0'..='9' { return :letter }
  if Int(c) < 128 { return :gap }
  if c == '\u{ad}' { return :letter }  // A soft hyphen is inside a word.
  if c.is_space() or unicode.is_punctuation_or_symbol(c) { return :gap }

  // These scripts put no spaces between words, so each character stands for one.
  is_unspaced = unicode.script(c) is :han | :hiragana | :katakana | :thai | :lao | :khmer | :myanmar
  if is_unspaced { :whole_word } else { :letter }
}

fn word_at(text: Str, start: Size, end: Size) -> Span {
  word = text[start..end]
  folded = if word.is_ascii() {
    word.lower_ascii()
  } else {
    unicode.fold_full(unicode.nfkc(word.replace("\u{ad}", "")))
  }

  Span { key: xxh.xxh64(folded), start, end }
}

pub fn words(text: Str) -> List<Span> {
  var found = List<Span>(), start: Size = 0
  for (at, c) in unicode.char_indices(text) {
    kind = kind_of(c)
    if kind is :letter { continue }
    if start < at { found.push(word_at(text, start, at)) }
    start = at + c.utf8_size()
    if kind is :whole_word { found.push(word_at(text, at, start)) }
  }

  if start < text.size { found.push(word_at(text, start, text.size)) }
  found
}

fn joined(run: [Span]) -> Span {
  require not run.is_empty()

  var key = fnv.hash_64("")
  for word in run { key = fnv.hash_64(word.key.le_bytes(), key) }
  Span { key, start: run[0].start, end: run[run.size - 1].end }
}

// Returns all of the text as one phrase, unless it has no words.
pub fn whole(text: Str) -> Span? {
  all = words(text)
  if all.is_empty() { none } else { joined(all) }
}

// Returns every run of three words, in order. A shorter text is one phrase.
pub fn phrases(text: Str) -> List<Span> {
  all = words(text)
  if all.is_empty() { return [] }
  length = min(all.size, words_per_phrase)
  List.filled_by(all.size - length + 1, first => joined(all[first..first + length]))
}
