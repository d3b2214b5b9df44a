// What the sheet says was found for an old address. Only a strong finding is accepted by its text.
pub table Finding  | is_strong: Bool | label: Str {
  same             | true            | "same page"
  combined         | true            | "combined"
  split            | false           | "split"
  close_call       | false           | "close call"
  lookalike        | false           | "lookalike"
  excerpt          | false           | "excerpt"
  two_pages        | false           | "two pages"
  home_only        | false           | "home page only"
  weak             | false           | "weak"
  no_match         | false           | "no match"
  forwards         | false           | "forwards"
  unreadable       | false           | "unreadable"
  not_saved        | false           | "not saved"
  earlier_redirect | false           | "earlier redirect"
  same_file        | false           | "same file"
  listed_only      | false           | "listed only"
}
