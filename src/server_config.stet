// Writes the rules for nginx and for Apache. Both get the same regular expressions, which they try
// in order on the decoded path, a question mark and the raw query. Together they do what
// Rules.follow does.
import ./address { Address }
import ./folder_rule { FolderRule }
import ./plan { Spared }
import ./rules { Rules, Single }

type Reply =
  | stay
  | fixed(Text)
  | around_name(before: Text, after: Text)  // The expression's one group goes between these.

data Line { expression: Text, reply: Reply }

// The lines come in the order that Rules.follow gives. Of the queries, those with more parameters
// come first, since a shorter one's line may take them for tags.
fn lines_of(rules: Rules) -> List<Line> {
  singles = rules.singles().sorted_by(single => single.place.text())
  queries = singles.filter(single => single.place.has_query())
  paths = singles.filter(single => not single.place.has_query())
  spared = rules.spared.entry_list().sorted_by(entry => entry.key.text())
  queries.sorted_by(single => -single.place.query.count("&")).map(exception_line)
    + spared.map(entry => spared_line(entry.key, entry.value))
    + paths.map(exception_line)
    + rules.folders.map(folder_line)
}

// This matches what address.is_tag does. A value may have %26 in it, and has to run to the next
// plain &, or a server could take minutes to try each %26 as its end.
const tag = `(?:(?:g|fb)clid|(?:(?:g|fb)clid(?:=|%3[Dd])|utm(?:_|%5[Ff]))[^&]*(?![^&]))?`
const added_tags = "(?:(?:&|%26){tag})*"

fn spared_line(place: Address, spared: Spared) -> Line {
  not_tags = if spared is :all_but_tags { "(?!{tag}{added_tags}$)" } else { "" }
  Line { expression: "^{match_end(place.path)}\\?{not_tags}.", reply: :stay }
}

fn exception_line(single: Single) -> Line {
  place = single.place
  query = if single.exception.leads_home() {
    "{match_query(place.query)}$"
  } else if place.has_query() {
    "{match_query(place.query)}{added_tags}$"
  } else {
    ""
  }

  Line {
    expression: "^{match_end(place.path, single.covers_short)}\\?{query}",
    reply: match single.exception {
      :stay => :stay
      :go_to(target) => :fixed(target.text())
    },
  }
}

fn folder_line(rule: FolderRule) -> Line {
  name = `([\w-]+(?:/[\w-]+)*)(?<!/index)`
  ending = "{match_end(rule.from.ending, rule.covers_short())}\\?"
  not_home = if home_name(rule) is some(home) { "(?!(?i:{home}){ending})" } else { "" }
  Line {
    expression: "^{match_path(rule.from.folder)}{not_home}{name}{ending}",
    reply: match rule.to {
      :renamed(pattern) => :around_name(pattern.folder, pattern.ending)
      :page(page) => :fixed(page.text())
    },
  }
}

// Returns the name that the rule would turn into the home page's file, as `default` for /*.aspx.
fn home_name(rule: FolderRule) -> Text? {
  :renamed(to) = rule.to else return none
  if to.folder != "/" or not to.ending.starts_with(".") { return none }
  extension = to.ending.lower_ascii()
  (try address.index_files.first_where(file => file.ends_with(extension))).trim_suffix(extension)
}

// Matches a path to its end, where a slash may have index.html after it.
fn match_end(path: Str, is_slash_optional: Bool = false) -> Text {
  short = path.strip_suffix("/") else return match_path(path)
  slash = `/(?:index\.html)?`
  match_path(short) + if is_slash_optional { "(?:{slash})?" } else { slash }
}

fn match_path(path: Str) -> Text { decoded(path).map(match_byte).join("") }

// Servers don't decode a query, and a browser may or may not have encoded a character.
fn match_query(query: Str) -> Text {
  decoded(query)
    .map(c => match c {
      'a'..='z' | 'A'..='Z' | '0'..='9' => match_byte(c)
      // Before two hex digits, a bare % would begin the encoding of some other character.
      '%' => "%(?:25|(?!(?i:[0-9a-f][0-9a-f])))"
      else => "(?:{match_byte(c)}|(?i:%{c.hex(2)}))"
    })
    .join("")
}

fn match_byte(c: u8) -> Text {
  match c {
    'a'..='z' | 'A'..='Z' | '0'..='9' | '-' | '_' | '/' | '~' | '=' | '&' | ',' => "{Char(c)}"
    '.' => `\.`
    else => "\\x{c.hex(2)}"
  }
}

fn decoded(text: Str) -> List<u8> {
  text.bytes.percent_decode() else panic("an Address is encoded")
}

// A map's plain keys ignore case, so even exact addresses are written as expressions.
pub fn for_nginx(rules: Rules) -> Text {
  var text = """
    # Include this file in nginx's http block, and put this line in the site's server block:
    #   if ($relaunch_target) \{ return 301 $relaunch_target; }
    # The first line that matches wins. An empty target means that the address isn't redirected.
    map "$uri?$args" $relaunch_target \{

    """
  for line in lines_of(rules) {
    target = match line.reply {
      :stay => ""
      :fixed(link) => link
      :around_name(before, after) => "{before}$1{after}"
    }

    text.add("  \"~{line.expression}\" \"{target}\";\n")
  }

  text + "}\n"
}

// An address that stays skips the rest of these rules, and goes on to the site's own.
pub fn for_apache(rules: Rules) -> Text {
  lines = lines_of(rules)
  var text = """
    # Put this at the top of the site's .htaccess, or in its VirtualHost. It needs Apache 2.4.
    # The first rule that matches wins. A target of - means that the address isn't redirected.
    RewriteEngine On

    # Leave alone a request that the server has already rewritten, as to a CMS's index.php.
    RewriteCond %\{ENV:REDIRECT_STATUS} .
    RewriteRule ^ - [S={lines.size}]

    """
  for index, line in lines {
    action = match line.reply {
      :stay => "- [S={lines.size - index - 1}]"
      :fixed(link) => "{apache_literal(link)} {redirect_flags}"
      :around_name(before, after) =>
        "{apache_literal(before)}%1{apache_literal(after)} {redirect_flags}"
    }

    text.add("\nRewriteCond %\{REQUEST_URI}?%\{QUERY_STRING} {line.expression}\n")
    text.add("RewriteRule ^ {action}\n")
  }

  text
}

// The target is encoded already (NE), and the visitor's query is dropped (QSD).
const redirect_flags = "[R=301,NE,QSD,L]"

// Apache would read the %2 of %20 as a group.
fn apache_literal(link: Str) -> Text { link.replace("%", `\%`) }
