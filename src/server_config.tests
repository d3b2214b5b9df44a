import ./folder_rule { Pattern }
import ./link { Link }
import ./helpers { link_to, plan_of, renaming }

fn sample() -> Rules {
  plan = plan_of(
    [
      ("/blog/a/", "/news/a"),
      ("/café $.php", "/the café/"),
      ("/?p=a b", "/news/a"),
      ("/home", "/"),
    ],
    staying: ["/blog/doubtful/"],
  )

  Rules.carry_out(plan, [renaming("/blog/", "/", "/news/", "")])
}

// test/tags_and_encodings.py checks what the expression for tags matches.
fn without_comments(config: Str) -> List<Text> {
  lines = config.lines().filter(line => not line.starts_with("#") and line != "")
  lines.map(line => line.replace(added_tags, "(TAGS)"))
}

test "nginx gets one map" {
  expect without_comments(for_nginx(sample())) == [
    `map "$uri?$args" $relaunch_target {`,
    `  "~^/(?:index\.html)?\?p(?:=|(?i:%3d))a(?:\x20|(?i:%20))b(TAGS)$" "/news/a";`,
    `  "~^/blog/doubtful(?:/(?:index\.html)?)?\?" "";`,
    `  "~^/caf\xc3\xa9\x20\x24\.php\?" "/the%20caf%C3%A9/";`,
    `  "~^/home\?$" "/";`,
    `  "~^/blog/([\w-]+(?:/[\w-]+)*)(?<!/index)(?:/(?:index\.html)?)?\?" "/news/$1";`,
    "}",
  ]
}

test "Apache skips just these rules for an address that stays" {
  lines = without_comments(for_apache(sample()))
  expect lines[3]
    == `RewriteCond %{REQUEST_URI}?%{QUERY_STRING} ^/(?:index\.html)?\?p(?:=|(?i:%3d))a(?:\x20|(?i:%20))b(TAGS)$`
  expect lines.filter(line => line.starts_with("RewriteRule")) == [
    `RewriteRule ^ - [S=5]`,
    `RewriteRule ^ /news/a [R=301,NE,QSD,L]`,
    `RewriteRule ^ - [S=3]`,
    `RewriteRule ^ /the\%20caf\%C3\%A9/ [R=301,NE,QSD,L]`,
    `RewriteRule ^ / [R=301,NE,QSD,L]`,
    `RewriteRule ^ /news/%1 [R=301,NE,QSD,L]`,
  ]
}

test "a folder that leads to one page comes after its exceptions, and a query before its path" {
  plan = plan_of(
    [("/team/ann.php", "/our café?a=b"), ("/team/bo.php", "/bo/"), ("/team/bo.php?cv", "/")],
    staying: ["/team/bo.php?old"],
  )

  from = Pattern { folder: "/team/", ending: ".php" }
  rules = Rules.carry_out(plan, [FolderRule { from, to: :page(link_to("/our café?a=b")) }])
  expect without_comments(for_nginx(rules))[1..] == [
    `  "~^/team/bo\.php\?cv$" "/";`,
    `  "~^/team/bo\.php\?old(TAGS)$" "";`,
    `  "~^/team/bo\.php\?" "/bo/";`,
    `  "~^/team/([\w-]+(?:/[\w-]+)*)(?<!/index)\.php\?" "/our%20caf%C3%A9?a=b";`,
    "}",
  ]

  expect without_comments(for_apache(rules)) == [
    `RewriteEngine On`,
    `RewriteCond %{ENV:REDIRECT_STATUS} .`,
    `RewriteRule ^ - [S=4]`,
    `RewriteCond %{REQUEST_URI}?%{QUERY_STRING} ^/team/bo\.php\?cv$`,
    `RewriteRule ^ / [R=301,NE,QSD,L]`,
    `RewriteCond %{REQUEST_URI}?%{QUERY_STRING} ^/team/bo\.php\?old(TAGS)$`,
    `RewriteRule ^ - [S=2]`,
    `RewriteCond %{REQUEST_URI}?%{QUERY_STRING} ^/team/bo\.php\?`,
    `RewriteRule ^ /bo/ [R=301,NE,QSD,L]`,
    `RewriteCond %{REQUEST_URI}?%{QUERY_STRING} ^/team/([\w-]+(?:/[\w-]+)*)(?<!/index)\.php\?`,
    `RewriteRule ^ /our\%20caf\%C3\%A9?a=b [R=301,NE,QSD,L]`,
  ]
}

test "two forms share a line if they go to one page" {
  plan = plan_of([("/a", "/x"), ("/a/", "/x"), ("/b", "/x"), ("/b/", "/y"), ("/b//", "/y")])
  rules = Rules.carry_out(plan, [])
  expect rules.size() == 4
  expect without_comments(for_nginx(rules))[1..] == [
    `  "~^/a(?:/(?:index\.html)?)?\?" "/x";`,
    `  "~^/b\?" "/x";`,
    `  "~^/b/(?:index\.html)?\?" "/y";`,
    `  "~^/b//(?:index\.html)?\?" "/y";`,
    "}",
  ]
}

test "a % in a query doesn't match the encoding of another query" {
  rules = Rules.carry_out(plan_of([("/p?a%2520b", "/x")], live: ["/p?a%20b"]), [])
  expect without_comments(for_nginx(rules))[1..]
    == [`  "~^/p\?a%(?:25|(?!(?i:[0-9a-f][0-9a-f])))20b(TAGS)$" "/x";`, "}"]
}

test "no file name can break out of its line" (name: Text) {
  from = Address.of_file("old/a{name}")
  to = Link.of_file("new/a{name}")
  line = exception_line(Single { place: from, exception: :go_to(to) })
  expect line.reply == :fixed(to.text())
  expect line.expression.bytes.all(c => c is '!'..='~' and not "\"';\{}#".has(c))
  expect to.text().bytes.all(c => c is '!'..='~' and not "\"'\{}#$\\".has(c))
}

test "an address needn't be UTF-8" {
  expect for_nginx(Rules.carry_out(plan_of([("/caf%E9", "/a")]), []))
    .contains(`"~^/caf\xe9\?" "/a"`)
}
