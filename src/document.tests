fn texts(page: [u8]) -> List<Text> { PageReader.parse(page).blocks.map(block => block.text) }

test "a page has a title, headings and other blocks" {
  page =
    "<title> Tea &amp;\n cake </title><h1>Our <em>menu</em></h1><p>Sc<b>one</b>s<br>daily<li>Jam"
  expect PageReader.parse(page) == Document {
    title: "Tea & cake",
    blocks: [
      Block { text: "Our menu", is_heading: true },
      Block { text: "Scones daily" },
      Block { text: "Jam" },
    ],
  }
}

test "code and menus aren't text" {
  page = `<script>a("<p>")</script><style>p</style><nav><svg><title>x</nav><p>Tea<!-- no --></p>`
  expect PageReader.parse(page) == Document { blocks: [Block { text: "Tea" }] }
}

test "broken markup is read as a browser would read it" {
  expect texts("<p>Tea<![bogus]><![if !IE]> time<![endif]></div>Cake") == ["Tea time", "Cake"]
  expect PageReader.parse("<h1>Tea<p>Cake").blocks.map(block => block.is_heading) == [true, false]
}

test "a menu that's never closed doesn't hide the page" {
  expect texts("<header><nav><a>Home</a></header><p>Tea") == ["Tea"]
}

test "the encoding comes from the bytes, and then from what the page declares" {
  expect texts("\u{feff}<meta charset=latin1>café") == ["café"]
  expect texts(concat(["caf", [0xe9, 0x80]])) == ["café€"]
  expect texts(concat(["<meta charset='windows-1251'>", [0xf7, 0xe0, 0xe9]])) == ["чай"]
  expect texts(concat(["<meta charset=base64>caf", [0xe9]])) == ["café"]
  expect texts([0xff, 0xfe, 'h', 0, 'i', 0]) == ["hi"]
}

test "a page can name its address, or send visitors on" {
  expect PageReader.parse(`<link rel="Canonical" href=" /tea ">`).canonical == "/tea"
  expect PageReader.parse(`<meta http-equiv="Refresh" content="0; url=/tea">`).forwards
  expect not PageReader.parse(`<meta http-equiv="refresh" content="300">`).forwards
  expect not PageReader.parse(`<noscript><meta http-equiv=refresh content="0;url=/a">`).forwards
}

test "a refresh needs no semicolon" {
  expect PageReader.parse(`<meta http-equiv=refresh content="0 url=/tea">`).forwards
}

test "a quick refresh forwards just when it has an address, however it's spelled" {
  target = each("url=/tea", "URL = '/tea'", "/tea", "")
  content = "{each("0", " 15", "0.5")}{each(";", ",", " ", " ; ", "  ")}{target}"
  expect PageReader.parse("<meta http-equiv=refresh content=\"{content}\">").forwards
    == (target != "")
}

fn refresh(delay: Str) -> Text { "<meta http-equiv=refresh content='{delay}; url=/tea'>" }

fn forwards_after(delay: Str) -> Bool { PageReader.parse(refresh(delay)).forwards }

test "a refresh forwards just when its delay is under a minute" {
  seconds = each(0, 5, 6, 59, 60, 61, 100, 1200)
  delay = "{each("", " 00")}{seconds}{each("", ".", ".999999999999999999", ".5.5")}"
  expect forwards_after(delay) == (seconds < 60)
}

test "a delay may have no whole seconds, or any number of digits" {
  expect forwards_after(each(".75", "0".repeat(5000)))
  expect not forwards_after("9".repeat(5000))
}

test "a timeout doesn't hide a page's other refresh" {
  tags = each(["0", "1200"], ["1200", "0"]).map(delay => refresh(delay))
  expect PageReader.parse(tags.join("")).forwards
}

table Piece | text: Str {
  open      | "<"
  close     | ">"
  section   | "<!["
  comment   | "<!--"
  heading   | "<h1>"
  menu      | "<nav>"
  menu_end  | "</nav>"
  bare_link | "<link rel href>"
  bare_meta | "<meta http-equiv content>"
  surrogate | "&#xd800;"
  word      | "tea"
}

test "no markup stops the reader" (pieces: List<Piece>, tail: List<u8>) {
  _ = PageReader.parse(concat([pieces.map(piece => piece.text).join(""), tail]))
}

type Wrapper = div | header | aside | section | footer
type Wrappers = List<Wrapper> where it.size <= 4

fn wrapped(wrappers: [Wrapper], inner: Str) -> Text {
  opening = wrappers.map(wrapper => "<{wrapper.name}>").join("")
  "{opening}{inner}{wrappers.reversed().map(wrapper => "</{wrapper.name}>").join("")}"
}

test "a menu ends at its own end tag or its parent's, and no sooner" (
  around: Wrappers,
  parent: Wrapper,
  inside: Wrappers,
  is_closed: Bool,
) {
  ending = if is_closed { "</nav>" } else { "" }
  markup = wrapped([parent], "Tea<nav>{wrapped(inside, "Home")}Contact{ending}")
  expect texts(wrapped(around, "{markup}Cake")) == ["Tea", "Cake"]
}
