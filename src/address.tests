import ./helpers { at }

test "a file's name gives its address" {
  expect Address.of_file("index.html").is_home()
  expect Address.of_file("about/index.html").text() == "/about/"
  expect Address.of_file("about/myindex.html").text() == "/about/myindex.html"
  expect Address.of_file("café $5%.html").text() == "/caf%C3%A9%20%245%25.html"
  expect Address.of_file("index.html?go=a%2Fb c").text() == "/?go=a/b%20c"
}

test "every spelling of an address is the same address" {
  spelling = each("/café/", "/caf%c3%a9/index.html", " https://tea.example/caf%C3%A9/?#top ")
  expect at(spelling) == Address.of_file("café/index.html")
  expect at(each("http://tea.example", "//tea.example/", "/index.html")).text() == "/"
  expect at("https://tea.example?p=1").text() == "/?p=1"
}

test "only the top folder's index may be the home page" {
  expect at(each("/", "/?p=1", "/index.htm", "/Default.asp")).may_be_home()
  expect not at(each("/en/", "/en/index.php", "/index.php?id=7", "/myindex.php")).may_be_home()
}

test "other text isn't an address" {
  expect Address.parse(each("", "about", "../a", "/100%", "mailto:a@tea.example")) is none
}

test "an address reads back as it was written" (name: Text, depth: Bool) {
  file = Address.of_file(if depth { "a/b{name}" } else { "b{name}" })
  expect at(file.text()) == file
}

test "an address has a short form if its last slash is all that sets it apart" {
  (long, short) = each(("/a/", "/a"), ("/a//v1.2/index.html", "/a//v1.2"), ("/a/?b=/", "/a?b=/"))
  expect at(long).short_form() == at(short) and at(short).long_form() == at(long)
  expect at(long).long_form() is none and at(short).short_form() is none
}

test "a folder's page isn't the short form of another address" {
  place = each("/", "/?p=1", "/a//", "/a/index.html/", "/index.html/")
  expect at(place).short_form() is none
}
