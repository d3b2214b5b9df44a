fn read(text: Str) -> Link { Link.parse_path(text) else panic("that isn't an address") }

test "%2F in a saved name is an encoded slash" {
  saved = Link.of_file("tag/AC%2FDC/index.html")
  expect saved.text() == "/tag/AC%2FDC/" and saved.address == read("/tag/AC/DC/").address
  expect saved == read("/t%61g/AC%2fDC/index.html") and saved != read("/tag/AC/DC/")
  expect Link.of_file("50%25/a%2Findex.html?b%2Fc").text() == "/50%2525/a%2Findex.html?b/c"
}

test "a saved name only shows which of its path's slashes were encoded" {
  expect read("/a%2Fb%26%2B%3D%2526?c%2Fd%26e").as_saved() == Link.of_file("a%2Fb&+=%26?c%2Fd&e")
}

test "a file's link reads back as it was written" (parts: List<Text>) {
  file = Link.of_file("a{parts.join(each("%2F", "/", "%"))}")
  expect read(file.text()) == file and file.as_saved() == file
}
