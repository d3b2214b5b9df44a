import ./helpers { link_to }

test "%2F in a saved name is an encoded slash" {
  saved = Link.of_file("tag/AC%2FDC/index.html")
  expect saved.text() == "/tag/AC%2FDC/" and saved.address == link_to("/tag/AC/DC/").address
  expect saved == link_to("/t%61g/AC%2fDC/index.html") and saved != link_to("/tag/AC/DC/")
  expect Link.of_file("50%25/a%2Findex.html?b%2Fc").text() == "/50%2525/a%2Findex.html?b/c"
}

test "a saved name only shows which of its path's slashes were encoded" {
  expect link_to("/a%2Fb%26%2B%3D%3B%2526?c%2Fd%26e").as_saved()
    == Link.of_file("a%2Fb&+=;%26?c%2Fd&e")
}

test "a file's link reads back as it was written" (parts: List<Text>) {
  file = Link.of_file("a{parts.join(each("%2F", "/", "%"))}")
  expect link_to(file.text()) == file and file.as_saved() == file
}

test "an encoded slash doesn't end a folder's name" {
  expect Link.of_file("é/a%2Fb/c%2Fd").folders().map(place => place.text())
    == ["/%C3%A9", "/%C3%A9/a/b"]
}
