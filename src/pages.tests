test "an empty document has one page" { expect split(each("", "\n")) == [""] }

test "blank pages are kept" {
  expect split(each(" ", " \n")) == [" \n"]
  expect split("\u{c}") == ["\n"]
  expect split("a\u{c}\u{c}b") == ["a\n", "\n", "b\n"]
}

test "a page holds 56 lines" {
  expect split("a\n".repeat(56)) == ["a\n".repeat(56)]
  expect split("a\r\n".repeat(57)) == ["a\n".repeat(56), "a\n"]
}

test "a form feed ends a page, and a last one starts no other" {
  expect split("a\u{c}b\n\u{c}\n") == ["a\n", "b\n"]
}

test "a U+FEFF at the top of a page is kept" {
  expect split("\u{feff}") == ["\u{feff}\n"]
  expect split("a\u{c}\u{feff}b") == ["a\n", "\u{feff}b\n"]
}

test "a long line breaks after a space, or else after 80 characters" {
  expect split("{"a".repeat(70)} {"b".repeat(10)}") == ["{"a".repeat(70)} \n{"b".repeat(10)}\n"]
  expect split("é".repeat(80)) == ["{"é".repeat(80)}\n"]
  expect split("é".repeat(81)) == ["{"é".repeat(80)}\né\n"]
}

fn without_breaks(text: Str) -> List<Char> {
  text.char_list().filter(char => char is not '\n' | '\r' | '\u{c}')
}

test "pages keep every character, and stay inside their margins" (piece: Text, copies: u8) {
  text = piece.repeat(copies)
  pages = split(text)
  expect without_breaks(pages.join("")) == without_breaks(text)
  for page in pages {
    expect page.lines().size <= 56 and page.lines().all(line => line.char_count() <= 80)
  }
}

test "a text with plain breaks has the same other bytes as its pages" {
  gaps = ["", "\r", "\n", "\u{c}", "a".repeat(79)]
  text = List.filled_by(4, _ => gaps[each(0..gaps.size)]).join("")
  expect with_plain_breaks(text).replace("\n", "") == split(text).join("").replace("\n", "")
}
