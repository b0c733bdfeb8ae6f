test "needles are saved as existing matters have them" {
  (text, saved) = each(
    ("Ann Lee", " ann lee "),
    ("123-45-6789", " 123 45 6789 "),
    ("Settle at two million.", "settleattwomillion"),
    ("Zorvex™Plus", " zorvextmplus | zorvex plus | zorvexplus "),
  )
  expect to_saved(of(text, :whole_text)).join("|") == saved
}

test "a needle is the same once it's saved and read back" (text: Text) {
  sought = of("{text} {each("", "123-456", "123-4567")}", :whole_text)
  expect to_saved(sought).map(saved => from_saved(saved)) == sought
}
