// Returns the end, the start and the needle of each match.
fn all_matches(needles: [Text], text: Str) -> List<(Int, Int, Int)> {
  automaton = Automaton(needles.map(needle => needle.bytes))
  automaton.all_matches(text).flat_map(found => {
    automaton.needles_of(found).map(needle => (found.end, found.start, Int(needle)))
  })
}

expect all_matches(["aa", "a", "", "aa"], "aab") == [(1, 0, 1), (2, 0, 0), (2, 0, 3), (2, 1, 1)]
expect all_matches([], "a") == []

type Letter = a | b
type Needle = List<Letter> where 1 <= it.size <= 6

fn spell(letters: [Letter]) -> Text { letters.map(letter => letter.name).join("") }

test "it finds just what a plain search does" (drawn: List<Needle>, letters: List<Letter>) {
  needles = drawn.map(needle => spell(needle))
  text = spell(letters)
  var expected = List<(Int, Int, Int)>()
  for at, needle in needles {
    for start in 0..text.size {
      if text.bytes[start..].starts_with(needle) { expected.push((start + needle.size, start, at)) }
    }
  }

  expect all_matches(needles, text) == expected.sorted()
}

test "needles overlap past the nodes whose steps are tabled" {
  run = "a".repeat(5000)
  expect all_matches(["{run}b", run, "abc"], "a{run}bc")
    == [(5000, 0, 1), (5001, 1, 1), (5002, 1, 0), (5003, 5000, 2)]
}
