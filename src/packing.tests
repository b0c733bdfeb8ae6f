import ./samples { family }

fn ids(volumes: [Bundle]) -> List<Text> {
  volumes.map(volume => volume.entries.map(entry => entry.id).join(" "))
}

test "a family that doesn't fit moves to the next volume whole" {
  families = [family("a"), family("b", 2), family("c")]
  expect ids(pack(families, 3999)) == ["a", "b b.1 b.2", "c"]
  expect ids(pack(families, 4000)) == ["a b b.1 b.2", "c"]
  expect ids(pack(families, 5000)) == ["a b b.1 b.2 c"]
}

test "a family that's over the limit is refused, and not split" {
  expect pack([family("a"), family("b", 2)], 2999) fails TooLarge { id: "b", bytes: 3000 }
}

test "no documents make no volumes" { expect pack([], 10).is_empty() }
