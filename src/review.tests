const header = "id,file,parent,decision,reason\n"

fn ids(rows: Str) -> List<Text> {
  families(header + rows).map(family => family.map(row => row.id).join(" "))
}

fn refusal(text: Str) -> Text {
  _ = families(text) catch e { return e.operator_message() }
  "accepted"
}

test "attachments follow their email, wherever they're listed" {
  rows = """
    x,f,a,produce,
    a,f,,produce,
    b,f,,withhold,privileged
    y,f,a,produce,
    inner, f, x, produce,
    """
  expect ids(rows) == ["a x inner y", "b"]
}

test "decisions that are unclear are refused" {
  expect refusal(header + "a,f,,produce,\na,g,,produce,") == "document a is listed twice"
  expect refusal(header + "a,f,,withhold,") == "document a is withheld, so it needs a reason"
  expect refusal(header + "a,f,,produce,privileged").contains("but has a reason")
  expect refusal(header + "a,f,b,produce,") == "document a is attached to b, which isn't listed"
  expect refusal(header + "a,f,a,produce,") == "the parents of a go round in a circle"
  expect refusal(header + "a,f,b,produce,\nb,f,a,produce,").contains("circle")
  expect refusal(header + "a,f,,,").contains("decision")
  expect refusal(header + "a,f,,withold,privileged").contains("decision")
  expect refusal(header + ",f,,produce,").contains("can't be blank")
}

test "a misspelled parent column is refused, since families would be split" {
  expect refusal("id,file,parnet,decision,reason\na,f,,produce,").contains("parent")
}

test "every row is in the same family as its parent, once" (picks: List<u8?>) {
  var lines = List<Text>()
  for at, pick in picks {
    parent = if pick is some(earlier) and at > 0 { "d{Int(earlier) % at}" } else { "" }
    lines.push("d{at},f,{parent},produce,\n")
  }

  grouped = families(header + lines.reversed().join(""))
  for at in 0..picks.size {
    expect grouped.sum(family => family.count(row => row.id == "d{at}")) == 1
  }

  for family in grouped {
    expect family[0].parent is none
    for at in 1..family.size { expect family[..at].any(row => family[at].parent == row.id) }
  }
}

test "a legend column in other capitals is refused by name, even beside the right one" {
  name = each("Legend", "LEGEND", " legenD ", "legend\u{a0}")
  others = each("", "legend,")
  message = refusal("id,file,parent,decision,reason,{others}{name}\n")
  expect message.contains("has to be headed legend")
    and message.contains(name.trim().first_bytes(6))
}

test "spaces around a legend and its heading are ignored" {
  rows = families("id,file,parent,decision,reason, legend\t\na,f,,produce,, attorneys-only ")
  expect rows[0][0].parse_legend() == :attorneys_only
}

test "a second legend column is refused, since one of them would be ignored" {
  second = each("legend", " legend")
  expect refusal("id,file,parent,decision,reason,legend,{second}\na,f,,produce,,,confidential")
    .starts_with("review.csv: ")
}
