fn filled(text: Str) -> Text {
  values = Map<Name, Text>.of_pairs([("to", "Ann"), ("odd", `{to}`), ("long", "x".repeat(2048))])
  parse(text).fill(Filling { values, serial: "007", position: 12 })
}

expect filled(`For {to}: {#pallet}, box {#}`) == "For Ann: 007, box 12"
expect filled(`{{to}} {{{to}}}`) == `{to} {Ann}`
expect filled(`{odd}`) == `{to}`
expect filled("") == ""
expect filled(`{from}`) fails Rejection { reason: :values, .. }
expect filled(`{long}{long}`).size == 4096
expect filled(`{long}{long}.`) fails Rejection { reason: :fit, .. }

expect filled(`No. 77-12345{%}`) == "No. 77-123457"
expect filled(`9 1{#pallet}{#}{%}.`) == "9 1007121."
expect filled(`1{%}{%} {{%}}`) == `178 {%}`
expect filled(each(`{%}`, `1{to}{%}`, `1 {%}`, `1é{%}`)) fails Rejection { reason: :fit, .. }

expect parse(each(`{%%}`, `{#%}`, `{to`, `to}`, `{}`, `{a b}`, `{##}`, `{é}`)) fails Rejection {
  reason: :syntax,
  ..,
}

test "any text can be written with its braces doubled" (text: Text) {
  content = parse(text.replace(`{`, `{{`).replace(`}`, `}}`))
  var literals = ""
  for piece in content.pieces {
    :literal(literal) = piece else panic("it has a placeholder")
    literals.add(literal)
  }

  expect literals == text
}
