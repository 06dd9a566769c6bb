import ./geometry { Extent }

fn check_field(field: Str, value: Str = "") {
  template = templates.parse(Extent { width: 9, height: 9 }, [copy field.bytes])
  check_up_to(template, Filling { values: Map.of_pairs([("v", copy value)]), serial: "07" })
}

test "the digit before the spaces may come from anywhere, and the field may be of any kind" {
  text = each(`1 2{%}`, `{#}  {#s}{%}`, `1{%} 2{%}`, `1{v}2{%}`, `A1 {v} 22{%}B`)
  field = each("TEXT 0 0 9 9 '{text}'", "BARS 0 0 9 9 '{text}'", "BARS 0 0 9 9 '{text}' code=128")
  expect check_field(field, " ") fails Rejection { reason: :fit, .. }
}

test "spaces elsewhere don't matter" {
  check_field(
    "TEXT 0 0 9 9 '{each(` 2{%}`, `1 A2{%}`, `1A 2{%}`, `1 - 2{%}`, `1{v}2{%} 3`, `1 2`)}'"
  )
}
