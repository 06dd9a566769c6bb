fn wrapped(text: Str, columns: Size) -> Text { wrap(text, columns).join("|").utf8_lossy() }

expect wrapped("keep this side up", 9) == "keep this|side up"
expect wrapped("keep this side up", 8) == "keep|this|side up"
expect wrapped("  a  b   c ", 4) == "a  b|c"
expect wrapped("a \n\n b\n", 9) == "a||b|"
expect wrapped("full \nnext", 4) == "full|next"
expect wrapped("", 0) == ""
expect wrapped("a pallet", 5) fails WordTooLong { size: 6 }

type Small = Int where 1 <= it <= 8

test "words are kept whole, and only go down a line when they have to" (
  sizes: List<Small>,
  columns: Small,
) {
  words = sizes.map(size => "x".repeat(size))
  if sizes.any(size => size > columns) {
    expect wrap(words.join(" "), columns) fails WordTooLong { .. }
    return
  }

  lines = wrap(words.join(" "), columns)
  expect lines.join(" ") == words.join(" ")
  for i in 1..lines.size {
    expect lines[i - 1].size + 1 + lines[i].find_or_end(' ') > columns
  }
}
