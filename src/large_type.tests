test "text is drawn three lines tall, in capitals" {
  expect draw("a-1") == [
    "▄▀▀▄    ▄█",
    "█▀▀█ ▀▀  █",
    "▀  ▀    ▀▀▀",
  ]
}

test "every glyph is a rectangle, and no two are alike" {
  var seen = Set<Text>()
  for char in "0123456789abcdefghijklmnopqrstuvwxyz -_.:/#→↔".chars {
    dots = glyph(char) else panic("{char} has a glyph")
    rows = dots.words().list()
    expect rows.size == 5 and rows.all(row => row.size == rows[0].size) and not seen.has(dots)
    seen.add(dots)
  }
}

test "a character with no glyph is still shown" { expect draw("é") == ["", "é", ""] }

test "a long line is broken between words" {
  expect draw("#1234  NORTH-01-A ↔ SOUTH-02-B") == draw("#1234  NORTH-01-A ↔") + draw("SOUTH-02-B")
}
