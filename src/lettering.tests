const glyphs: List<Text> = ["0", "1", "2", "3", "4", "5", "6", "7", "8", "9", "&"]

expect Counts.read("1,&, 12,2&") == Counts { each_beat: ["1", "&", "12", "2&"] }
expect Counts.read(each("", "a", "1,", "1 2", "-1")) is none
expect Counts.in_bars(3, each(3, 4, Int.max_value())) == Counts.read("1,2,3")
expect Counts.in_bars(5, 2) == Counts.read("1,2,1,2,1")

test "a 7 looks like one" {
  label = draw("7", 16)
  lines = label.ink.chunks(label.width).map(line => {
    line.map(ink => if ink >= 128 { "#" } else { "." }).join("")
  })

  expect lines.join("\n") == """
    ...........
    .#########.
    ........##.
    ........#..
    .......##..
    .......##..
    ......##...
    ......##...
    ......#....
    .....##....
    .....##....
    ....##.....
    ....##.....
    ....#......
    ...##......
    ...........
    """
}

test "no two glyphs are alike" {
  expect Set.of(glyphs.map(glyph => draw(glyph, 16).ink)).size == glyphs.size
}

test "no glyph is cut off by the edge of its label" {
  label = draw(glyphs[each(0..11)], 40)
  expect label.ink.has(255)
  for at, ink in label.ink {
    (x, y) = (at % label.width, at / label.width)
    if x == 0 or y == 0 or x == label.width - 1 or y == label.height - 1 { expect ink == 0 }
  }
}

test "a count of two digits is its glyphs side by side" {
  (both, second) = (draw("12", 31), draw("2", 31))
  expect both.width == 2 * second.width
  for at, ink in second.ink {
    beside = both.ink[at / second.width * both.width + second.width + at % second.width]
    expect (Int(beside) - ink).abs() <= 1  // The two are rounded at different positions.
  }
}
