import ./plain

test "whatever a frame's colors, its folds stand out and nothing else does" (colors: [u32; 4]) {
  var strip = Strip(4), highlight = Highlight(4, 4), marks = copy no_marks
  strip.start_painting(0)
  strip.write(0, 0, plain.run_of(x => colors.get(x) else 0))
  marks[0] = 0b100
  highlight.add_tile(0, marks, 1, strip)
  highlight.make_row(strip, 0)
  for x in 0..4 {
    [red, green, blue, alpha] = highlight.row.load_le32(4 * x).le_bytes()
    expect alpha == 255
    expect if x == 2 { red > 200 and green <= 80 and blue > 200 } else { green >= 128 }
  }
}
