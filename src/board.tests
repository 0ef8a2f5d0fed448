import ./samples

expect verdict_mark(:open(0)) == :sign("•", :plain) and verdict_mark(:open(99)) == :sign("9", :warm)

test "marks sit under their column's letter, between the ground's signs" {
  var terrain = samples.level
  terrain.heights[0] = 0
  marks: List<Mark> = [:sign("!", :warm), :sign("12", :warm), :badge("[D]", :dog)]
  var session = ui.Session.new((width, height))
  frame = session.render((edit provider) => with ui.View = edit provider {
    show(terrain, square => Tile {
      mark: marks.get(square) else :blank,
      snow: :deep,
      is_lit: false,
    })
  })

  text = frame.text()
  expect text.lines()[0].starts_with("    A  B  C  D ")
  expect text.lines()[1].starts_with(" 1 ∪!≈12≈[D]  ≈")
}
