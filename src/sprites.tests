test "a gargoyle stands on the point that it's drawn at, under its label" {
  var picture = Picture.new(5, 4)
  draw_gargoyle(edit picture, :pip, :perched, 2, 2, '1')
  expect picture.frame().text().lines().first_items(3).map(line => Text(line.trim_end()))
    == ["  1", " ▀▄▀", "▀█▀█▀"]
}

// A ragged line would be drawn off center.
test "every sprite is a symmetrical rectangle with a middle column" {
  lines = pixels(each(Gargoyle.all).weight, each(Pose.all)).lines()
  for line in lines {
    expect line.size == lines[0].size and line.size % 2 == 1 and line.bytes == line.bytes.reversed()
  }
}
