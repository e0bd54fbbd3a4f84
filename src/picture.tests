import ./palette { bright, gold }

test "pixels pair up into cells, from the bottom left" {
  var picture = Picture.new(3, 2)
  for (x, y) in [(0, 0), (1, 1), (2, 2), (2, 3)] { picture.plot(x, y, gold) }
  expect picture.frame().text().lines().map(line => Text(line.trim_end())) == ["  █", "▄▀"]
}

test "two colors share a cell" {
  var picture = Picture.new(1, 1)
  picture.plot(0, 0, gold)
  picture.plot(0, 1, bright)
  expect picture.frame().runs()[0] == [tui.Run { text: "▀", style: paint(bright, gold) }]
}

test "what's drawn last is in front" {
  var picture = Picture.new(2, 1)
  picture.plot(0, 0, gold)
  picture.mark(0, 0, '7', gold)
  picture.mark(1, 0, '7', gold)
  picture.plot(1, 0, gold)
  expect picture.frame().text().trim() == "7▄"
}

test "what's outside the picture is left out" {
  var picture = Picture.new(2, 2)
  (x, y) = each((-1, 0), (2, 0), (0, -1), (0, 4))
  picture.plot(x, y, gold)
  expect picture == Picture.new(2, 2)
}
