test launch_speed {
  800, 9, 1  => 1296
  800, 5, 4  => 800
  1400, 5, 9 => 900
  1400, 2, 9 => 458
  800, 1, 9  => 400
  0, 9, 1    => 400
  2000, 9, 1 => 1450
}

test "each gargoyle has a weight of its own" {
  expect Gargoyle.all.map(gargoyle => Int(gargoyle.weight)) == [1, 2, 3, 4, 5, 6, 7, 8, 9]
}
