import crc
import ./watch { Watch }

table expected_ledges(number: Int) -> Int {
  1..=5   => 4
  6..=10  => 5
  11..=15 => 6
  16..=20 => 7
  else    => 8
}

fn expect_a_fair_tower(number: Int, tower: Tower) {
  ledges = tower.ledges
  expect ledges.size == expected_ledges(number)
  expect Set.of(ledges.map(ledge => ledge.storey)).size >= 3
  expect ledges[0].bay == 0 and ledges[0].storey == 1

  // never_stuck.tests shows that everyone can use such stairs, with Husk to lift the heavy ones.
  expect ledges.any(ledge => ledge.owner == :husk) or ledges.all(ledge => ledge.owner.weight < 7)
  for i in 1..ledges.size {
    expect ledges[i].storey - ledges[i - 1].storey is 0 | 1
    expect (ledges[i].bay - ledges[i - 1].bay).abs() is 1 | 2 | 6 | 7
  }

  var storeys_to_lift = 0
  for home in ledges.filter(ledge => ledge.owner.weight >= 7) {
    if tower.sitters_at_dusk.find(home.owner) is some(seat) {
      storeys_to_lift = max(storeys_to_lift, home.storey - ledges[seat].storey)
    }
  }

  expect (storeys_to_lift >= 1) == (number >= 6)
}

fn expect_a_flight_that_fits_the_par(night: Night) {
  var watch = Watch.new(night.tower)
  while not watch.play.game.is_won { watch.tick() }
  expect watch.play.game.misses == 0 and night.par <= 2m and night.par.ms() % 5000 == 0
  expect night.par - 5s < watch.play.game.time * 3 / 2 <= night.par
}

fn describe(night: Night) -> Text {
  ledges = night.tower.ledges.map(ledge => "{ledge.bay}{ledge.storey}{ledge.owner.weight}")
  sitters = night.tower.sitters_at_dusk.map(sitter => "{sitter.weight}")
  "{ledges.join(" ")} {sitters.join("")} {night.par.ms()}"
}

test "every wild night has a fair tower of its own and a flight within par, and never changes" {
  set_time_limit(240s)
  var towers = Set.of(nights.nights.map(night => "{night.tower.ledges}")), checksum: u32 = 0
  for number in 1..=999 {
    night = wild_night(number)
    expect_a_fair_tower(number, night.tower)
    expect_a_flight_that_fits_the_par(night)
    expect towers.add("{night.tower.ledges}")
    checksum = crc.crc32(checksum, describe(night))
  }

  // Players' records are for these very nights. If this fails, mend the code and not the number.
  expect checksum == 3_413_272_576
}
