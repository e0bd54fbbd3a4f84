// What the gargoyles look like. They come in three sizes, so that weight shows at a glance.
import ./gargoyle { Gargoyle, Weight }
import ./palette { color_of, rgb }
import ./picture { Picture }

pub type Pose = perched | wings_up | wings_down

// A # is stone, a w is wing, and an o is an eye or a mouth.
table pixels(weight: Weight, pose: Pose) -> Str {
  1..=3 | :perched    => """
    .#.#.
    .o#o.
    w###w
    .#.#.
    """
  1..=3 | :wings_up   => """
    w..#.#..w
    ww.o#o.ww
    .ww###ww.
    ...#.#...
    """
  1..=3 | :wings_down => """
    ...#.#...
    ...o#o...
    .ww###ww.
    ww.#.#.ww
    """
  4..=6 | :perched    => """
    .#...#.
    .#####.
    .#o#o#.
    w#####w
    ww###ww
    w.#.#.w
    """
  4..=6 | :wings_up   => """
    w..#...#..w
    ww.#####.ww
    www#o#o#www
    .ww#####ww.
    ....###....
    ....#.#....
    """
  4..=6 | :wings_down => """
    ...#...#...
    ...#####...
    ...#o#o#...
    .ww#####ww.
    wwww###wwww
    ww..#.#..ww
    """
  _     | :perched    => """
    .#.....#.
    .##...##.
    .#######.
    w#o###o#w
    w#######w
    w##ooo##w
    w#######w
    .##...##.
    """
  _     | :wings_up   => """
    w..#.....#..w
    ww.##...##.ww
    www#######www
    www#o###o#www
    .ww#######ww.
    ...##ooo##...
    ...#######...
    ....##.##....
    """
  _     | :wings_down => """
    ...#.....#...
    ...##...##...
    ...#######...
    ...#o###o#...
    .ww#######ww.
    www##ooo##www
    www#######www
    w...##.##...w
    """
}

const hollow = rgb(0x1a1024)

// Draws a gargoyle with its feet at (x, y), and `label` over its head.
pub fn draw_gargoyle(
  edit picture: Picture,
  gargoyle: Gargoyle,
  pose: Pose,
  x: Int,
  y: Int,
  label: Char,
) {
  color = color_of(gargoyle)
  lines = pixels(gargoyle.weight, pose).lines()
  picture.mark(x, (y + lines.size + 1).floor_div(2), label, color, bold: true)
  for down, line in lines {
    for across, pixel in line.bytes {
      shade = match pixel {
        '#' => color
        'w' => color.mix(hollow, 0.35)
        'o' => hollow
        else => continue
      }

      picture.plot(x - line.size / 2 + across, y + lines.size - 1 - down, shade)
    }
  }
}
