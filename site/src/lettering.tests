// Reads words from the canvas's pixels, by a rough alphabet of its own. It shares no code or font
// with the painting. It can't spell, but it can tell a word from the others that could stand there.
import ./player { Player }
import ./rules/geometry { Bounds, Point }
import ./rules/places

// Each strip has a line of characters, and their shapes from a capital's top down to the baseline.
const alphabet: List<Text> = [
  """
    0     1     2     3     4     5     6     7     8     9     .
    .###. ..#.. .###. .###. ...#. ##### ..##. ##### .###. .###. .
    ##.## ###.. #...# #...# ..##. #.... .#... ....# #...# #...# .
    #...# ..#.. ....# ....# ..##. #.... #.... ...#. #...# #...# .
    #...# ..#.. ....# ...#. .#.#. ####. ####. ...#. ##.## #...# .
    #...# ..#.. ...#. ..##. .#.#. #...# #...# ..#.. .###. #...# .
    #...# ..#.. ..#.. ....# #..#. ....# #...# ..#.. ##.## .#### .
    #...# ..#.. .#... ....# ##### ....# #...# ..#.. #...# ....# .
    ##.## ..#.. #.... #...# ...#. #...# #...# .#... #...# #...# #
    .###. ##### ##### .###. ...#. .###. .###. .#... .###. .###. #
    """,
  """
    A     B     C     D     E     F     G     H     I J    K     L     M
    ..#.. ####. .#### ####. ##### ##### .#### #...# # ...# #...# #.... #.....#
    ..#.. #...# #.... #...# #.... #.... #.... #...# # ...# #..#. #.... ##...##
    .#.#. #...# #.... #...# #.... #.... #.... #...# # ...# #.#.. #.... ##...##
    .#.#. ####. #.... #...# ####. ####. #..## ##### # ...# ##... #.... #.#.#.#
    ##### #...# #.... #...# #.... #.... #...# #...# # ...# #.#.. #.... #.#.#.#
    #...# #...# #.... #...# #.... #.... #...# #...# # #..# #..#. #.... #..#..#
    #...# ####. .#### ####. ##### #.... .#### #...# # .##. #...# ##### #..#..#
    """,
  """
    N     O     P     Q     R     S     T     U     V     W       X     Y     Z
    #...# .###. ####. .###. ####. .#### ##### #...# #...# #..#..# #...# #...# #####
    ##..# #...# #...# #...# #...# #.... ..#.. #...# #...# #..#..# .#.#. .#.#. ....#
    ##..# #...# #...# #...# #...# #.... ..#.. #...# #...# #..#..# .#.#. .#.#. ...#.
    #.#.# #...# ####. #...# ####. .###. ..#.. #...# .#.#. #.#.#.# ..#.. ..#.. ..#..
    #..## #...# #.... #...# #.#.. ....# ..#.. #...# .#.#. #.#.#.# .#.#. ..#.. .#...
    #..## #...# #.... #...# #..#. ....# ..#.. #...# ..#.. .#...#. .#.#. ..#.. #....
    #...# .###. #.... .#### #...# ####. ..#.. .###. ..#.. .#...#. #...# ..#.. #####
    """,
  """
    a    b    c    d    e    f   g    h    i j k    l m
    .... #... .... ...# .... .## .... #... # # #... # .......
    .... #... .... ...# .... .#. .... #... . . #... # .......
    ###. ###. .### .### .##. ### .### ###. # # #..# # ###.##.
    ...# #..# #... #..# #..# .#. #..# #..# # # #.#. # #..#..#
    .### #..# #... #..# #### .#. .##. #..# # # ##.. # #..#..#
    #..# #..# #... #..# #... .#. #... #..# # # #.#. # #..#..#
    #### ###. .### .### .### .#. #### #..# # # #..# # #..#..#
    """,
  """
    n    o    p    q    r   s    t   u    v     w       x     y     z
    .... .... .... .... ... .... ... .... ..... ....... ..... ..... ....
    .... .... .... .... ... .... .#. .... ..... ....... ..... ..... ....
    ###. .##. ###. .### #.# .### ### #..# #...# #..#..# #...# #...# ####
    #..# #..# #..# #..# ##. #... .#. #..# #...# #..#..# .#.#. #...# ...#
    #..# #..# #..# #..# #.. .##. .#. #..# .#.#. #.#.#.# ..#.. .#.#. ..#.
    #..# #..# #..# #..# #.. ...# .#. #..# .#.#. .#...#. .#.#. .#.#. .#..
    #..# .##. ###. .### #.. ###. .## .### ..#.. .#...#. #...# ..#.. ####
    """,
  // These are second forms of 5 and 6, for a serif five's low bowl and a bold six's curled top.
  """
    %     &
    ##### .###.
    #.... ##..#
    #.... #....
    ###.. ####.
    ..### ##.##
    ....# #...#
    ....# #...#
    #...# ##.##
    .###. .###.
    """,
]

const slice_height = 9

// How much ink there is, from 0 to 1, at each height of one upright slice through the words.
type Inking = List<F64>

// What's printed in a box of the canvas. That's `hoped`, unless a lookalike fits the ink better.
pub fn read(player: Player, box: Bounds, hoped: Str) -> Text {
  seen = ink_in(player, box)
  (lookalikes(hoped) + [hoped]).min_by(text => least_misfit(seen, text))
    else panic("there's always one")
}

fn least_misfit(seen: [Inking], text: Str) -> F64 {
  forms = Set.of([Text(text), text.replace("5", "%"), text.replace("6", "&")])
  var least = 1e9
  for form in forms { least = min(least, misfit(seen, shape_of(form))) }
  least
}

// The text with one figure, half a station's name, the month or the label changed for another.
fn lookalikes(text: Str) -> List<Text> {
  parts = places.name_parts()
  others: List<Text> = [
    "0 1 2 3 4 5 6 7 8 9",
    "JAN FEB MAR OCT NOV DEC",
    "January February March October November December",
    "dep. arr.",
  ]
  families = parts
    + parts.map(family => family.map(part => part.upper_ascii()))
    + others.map(family => family.split(' ').list().map(part => Text(part)))

  var found = List<Text>()
  for family in families {
    for at in 0..text.size {
      part = family.first_where(it => text[at..].starts_with(it)) else continue
      for other in family {
        if other != part { found.push("{text[..at]}{other}{text[at + part.size..]}") }
      }
    }
  }

  found
}

fn ink_in(player: Player, box: Bounds) -> List<Inking> {
  count = (16.0 * box.width() / box.height()).to_int_clamped()
  greens = List.filled_by(count, across => {
    List.filled_by(slice_height, down => {
      x = box.left + box.width() * (F64(across) + 0.5) / F64(count)
      y = box.top + box.height() * (0.2 + 0.57 * F64(down) / F64(slice_height - 1))
      F64(player.color_at(Point(x, y)).g)
    })
  })

  // Most of a box is bare paper, whatever its color.
  ranked = greens.flat_map(slice => slice).sorted()
  (ink, paper) = (ranked[0], ranked[ranked.size * 3 / 5])
  greens.map(slice => {
    shares = slice.map(green => max(0.0, (paper - green) / (paper - ink)))

    // A hairline is paler than a stem, and is brought up to the same strength.
    strongest = shares.max() else panic("a slice has a height")
    shares.map(share => share / max(strongest, 0.5))
  })
}

fn shape_of(text: Str) -> List<Inking> {
  gap = List.filled(slice_height, 0.0)
  var slices: List<Inking> = [gap]
  for character in text.bytes {
    if character != ' ' { slices.append(glyph(character)) }
    slices.push(gap)
  }

  slices
}

fn glyph(character: u8) -> List<Inking> {
  for strip in alphabet {
    lines = strip.lines()
    left = lines[0].find(character) else continue
    rows = lines[1..].map(line => line[left..].cut(' ').0)
    return List.filled_by(rows[0].size, across => {
      List.filled_by(slice_height, down => {
        row = rows[(down * (rows.size - 1) + slice_height / 2) / (slice_height - 1)]
        if row[across] == '#' { 1.0 } else { 0.0 }
      })
    })
  }

  panic("the alphabet has no {Char(character)}")
}

// How badly a shape fits the ink, when it's stretched across in the way that fits best. Stretching
// is free, since typefaces differ in width, but squeezing two of its slices into one is not.
fn misfit(seen: [Inking], shape: [Inking]) -> F64 {
  hopeless = 1e9
  var before = [0.0].list() + List.filled(seen.size, hopeless)
  for wanted in shape {
    is_gap = wanted.all(ink => ink == 0.0)
    var costs: List<F64> = [hopeless]
    for at, slice in seen {
      var difference = 0.0
      for down, ink in slice { difference += (ink - wanted[down]) * (ink - wanted[down]) }
      squeezed = before[at + 1] + 1.0 + (if is_gap { 0.0 } else { difference })
      costs.push(min(squeezed, min(before[at], costs[at]) + difference))
    }

    before = costs
  }

  before[seen.size]
}
