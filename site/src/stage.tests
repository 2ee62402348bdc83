// The proofs about print stop at a paper's marks. These check that the canvas shows them.
import test_tabs
import ./player { Player }
import ./rules/detective { mended }
import ./rules/evidence { Torn, is_evidence }
import ./rules/geometry { Bounds }
import ./rules/layout
import ./rules/mystery { Mystery }
import ./rules/paper { Side, Stock }

with test_tabs

// One of its tickets is to Netherminster, which has to be squeezed to fit.
fn sample() -> Mystery { Mystery(115, :constable) }

// Every paper is mended and straight, with this side up.
fn laid_out(mystery: Mystery, side: Side) -> Player {
  var desk = mended(mystery)
  if side == :back {
    for group in desk.groups() { desk.flip(group) }
  }

  layout.tidy(edit desk, 1.3)
  Player.at(desk, number: mystery.number)
}

// The pixel of a spot that's measured from the paper's top left corner, as it lies.
fn pixel_on(player: Player, mystery: Mystery, paper: Int, spot: Point) -> Point {
  scrap = mystery.basket.scraps.find_where(it => it.paper == paper) else panic("a paper has scraps")
  corners = mystery.papers[paper].paper.bounds().corners().map(it => player.pixel(scrap, it))
  Bounds.around(corners).corners()[0] + spot * player.view.scale
}

// Looks for ink along the middle of a box.
fn sees_ink(player: Player, mystery: Mystery, paper: Int, box: Bounds) -> Bool {
  start = pixel_on(player, mystery, paper, Point(box.left, box.middle().y))
  for step in 0..(box.width() * player.view.scale).to_int_clamped() {
    color = player.color_at(start + Point(F64(step), 0.0))
    if color.a == 255 and color.g < 140 { return true }
  }

  false
}

test "all the evidence is drawn in its box, and none of it spills toward a lost edge" {
  set_time_limit(120s)
  (mystery, side) = (sample(), each(Side.front, Side.back))
  player = laid_out(mystery, side)
  for paper, torn in mystery.papers {
    gutter = if paper == 0 { 4.0 } else { 11.0 }
    for mark in torn.paper.marks {
      if mark.side != side or not is_evidence(mark.meaning, mystery.alibi) { continue }
      beyond = Bounds(mark.box.right + 2.0, mark.box.top, gutter, mark.box.height())
      expect sees_ink(player, mystery, paper, mark.box)
      expect not sees_ink(player, mystery, paper, beyond)
    }
  }
}

// Tells the four cards apart by which of red, green and blue are the strongest.
fn stock_at(player: Player, pixel: Point) -> Stock {
  color = player.color_at(pixel)
  if color.b > color.g { return :blue_card }
  if color.g > color.r { return :green_card }
  if color.g - color.b > color.r - color.g { :buff_card } else { :pink_card }
}

// A spot between a ticket's two names, and out of reach of the yellow tape on its tear.
fn bare_spot(torn: Torn) -> Point {
  edges = torn.found.flat_map(outline => outline)
  spots = List.filled_by(5, i => Point(80.0 + 40.0 * F64(i), 78.0))
  spots.first_where(spot => edges.all(point => point.distance_to(spot) > 35.0))
    else panic("it's torn all along")
}

test "each ticket is drawn from its own paper" {
  set_time_limit(120s)
  mystery = sample()
  player = laid_out(mystery, :front)
  for paper in 1..mystery.papers.size {
    torn = mystery.papers[paper]
    expect stock_at(player, pixel_on(player, mystery, paper, bare_spot(torn))) == torn.paper.stock
  }
}
