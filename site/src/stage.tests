// The proofs about print stop at the words that the pen is given. These check the pixels.
import json
import test_tabs
import ./lettering
import ./player { Player, first_case }
import ./rules/desk { Desk }
import ./rules/detective { mended }
import ./rules/evidence { Torn, is_evidence }
import ./rules/geometry { Bounds }
import ./rules/layout
import ./rules/mystery { Mystery }
import ./rules/paper { Sheet, Side, Stock }
import ./rules/reader
import ./rules/saved { Saved, placings }

with test_tabs

// One of its tickets is to Netherminster, which has to be squeezed to fit.
fn sample() -> Mystery { Mystery(115, :constable) }

// Every paper is mended and straight, with this side up.
fn straightened(mystery: Mystery, side: Side) -> Desk {
  var desk = mended(mystery)
  if side == :back {
    for group in desk.groups() { desk.flip(group) }
  }

  layout.tidy(edit desk, 1.3)
  desk
}

fn laid_out(mystery: Mystery, side: Side) -> Player {
  Player.at(mystery, straightened(mystery, side))
}

// The pixel of a spot that's measured from the paper's top left corner, as it lies.
fn pixel_on(player: Player, mystery: Mystery, paper: Int, spot: Point) -> Point {
  scrap = mystery.basket.first_scrap_of(paper)
  corners = mystery.papers[paper].paper.bounds().corners().map(it => player.pixel(scrap, it))
  Bounds.around(corners).corners()[0] + spot * player.view.scale
}

// Looks for ink along the middle of a box.
fn sees_ink(player: Player, mystery: Mystery, paper: Int, box: Bounds) -> Bool {
  start = pixel_on(player, mystery, paper, Point(box.left, box.middle().y))
  for step in 0..(box.width() * player.view.scale).to_int_clamped() {
    color = player.color_at(start + Point(F64(step), 0.0))
    if color.a == 255 and color.g < 140 { return true }
  }

  false
}

test "all the evidence is drawn in its box, and none of it spills toward a lost edge" {
  set_time_limit(120s)
  (mystery, side) = (sample(), each(Side.front, Side.back))
  player = laid_out(mystery, side)
  for paper, torn in mystery.papers {
    gutter = if paper == Sheet.timetable.paper { 4.0 } else { 11.0 }
    for mark in torn.paper.marks {
      if mark.side != side or not is_evidence(mark.meaning, mystery.alibi) { continue }
      beyond = Bounds(mark.box.right + 2.0, mark.box.top, gutter, mark.box.height())
      expect sees_ink(player, mystery, paper, mark.box)
      expect not sees_ink(player, mystery, paper, beyond)
    }
  }
}

// Tells the four cards apart by which of red, green and blue are the strongest.
fn stock_at(player: Player, pixel: Point) -> Stock {
  color = player.color_at(pixel)
  if color.b > color.g { return :blue_card }
  if color.g > color.r { return :green_card }
  if color.g - color.b > color.r - color.g { :buff_card } else { :pink_card }
}

// A spot between a ticket's two names, and out of reach of the yellow tape on its tear.
fn bare_spot(torn: Torn) -> Point {
  edges = torn.found.flat_map(outline => outline)
  spots = List.filled_by(5, i => Point(80.0 + 40.0 * F64(i), 78.0))
  spots.first_where(spot => edges.all(point => point.distance_to(spot) > 35.0))
    else panic("it's torn all along")
}

test "each ticket is drawn from its own paper" {
  set_time_limit(120s)
  mystery = sample()
  player = laid_out(mystery, :front)
  for paper in 1..mystery.papers.size {
    torn = mystery.papers[paper]
    expect stock_at(player, pixel_on(player, mystery, paper, bare_spot(torn))) == torn.paper.stock
  }
}

// Reads one side's evidence from the canvas, and gives a line for each paper.
fn read_evidence(player: Player, mystery: Mystery, side: Side) -> List<Text> {
  List.filled_by(mystery.papers.size, paper => read_paper(player, mystery, paper, side))
}

fn read_paper(player: Player, mystery: Mystery, paper: Int, side: Side) -> Text {
  marks = mystery.papers[paper].paper.marks.filter(mark => {
    mark.side == side and is_evidence(mark.meaning, mystery.alibi)
  })

  words = marks.map(mark => {
    box = Bounds.around(mark.box.corners().map(it => pixel_on(player, mystery, paper, it)))
    lettering.read(player, box, reader.text_of(mark))
  })

  words.join(" ")
}

test "the fronts of the first case's papers read as the case is judged" {
  set_time_limit(6m)
  expect read_evidence(laid_out(first_case(), :front), first_case(), :front) == [
    "153 Dunleigh dep. 5.52 Quenfield arr. 6.14 319 Thornbury dep. 6.56 Kingsholt arr. 7.24",
    "DUNLEIGH to QUENFIELD 14 NOV 34",
    "QUENFIELD to THORNBURY 14 NOV 34",
    "KINGSHOLT to ELMSFIELD 14 NOV 34",
    "THORNBURY to KINGSHOLT 14 NOV 34",
  ]
}

test "the backs of the first case's papers read as the case is judged" {
  set_time_limit(3m)
  expect read_evidence(laid_out(first_case(), :back), first_case(), :back) == [
    "275 Quenfield dep. 6.25 Thornbury arr. 7.02 404 Kingsholt dep. 7.33 Elmsfield arr. 7.50",
    "153",
    "275",
    "404",
    "319",
  ]
}

test "a case that takes another's place reads as its own papers, the stale tickets too" {
  set_time_limit(3m)
  mystery = Mystery(7, :inspector)
  var player = Player()
  player.mystery = mystery
  player.desk = straightened(mystery, :back)
  save = Saved { number: 7, rank: :inspector, scraps: placings(player.desk) }
  player.tab.store(:local, "case", json.encode(save))
  player.take_in_whole_desk()
  expect read_evidence(player, mystery, :back) == [
    "211 Hawkhaven dep. 6.46 Brammere arr. 7.23 458 Ashbury dep. 8.00 Fernholt arr. 8.37",
    "337",
    "437",
    "319",
    "458",
    "211",
    "127",
  ]
}

test "both sides of a handbill read the right way round, and as the case is judged" {
  set_time_limit(10m)
  (side, printed) = each(
    (Side.front, "475 21 to 25 February 121 18 to 22 February"),
    (
      Side.back,
      "336 22 to 24 February 441 22 to 23 February Dunbridge 7.29 Crowmouth 7.43 Crowmouth 7.59 Pendale 8.23",
    ),
  )
  mystery = Mystery(1, :superintendent)
  expect read_paper(laid_out(mystery, side), mystery, Sheet.handbill.paper, side) == printed
}
