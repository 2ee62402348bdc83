import random

const sheet = Bounds(0.0, 0.0, 400.0, 300.0)

fn cross_each_other(a: Point, b: Point, c: Point, d: Point) -> Bool {
  (b - a).cross(c - a) * (b - a).cross(d - a) < 0.0
    and (d - c).cross(a - c) * (d - c).cross(b - c) < 0.0
}

fn crosses_itself(outline: [Point]) -> Bool {
  for i in 0..outline.size {
    next = outline[(i + 1) % outline.size]
    for j in 1..i {
      if cross_each_other(outline[i], next, outline[j - 1], outline[j]) { return true }
    }
  }

  false
}

test "the pieces cover the paper once, with no gap, overlap or tangle" (seed: Int) {
  var rng = random.new(seed), rest = whole(sheet)
  lost = lose_edge(edit rng, edit rest, [], 200.0) else panic("nothing is needed")
  pieces = shred(edit rng, rest, 5) + [lost]
  expect pieces.size == 6
  expect pieces.sum(piece => area(piece)).is_near(120_000.0, 0.001)
  expect pieces.all(piece => area(piece) > 0.0 and not crosses_itself(piece))
  for _ in 0..50 {
    spot = Point(400.0 * rng.float(), 300.0 * rng.float())
    expect pieces.count(piece => encloses(piece, spot)) == 1
  }
}

test "no edge is lost from a paper that's needed all over" (seed: Int) {
  var rng = random.new(seed), rest = whole(sheet)
  expect lose_edge(edit rng, edit rest, [sheet], 100.0) is none
  expect rest == whole(sheet)
}
