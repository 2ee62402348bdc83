import ./detective { mended }
import ./layout
import ./mystery { CaseNumber, Mystery, Rank }
import ./paper { Cell }
import ./pose { notches }

const arrows = [Point(1.0, 0.0), Point(-1.0, 0.0), Point(0.0, 1.0), Point(0.0, -1.0)]

fn on_show(mystery: Mystery, desk: Desk) -> List<Entry> {
  entries.find_all(mystery).filter(entry => entry.is_on_show(desk))
}

// The times that no run of arrow keys leads to, from the one that the pencil starts on.
fn out_of_reach(times: [Entry], desk: Desk) -> List<Entry> {
  var reached = times.first_items(1).list(), tried = 0
  while tried < reached.size {
    for arrow in arrows {
      next = neighbor(times, reached[tried], arrow, desk) else continue
      if not reached.has(next) { reached.push(next) }
    }

    tried += 1
  }

  times.filter(entry => not reached.has(entry))
}

test "the arrows reach every time on a half-mended timetable that lies at 45°" {
  mystery = Mystery(29, :constable)
  var desk = Desk(mystery.basket)
  for seam in [0, 1] { desk.tape(seam, 0) }
  desk.lay(0, desk.pose_of(0).turned(3))
  times = on_show(mystery, desk).filter(entry => desk.are_joined(entry.carriers[0], 0))
  expect times.size == 15
  expect out_of_reach(times, desk).map(entry => entry.cell) == []
}

test "they reach every time, however much is mended and however the pieces lie" (
  number: CaseNumber,
  rank: Rank,
  seams: List<u8>,
) {
  mystery = Mystery(number, rank)
  var desk = layout.tip_out(mystery, 1.3)
  for seam in seams { desk.tape(Int(seam) % desk.basket.seams.size, 0) }
  for _ in 0..2 {
    for group in desk.groups() { desk.flip(group) }
    times = on_show(mystery, desk)

    // Half a dozen notches bring each piece to every slant.
    for _ in 0..6 {
      for group in desk.groups() { desk.lay(group, desk.pose_of(group).turned(1)) }
      expect out_of_reach(times, desk).map(entry => entry.cell) == []
    }
  }
}

test "an arrow goes one place along a row or a column, as nearly its own way as it can" {
  mystery = Mystery(1, :constable)
  var desk = mended(mystery)
  if each(false, true) { desk.flip(0) }
  times = on_show(mystery, desk)
  start = times.first_where(
    it => it.cell.row == 3
      and it.cell.column == 2
      and times.any(above => { above.cell == Cell { ..it.cell, row: 2 } })
  ) else panic("the middle train stops everywhere")
  for _ in 0..notches {
    desk.lay(0, desk.pose_of(0).turned(1))
    for arrow in arrows {
      next = neighbor(times, start, arrow, desk) else panic("there are times all round it")
      step = next.spot_on(desk) - start.spot_on(desk)
      expect step.dot(arrow) > 0.7 * step.length()
      expect (next.cell.row - 3).abs() + (next.cell.column - 2).abs() == 1
    }
  }
}

test "on the handbill, an arrow goes across to the other train or down its own train's stops" {
  mystery = Mystery(2243, :superintendent)
  desk = mended(mystery)
  times = on_show(mystery, desk)
  start =
    times.first_where(it => it.cell.is_altered and it.cell.row == 1) else panic("none is lost")
  for arrow in [Point(1.0, 0.0), Point(0.0, 1.0), Point(0.0, -1.0)] {
    next = neighbor(times, start, arrow, desk) else panic("there are times on three sides of it")
    step = next.spot_on(desk) - start.spot_on(desk)
    expect step.distance_to(arrow * (if arrow.x > 0.0 { 272.0 } else { 34.0 })) < 0.001
  }
}
