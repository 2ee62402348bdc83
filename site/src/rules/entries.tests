import ./detective { mended }
import ./evidence { is_evidence }
import ./geometry { encloses }
import ./layout
import ./mystery { CaseNumber, Rank }
import ./pose { Pose }
import ./reader

test "the journey's eight times, and any new ones in force, can all be read after mending, but not before" (
  number: CaseNumber,
  rank: Rank,
) {
  mystery = Mystery(number, rank)
  needed = find_all(mystery).filter(entry => is_evidence(:time(entry.cell), mystery.alibi))
  (torn, whole) = (Desk(mystery.basket), mended(mystery))
  expect needed.count(entry => not entry.cell.is_altered) == 8
  expect needed.count(entry => entry.cell.is_altered)
    == 2 * [0, 1, 2, 3].count(
      leg => mystery.alibi.arrival_in_force(leg) != mystery.alibi.legs[leg].timetable_arrival()
    )
  expect needed.all(entry => entry.is_readable(whole))
  expect not needed.all(entry => entry.is_readable(torn))
}

test "a time can be read just if it's taped to all of its station and its train's number" (
  number: CaseNumber,
  rank: Rank,
  seams: List<u8>,
) {
  mystery = Mystery(number, rank)
  (timetable, entries) = (mystery.timetable(), find_all(mystery))
  var desk = Desk(mystery.basket)
  for seam in seams { desk.tape(Int(seam) % desk.basket.seams.size, 0) }

  for time in timetable.marks.filter(reader.is_time) {
    boxes = reader.with_headings(timetable, time).map(mark => timetable.footprint(mark))
    is_intact =
      not mystery.torn(:timetable).lost.any(piece => boxes.any(box => overlaps(piece, box)))
    var groups = Set<Int>()
    for scrap, piece in mystery.torn(:timetable).found {
      if boxes.any(box => overlaps(piece, box)) { groups.add(desk.group_of[scrap]) }
    }

    expect entries.any(it => it.side == time.side and it.box == boxes[0] and it.is_readable(desk))
      == (is_intact and groups.size == 1)
  }
}

test "a handbill time can be read just if it's taped to all of its station, train and dates" (
  number: CaseNumber,
  seams: List<u8>,
) {
  mystery = Mystery(number, :superintendent)
  (bill, entries) = (mystery.torn(:handbill), find_all(mystery))
  var desk = Desk(mystery.basket)
  its_seams = desk.basket.seams.filter(seam => mystery.is_scrap_of(seam.first, :handbill))
  for pick in seams.first_items(6) {
    seam = its_seams[Int(pick) % its_seams.size]
    desk.tape(desk.basket.seams.find(seam) else panic("it's one of them"), 0)
  }

  for time in bill.paper.marks.filter(reader.is_time) {
    boxes = reader.with_notice(bill.paper, time).map(mark => bill.paper.footprint(mark))
    is_intact = not bill.lost.any(piece => boxes.any(box => overlaps(piece, box)))
    var groups = Set<Int>()
    for i, piece in bill.found {
      if boxes.any(box => overlaps(piece, box)) { groups.add(desk.group_of[20 + i]) }
    }

    expect boxes.size == 4
    expect entries.any(it => it.side == time.side and it.box == boxes[0] and it.is_readable(desk))
      == (is_intact and groups.size == 1)
  }
}

// This time is on scrap 3. Seams 6 and 7 lead to its station, and seam 4 to its train's number.
test "a time that's with its station still has to be taped to its train's number" {
  mystery = Mystery(1, :constable)
  entry = find_all(mystery).first_where(it => it.cell == Cell { table: 3, row: 1, column: 4 })
    else panic("nothing in the first case's tables is lost")
  var desk = Desk(mystery.basket)
  for seam in [6, 7] { desk.tape(seam, 3) }
  expect not entry.is_readable(desk)
  desk.tape(4, 3)
  expect entry.is_readable(desk)
}

fn can_be_noted(mystery: Mystery, cell: Cell) -> Bool {
  find_all(mystery).any(entry => entry.cell == cell)
}

test "a time that went with a lost edge can't be noted" {
  mystery = Mystery(5, :constable)
  expect not can_be_noted(mystery, Cell { table: 3, row: 4, column: 4 })
  expect can_be_noted(mystery, Cell { table: 3, row: 4, column: 3 })
}

test "a time whose train's number went with a lost edge can't be noted" {
  mystery = Mystery(146, :constable)
  expect not can_be_noted(mystery, Cell { table: 0, row: 4, column: 4 })
  expect can_be_noted(mystery, Cell { table: 0, row: 4, column: 2 })
}

test "the pencil is offered a time only once it's readable, and only on the side that's up" {
  mystery = Mystery(1, :constable)
  entry = find_all(mystery).first_where(it => it.cell == Cell { table: 0, row: 3, column: 3 })
    else panic("it's evidence")
  var desk = mended(mystery)
  expect entry.is_on_show(desk) and not entry.is_on_show(Desk(mystery.basket))
  desk.flip(0)
  expect not entry.is_on_show(desk)
}

test "pointing finds the time on the side that's up" {
  mystery = Mystery(1, :constable)
  var desk = mended(mystery)
  layout.tidy(edit desk, 1.0)
  entries = find_all(mystery)

  // These are the top left times of tables 1 and 2, measured from the corner that's at the top
  // left.
  on_front = desk.pose_of(0).place(Point(0.0, 0.0)) + Point(310.0, 281.0)
  expect at_spot(entries, desk, on_front)?.cell == Cell { table: 0, row: 0, column: 0 }
  desk.flip(0)
  on_back = desk.pose_of(0).place(Point(680.0, 0.0)) + Point(310.0, 311.0)
  expect at_spot(entries, desk, on_back)?.cell == Cell { table: 1, row: 0, column: 0 }

  // A ticket that's lying on a time hides it.
  desk.lay(6, desk.pose_of(6).moved(on_back - desk.pose_of(6).at))
  desk.raise(6)
  expect at_spot(entries, desk, on_back) is none
}

test "a tap just beside a time doesn't find it from a scrap that has none of it" {
  mystery = Mystery(1, :constable)
  var desk = Desk(mystery.basket), tries = 0
  times = find_all(mystery)
  for entry in times {
    for corner in entry.box.grown(5.0).corners() {
      scrap = mystery.torn(:timetable).found.find_where(it => encloses(it, corner)) else continue
      if entry.carriers.has(scrap) { continue }
      desk.lay(scrap, Pose { ..desk.pose_of(scrap), side: entry.side })
      desk.raise(scrap)
      expect at_spot(times, desk, desk.pose_of(scrap).place(corner)) is none
      tries += 1
    }
  }

  expect tries > 0
}
