import ./evidence { is_evidence }
import ./layout
import ./mystery { CaseNumber, Rank }

fn mended(mystery: Mystery) -> Desk {
  var desk = Desk(mystery.basket)
  for index in 0..mystery.basket.seams.size { desk.tape(index, 0) }
  layout.tidy(edit desk, 1.0)
  desk
}

test "the journey's eight times can all be read after mending, but not before" (
  number: CaseNumber,
  rank: Rank,
) {
  mystery = Mystery(number, rank)
  needed = find_all(mystery).filter(entry => is_evidence(:time(entry.cell), mystery.alibi))
  (torn, whole) = (Desk(mystery.basket), mended(mystery))
  expect needed.size == 8
  expect needed.all(entry => entry.is_readable(whole))
  expect not needed.all(entry => entry.is_readable(torn))
}

test "pointing finds the time on the side that's up" {
  mystery = Mystery(1, :constable)
  var desk = mended(mystery)
  entries = find_all(mystery)

  // These are the top left times of tables 1 and 2, measured from the corner that's at the top
  // left.
  on_front = desk.pose_of(0).place(Point(0.0, 0.0)) + Point(310.0, 281.0)
  expect at_spot(entries, desk, on_front)?.cell == Cell { table: 0, row: 0, column: 0 }
  desk.flip(0)
  on_back = desk.pose_of(0).place(Point(680.0, 0.0)) + Point(310.0, 311.0)
  expect at_spot(entries, desk, on_back)?.cell == Cell { table: 1, row: 0, column: 0 }

  // A ticket that's lying on a time hides it.
  desk.lay(6, desk.pose_of(6).moved(on_back - desk.pose_of(6).at))
  desk.raise(6)
  expect at_spot(entries, desk, on_back) is none
}
