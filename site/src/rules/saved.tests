import ./alibi { Change }
import ./detective { Detective, mended, true_cells }
import ./geometry { Point }
import ./layout
import ./notebook { Verdict }
import ./paper { Cell }

fn sample() -> Mystery { Mystery(1, :constable) }

test "a desk comes back as it was left" (seams: List<u8>) {
  mystery = sample()
  var desk = layout.tip_out(mystery, 1.3)
  for seam in seams {
    desk.tape(Int(seam) % desk.basket.seams.size, Int(seam) % 14)
    desk.raise(Int(seam) % 14)
  }

  text = json.encode(Saved { scraps: placings(desk), pile: desk.groups() })
  restored = json.decode<Saved>(text).desk(mystery) else panic("the save fits")
  expect restored.groups().map(group => restored.members(group).sorted())
    == desk.groups().map(group => desk.members(group).sorted())
  for scrap in 0..14 { expect restored.pose_of(scrap) == desk.pose_of(scrap) }
}

test "a forged save can't tape different papers together, or solve the case" {
  scraps = placings(Desk(sample().basket)).map(placed => Placed { ..placed, group: 0 })
  cell = Cell { table: 0, row: 0, column: 0 }
  note = Note { arrival: cell, departure: cell, verdict: Verdict.broken(5) }
  forged = Saved { scraps, pile: [-1, 99], notes: List.filled(9, note) }
  expect forged.desk(sample())?.groups().size == 5
  expect not forged.notebook(sample(), mended(sample())).is_solved()
}

test "a save with the right two times and a verdict, but no tape, comes back unsolved" {
  mystery = sample()
  var detective = Detective(mystery)
  detective.put_to_suspect(1)
  forged = Saved { notes: detective.notebook.notes }
  expect forged.notebook(mystery, detective.desk).is_solved()
  expect forged.notebook(mystery, Desk(mystery.basket)) == Notebook(mystery.alibi)
}

type Move = tape(u8) | note(Blank, u8) | challenge(Change) | put_to_suspect(Change)

test "a notebook comes back as it was left" (starts_mended: Bool, moves: List<Move>) {
  mystery = sample()
  var detective = Detective(mystery)
  if not starts_mended { detective.desk = Desk(mystery.basket) }
  for move in moves {
    match move {
      :tape(seam) => detective.desk.tape(Int(seam) % mystery.basket.seams.size, 0)
      :note(blank, time) =>
        detective.note(blank, detective.times[Int(time) % detective.times.size].cell)
      :challenge(change) => detective.notebook.challenge(change)
      :put_to_suspect(change) => detective.put_to_suspect(change)
    }
  }

  book = detective.notebook
  text = json.encode(Saved {
    scraps: placings(detective.desk),
    notes: book.notes,
    failed_challenges: book.failed_challenges,
  })

  kept = json.decode<Saved>(text)
  expect kept.notebook(mystery, kept.desk(mystery) else panic("the save fits")) == book
}

// Tidying never ended on such a desk, since no step that it tried could part two scraps.
test "a save that puts a scrap impossibly far off doesn't fit" {
  var scraps = placings(Desk(sample().basket))
  far = each(Point(1e300, 0.0), Point(0.0, -1e20))
  if each(false, true) { scraps[13].pose.pivot = far } else { scraps[13].pose.at = far }
  expect Saved { scraps }.desk(sample()) is none
}

test "scraps that were dragged a very long way come back, and can be tidied" {
  var scraps = placings(Desk(sample().basket))
  for edit placed in scraps { placed.pose.at = Point(1e8, -1e8) }
  var desk = Saved { scraps }.desk(sample()) else panic("the save fits")
  layout.tidy(edit desk, 1.3)
  expect layout.extent(desk, desk.groups()).corners().all(corner => corner.length() < 3000.0)
}

test "a hint about a seam that the case doesn't have is dropped" {
  expect Saved { hinted_seam: 12 }.hint(sample()) == 12
  expect Saved { hinted_seam: each(-1, 13) }.hint(sample()) is none
}

test "a challenge is still heard when a save has counted all the failures that it can" {
  var detective = Detective(sample())
  detective.notebook =
    Saved { failed_challenges: u32.max_value() }.notebook(sample(), detective.desk)
  detective.put_to_suspect(0)
  expect detective.notebook.notes[0].verdict == Verdict.holds(11)
}

// In Superintendent 1, the third connection is missed, by the handbill's 7.59 and 7.43.
test "a save can't solve a Superintendent's case without a handbill time that can be read" {
  mystery = Mystery(1, :superintendent)
  var detective = Detective(mystery)
  detective.put_to_suspect(2)
  var forged = Saved { notes: detective.notebook.notes }
  expect forged.notebook(mystery, detective.desk).is_solved()

  var desk = Desk(mystery.basket)
  for index, seam in mystery.basket.seams {
    if not mystery.is_scrap_of(seam.first, :handbill) { desk.tape(index, 0) }
  }

  expect not forged.notebook(mystery, desk).is_solved()

  // The timetable has a missed connection there too.
  (arrival, departure) = true_cells(mystery.alibi, 2)
  forged.notes[2].arrival = Cell { ..arrival, is_altered: false }
  forged.notes[2].departure = Cell { ..departure, is_altered: false }
  expect forged.notebook(mystery, detective.desk).notes[2].verdict == Verdict.not_in_force(:arrival)
}

test "a save's altered time is dropped if no handbill has it" {
  mystery = Mystery(1, each(Rank.constable, Rank.superintendent))
  cell = Cell { table: 1, row: 4, column: 4, is_altered: true }
  forged = Saved { notes: [Note { arrival: cell, departure: cell, verdict: Verdict.broken(5) }] }
  expect forged.notebook(mystery, mended(mystery)) == Notebook(mystery.alibi)
}
