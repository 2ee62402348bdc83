import ./alibi { Change }
import ./layout
import ./notebook { Verdict, put_to_suspect }
import ./paper { Cell }

fn sample() -> Mystery { Mystery(1, :constable) }

test "a desk comes back as it was left" (seams: List<u8>) {
  mystery = sample()
  var desk = layout.tip_out(mystery, 1.3)
  for seam in seams {
    desk.tape(Int(seam) % desk.basket.seams.size, Int(seam) % 14)
    desk.raise(Int(seam) % 14)
  }

  text = json.encode(Saved { scraps: placings(desk), pile: desk.groups() })
  restored = json.decode<Saved>(text).desk(mystery) else panic("the save fits")
  expect restored.groups().map(group => restored.members(group).sorted())
    == desk.groups().map(group => desk.members(group).sorted())
  for scrap in 0..14 { expect restored.pose_of(scrap) == desk.pose_of(scrap) }
}

test "a forged save can't tape different papers together, or solve the case" {
  scraps = placings(Desk(sample().basket)).map(placed => Placed { ..placed, group: 0 })
  cell = Cell { table: 0, row: 0, column: 0 }
  note = Note { arrival: cell, departure: cell, verdict: Verdict.broken(5) }
  forged = Saved { scraps, pile: [-1, 99], notes: List.filled(9, note) }
  expect forged.desk(sample())?.groups().size == 5
  expect not forged.notebook(sample()).is_solved()
}

test "a notebook comes back as it was left" (changes: List<Change>) {
  mystery = sample()
  var book = Notebook(mystery.alibi)
  for change in changes { put_to_suspect(edit book, change) }
  kept = Saved { notes: book.notes, failed_challenges: book.failed_challenges }
  expect kept.notebook(mystery) == book
}
