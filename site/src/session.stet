// Opens cases, and keeps the open one in the browser's storage. Each tab plays its own case, and
// the one that was played last is the one that's kept.
import storage
import ./game
import ./inquiry
import ./rules/saved { Saved, placings }

live slot = storage.slot("case", Saved {})

// A new count gives the case's views a fresh start, even if it's the same case again.
pub var cases_opened = 0

live progress = Saved {
  number: game.mystery.number,
  rank: game.mystery.rank,
  scraps: placings(game.desk),
  pile: game.desk.groups(),
  notes: inquiry.notebook.notes,
  failed_challenges: inquiry.notebook.failed_challenges,
  hints_taken: game.hints_taken,
}

pub fn open(from: Saved) {
  game.open(from)
  inquiry.open(from)
  @cases_opened += 1
}

task resume { open(@slot.value) }

task save {
  run while @cases_opened > 0 and not game.is_held
  restart on @progress

  @slot.set(@progress)
}
