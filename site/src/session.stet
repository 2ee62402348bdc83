// Opens cases, and keeps the open one in the browser's storage. All the tabs play that one case,
// and each takes up what the others save, so that none saves an older desk over a newer one.
import storage
import ./game
import ./inquiry
import ./rules/saved { Saved, placings }

live slot = storage.slot("case", Saved {}, on.outside_change: catch_up())

// A new count gives the case's views a fresh start, even if it's the same case again.
pub var cases_opened = 0

live progress = Saved {
  number: game.mystery.number,
  rank: game.mystery.rank,
  scraps: placings(game.desk),
  pile: game.desk.groups(),
  notes: inquiry.notebook.notes,
  failed_challenges: inquiry.notebook.failed_challenges,
  hints_taken: inquiry.notebook.hints_taken,
  hinted_seam: game.hinted_seam,
}

// The progress that this tab last took from the save. Saving that again would only disturb the
// other tabs.
var taken_up: Saved? = none

pub fn open(from: Saved) {
  restore(from)
  @cases_opened += 1
}

fn restore(from: Saved) {
  game.open(from)
  inquiry.open(from)
}

task resume {
  open(@slot.value)
  @taken_up = @progress
}

// If the save has been erased or can't be read, this tab has the only copy of the work.
fn catch_up() {
  newer = @slot.found else return
  if game.is_open(newer) {
    restore(newer)
    game.show_all()
  } else {
    open(newer)
  }

  @taken_up = @progress
}

task save {
  run while @cases_opened > 0 and not game.is_held
  restart on @progress

  // A tab that was frozen hasn't heard what was saved meanwhile.
  @slot.read_again()
  if @taken_up == @progress { return }
  @taken_up = none
  @slot.set(@progress)
}
