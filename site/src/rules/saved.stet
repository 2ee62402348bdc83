// What's kept of a case between visits. It's restored by doing the taping, the noting and the
// challenges again. So a save that was edited by hand can skip the work, but it can't tape scraps
// that shared no tear, note a time that can't be read, or solve a case with the wrong times.
import json { Json }
import ./desk { Desk }
import ./entries { can_be_read }
import ./mystery { CaseNumber, Mystery, Rank }
import ./notebook { Blank, Half, Note, Notebook, it_takes_the_handbill }
import ./pose { Pose, notches }

// Nobody could drag a scrap this far. Much farther out, rounding would swallow every move.
const farthest = 1e9

pub data Placed { group: Int, pose: Pose } where 0 <= pose.turn < notches

pub data Saved {
  number: CaseNumber = 1,
  rank: Rank = :constable,
  scraps: List<Placed> = [],
  pile: List<Int> = [],
  notes: List<Note> = [],
  failed_challenges: u32 = 0,
  hints_taken: u32 = 0,
  hinted_seam: Int? = none,
}

pub Saved is Json

pub fn placings(desk: Desk) -> List<Placed> {
  desk.group_of.map(group => Placed { group, pose: desk.pose_of(group) })
}

// This is none if the case hasn't been started, or the save doesn't fit it.
pub fn Saved.desk(self, mystery: Mystery) -> Desk? {
  claim if result is some(desk) { identical(desk.basket, mystery.basket) }

  if @scraps.size != mystery.basket.scraps.size { return none }
  for placed in @scraps {
    if max(placed.pose.at.length(), placed.pose.pivot.length()) > farthest { return none }
  }

  var restored = Desk(mystery.basket)
  for index, seam in mystery.basket.seams {
    if @scraps[seam.first].group == @scraps[seam.second].group { restored.tape(index, seam.first) }
  }

  for scrap, placed in @scraps { restored.lay(scrap, placed.pose) }
  for scrap in @pile {
    if 0 <= scrap < @scraps.size { restored.raise(scrap) }
  }

  restored
}

pub fn Saved.hint(self, mystery: Mystery) -> Int? {
  claim if result is some(index) { 0 <= index < mystery.basket.seams.size }

  index = try @hinted_seam
  if 0 <= index < mystery.basket.seams.size { index } else { none }
}

// A time that can't be read on this desk is dropped, and its verdict with it.
pub fn Saved.notebook(self, mystery: Mystery, desk: Desk) -> Notebook {
  require desk.group_of.size == mystery.basket.scraps.size
  claim result.alibi == mystery.alibi
  claim result.failed_challenges == @failed_challenges and result.hints_taken == @hints_taken
  claim every blank: Blank {
    if result.cell_in(blank) is some(cell) { can_be_read(cell, mystery, desk) }
  }

  claim if mystery.rank == :superintendent and result.is_solved() {
    any blank: Blank {
      result.cell_in(blank) is some(cell) and cell.is_altered and can_be_read(cell, mystery, desk)
    }
  }

  times = entries.find_all(mystery)
  var restored = Notebook(mystery.alibi)
  notes = @notes.first_items(restored.notes.size)
  for change, note in notes {
    for half in Half.all {
      entry = times.first_where(it => note.cell(half) == it.cell) else continue
      restored.note(Blank { change, half }, entry, desk)
    }
  }

  // The challenge that solved the case has to come last, since none is heard after it.
  for is_final in [false, true] {
    for change, note in notes {
      verdict = note.verdict else continue
      if (verdict is :broken(_)) == is_final { restored.challenge(change) }
    }
  }

  restored.restore_counts(@failed_challenges, @hints_taken)
  proof it_takes_the_handbill(restored)
  restored
}
