// What's kept of a case between visits. It's restored by doing the taping and the challenges again,
// so even a save that was edited by hand can't get round the rules.
import json { Json }
import ./desk { Desk }
import ./mystery { CaseNumber, Mystery, Rank }
import ./notebook { Blank, Note, Notebook }
import ./pose { Pose, notches }

pub data Placed { group: Int, pose: Pose } where 0 <= pose.turn < notches

pub data Saved {
  number: CaseNumber = 1,
  rank: Rank = :constable,
  scraps: List<Placed> = [],
  pile: List<Int> = [],
  notes: List<Note> = [],
  failed_challenges: u32 = 0,
  hints_taken: u32 = 0,
}

pub Saved is Json

pub fn placings(desk: Desk) -> List<Placed> {
  desk.group_of.map(group => Placed { group, pose: desk.pose_of(group) })
}

// This is none if the case hasn't been started, or the save doesn't fit it.
pub fn Saved.desk(self, mystery: Mystery) -> Desk? {
  if @scraps.size != mystery.basket.scraps.size { return none }
  var restored = Desk(mystery.basket)
  for index, seam in mystery.basket.seams {
    if @scraps[seam.first].group == @scraps[seam.second].group { restored.tape(index, seam.first) }
  }

  for scrap, placed in @scraps { restored.lay(scrap, placed.pose) }
  for scrap in @pile {
    if 0 <= scrap < @scraps.size { restored.raise(scrap) }
  }

  restored
}

pub fn Saved.notebook(self, mystery: Mystery) -> Notebook {
  var restored = Notebook(mystery.alibi)
  notes = @notes.first_items(restored.notes.size)
  for change, note in notes {
    if note.arrival is some(cell) { restored.write(Blank { change, half: :arrival }, cell) }
    if note.departure is some(cell) { restored.write(Blank { change, half: :departure }, cell) }
  }

  // The challenge that solved the case has to come last, since none is heard after it.
  for is_final in [false, true] {
    for change, note in notes {
      verdict = note.verdict else continue
      if (verdict is :broken(_)) == is_final { restored.challenge(change) }
    }
  }

  restored.failed_challenges = @failed_challenges
  restored
}
