// Brings small pieces up from under large ones, so that the player doesn't lose them.
//
// A new kind of move wants `unbury_after_move`, which it gets by ending with `game.settle`. That
// looks just under the piece that moved, so what it brings up may cover something smaller still.
// Undo has a stricter rule, that it leaves no small piece under a large one if either has been
// taped since. So it has to go on to whatever each piece that it brings up would bury in turn.
part of desk

// Brings up the small pieces that are directly under this one, in the order that they lay in.
pub fn Desk.unbury_after_move(edit self, moved: Int) {
  buried = @groups().filter(group => {
    is_covered = @scrap_at(@pose_of(group).at) is some(top) and @are_joined(top, moved)
    is_covered and @would_bury(moved, group)
  })

  for group in buried { @raise(group) }
}

// Undo restores the old pile, but the groups in `taped_since` aren't where that pile had them. So
// one of them may now be on a small piece, or under a large one. The player's own heaps are left.
pub fn Desk.unbury_after_undo(edit self, taped_since: [Int]) {
  claim @group_of == old @group_of and identical(@poses, old @poses)

  pile = @groups()
  var buried = List<Int>()
  for at, small in pile {
    is_buried = pile[at + 1..].any(large => {
      (taped_since.has(large) or taped_since.has(small)) and @would_bury(large, small)
    })

    if is_buried { buried.push(small) }
  }

  for group in buried { @raise_without_burying(group) }
}

// Raises a group, and then each one that it would bury, in the same way.
pub fn Desk.raise_without_burying(edit self, scrap: Int) {
  claim @group_of == old @group_of and identical(@poses, old @poses)

  @raise(scrap)
  for group in @groups() {
    if @would_bury(scrap, group) { @raise_without_burying(group) }
  }
}

// Whether one group reaches across the middle of another that's less than half its size.
fn Desk.would_bury(self, large: Int, small: Int) -> Bool {
  middle = @pose_of(large).locate(@pose_of(small).at)
  @members(large).any(member => encloses(@basket.scraps[member].outline, middle))
    and 2.0 * @area_of(small) < @area_of(large)
}

fn Desk.area_of(self, scrap: Int) -> F64 {
  @members(scrap).sum(member => area(@basket.scraps[member].outline))
}
