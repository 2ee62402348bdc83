// The last moves on the desk, and how they're taken back. Tape never comes off, so a piece that has
// been taped since a move stays where it is, and only the others go back.
import ./desk { Desk }
import ./pose { Pose }

const moves_kept = 50

// How the desk lay before a move. `scrap` is in the piece that was moved, and is none for Tidy.
pub type Move { pub readonly scrap: Int?, group_of: List<Int>, poses: List<Pose>, pile: List<Int> }

pub fn Move.new(scrap: Int?, desk: Desk) -> Move {
  Move {
    scrap,
    group_of: desk.group_of,
    poses: desk.group_of.map(group => desk.pose_of(group)),
    pile: desk.groups(),
  }
}

// Whether this scrap's piece has gained anything since the move began.
fn Move.is_taped_since(self, scrap: Int, desk: Desk) -> Bool {
  desk.members(scrap).any(member => @group_of[member] != @group_of[scrap])
}

fn Move.can_be_undone(self, desk: Desk) -> Bool {
  if @scrap is some(moved) { return not @is_taped_since(moved, desk) }
  desk.groups().any(group => not @is_taped_since(group, desk))
}

fn Move.put_back(self, edit desk: Desk) {
  for scrap, pose in @poses {
    if not @is_taped_since(scrap, desk) { desk.lay(scrap, pose) }
  }

  for group in @pile { desk.raise(group) }
}

// The oldest move is first.
pub type History { moves: List<Move> = [] }

pub fn History.new() -> History { History {} }

pub fn History.add(edit self, take move: Move) {
  if @moves.size == moves_kept { @moves.remove(0) }
  @moves.push(move)
}

pub fn History.can_undo(self, desk: Desk) -> Bool { @moves.any(move => move.can_be_undone(desk)) }

// Takes back the last move that tape hasn't made final, and returns it.
pub fn History.undo(edit self, edit desk: Desk) -> Move? {
  last = try @moves.find_last_where(move => move.can_be_undone(desk))
  move = @moves.remove(last)
  @moves.truncate(last)
  move.put_back(edit desk)
  move
}
