// The last moves on the desk, and how they're taken back. Tape never comes off, so a piece that has
// been taped since a move stays where it is, and only the others go back.
import ./desk { Desk }
import ./pose { Pose }

const moves_kept = 50

// How the desk lay before a move. `scrap` is in the piece that was moved, and is none for Tidy.
pub type Move { pub readonly scrap: Int?, group_of: List<Int>, poses: List<Pose>, pile: List<Int> }
  claim @poses.size == @group_of.size
  claim every one in 0..@poses.size {
    every other in 0..@poses.size {
      if @group_of[one] == @group_of[other] { identical(@poses[one], @poses[other]) }
    }
  }

pub fn Move.new(scrap: Int?, desk: Desk) -> Move {
  claim result.scrap == scrap and result.group_of == desk.group_of
  claim every other in 0..desk.group_of.size { identical(result.poses[other], desk.pose_of(other)) }

  Move {
    scrap,
    group_of: desk.group_of,
    poses: desk.group_of.map(group => desk.pose_of(group)),
    pile: desk.groups(),
  }
}

// All that's joined to this scrap now was joined to it before the move.
spec fn Move.has_same_piece(self, scrap: Int, desk: Desk) -> Bool {
  every other in 0..desk.group_of.size {
    if desk.are_joined(scrap, other) { @group_of.get(other) == @group_of.get(scrap) }
  }
}

// Every piece that this move moved has been taped since.
spec fn Move.is_final(self, desk: Desk) -> Bool {
  if @scrap is some(moved) {
    not @has_same_piece(moved, desk)
  } else {
    every scrap in 0..desk.group_of.size { not @has_same_piece(scrap, desk) }
  }
}

// Each piece lies as it did before the move, or else it has been taped since and hasn't stirred.
spec fn Move.is_undone(self, from: Desk, to: Desk) -> Bool {
  to.group_of == from.group_of
    and @poses.size == to.group_of.size
    and every scrap in 0..to.group_of.size {
      identical(
        to.pose_of(scrap),
        if @has_same_piece(scrap, from) { @poses[scrap] } else { from.pose_of(scrap) },
      )
    }
}

fn Move.is_taped_since(self, scrap: Int, desk: Desk) -> Bool {
  require 0 <= scrap < desk.group_of.size and desk.group_of.size == @group_of.size
  claim result == not @has_same_piece(scrap, desk)

  desk.members(scrap).any(member => @group_of[member] != @group_of[scrap])
}

fn Move.can_be_undone(self, desk: Desk) -> Bool {
  claim result == not @is_final(desk)

  if @scrap is some(moved) { return not @is_taped_since(moved, desk) }
  desk.groups().any(group => not @is_taped_since(group, desk))
}

fn Move.put_back(self, edit desk: Desk) {
  require desk.group_of.size == @group_of.size
  claim @is_undone(old desk, desk)

  for scrap, pose in @poses {
    invariant every other in 0..@poses.size {
      if @has_same_piece(other, old desk) {
        other >= scrap or identical(desk.pose_of(other), @poses[other])
      } else {
        identical(desk.pose_of(other), (old desk).pose_of(other))
      }
    }

    if not @is_taped_since(scrap, desk) { desk.lay(scrap, pose) }
  }

  for group in @pile { desk.raise(group) }
  taped_since = desk.groups().filter(group => @is_taped_since(group, desk))
  desk.unbury_after_undo(taped_since)
}

// The oldest move is first.
pub type History { moves: List<Move> = [] }
  claim @moves.size <= 50

pub fn History.new() -> History { History {} }

pub fn History.add(edit self, take move: Move) {
  claim identical(@moves, (old @moves + [move])[max(0, old @moves.size - 49)..].list())

  if @moves.size == moves_kept { @moves.remove(0) }
  @moves.push(move)
}

pub fn History.can_undo(self, desk: Desk) -> Bool {
  claim result == any move in @moves { not move.is_final(desk) }

  @moves.any(move => move.can_be_undone(desk))
}

// Takes back the last move that tape hasn't made final, and returns it.
pub fn History.undo(edit self, edit desk: Desk) -> Move? {
  // No tape comes off or goes on, so the times that can be read are the same as before.
  claim desk.group_of == old desk.group_of
  claim (result is none) == every move in old @moves { move.is_final(old desk) }
  claim if result is some(move) {
    move.is_undone(old desk, desk)
      and @moves.size < old @moves.size
      and identical(move, (old @moves)[@moves.size])
      and (every i in 0..@moves.size { identical(@moves[i], (old @moves)[i]) })
      and every i in @moves.size + 1..old @moves.size { (old @moves)[i].is_final(old desk) }
  } else {
    identical(self, old self) and identical(desk, old desk)
  }

  last = try @moves.find_last_where(move => move.can_be_undone(desk))
  move = @moves.remove(last)
  @moves.truncate(last)
  move.put_back(edit desk)
  move
}
