import random { Rng }
import ./geometry { Point, area, encloses }
import ./layout
import ./mystery { Mystery, Rank }
import ./saved { Saved, placings }

// Seam 0 is between scraps 0 and 1, and seam 9 is between 6 and 7.
fn tipped_out() -> Desk { layout.tip_out(Mystery(1, :constable), 1.3) }

fn nudge(edit history: History, edit desk: Desk, scrap: Int) {
  history.add(Move(scrap, desk))
  desk.raise(scrap)
  desk.lay(scrap, desk.pose_of(scrap).moved(Point(25.0, 0.0)))
}

test "the last 50 moves are taken back one by one, and no more" {
  var desk = tipped_out(), history = History(), earlier = List<Desk>()
  count = each(0, 1, 50, 51, 120)
  for step in 0..count {
    earlier.push(desk)
    nudge(edit history, edit desk, step % 14)
  }

  for step in reverse max(0, count - 50)..count {
    expect history.can_undo(desk)
    expect history.undo(edit desk)?.scrap == step % 14
    expect placings(desk) == placings(earlier[step]) and desk.groups() == earlier[step].groups()
  }

  expect not history.can_undo(desk) and history.undo(edit desk) is none
}

test "the moves of both halves of a taped piece are passed over, and another's isn't" {
  var desk = tipped_out(), history = History()
  for scrap in [0, 6, 1] { nudge(edit history, edit desk, scrap) }
  desk.close(0, 1)
  taped = desk.pose_of(0)
  nudge(edit history, edit desk, 1)

  expect history.undo(edit desk)?.scrap == 1 and desk.pose_of(0) == taped
  expect history.undo(edit desk)?.scrap == 6 and desk.pose_of(6) == tipped_out().pose_of(6)
  expect desk.are_joined(0, 1) and desk.pose_of(0) == taped
  expect not history.can_undo(desk)
}

test "Tidy is taken back so long as any piece hasn't been taped since" {
  var desk = tipped_out(), history = History()
  history.add(Move(none, desk))
  layout.tidy(edit desk, 0.6)
  for index, seam in copy desk.basket.seams {
    expect history.can_undo(desk) == desk.groups().any(group => desk.members(group).size == 1)
    desk.tape(index, seam.first)
  }

  expect not history.can_undo(desk)
}

type Step = nudge(u8) | turn(u8) | flip(u8) | select(u8) | tape(u8) | tidy | undo

// The model keeps whole desks, and knows a piece that has been taped by its size.
data Remembered { desk: Desk, moved: List<Int> }

fn is_same_piece(scrap: Int, before: Desk, now: Desk) -> Bool {
  before.members(scrap).size == now.members(scrap).size
}

test "Undo agrees with a list of whole desks, and leaves one that a save brings back" (
  steps: List<Step>,
) {
  mystery = Mystery(1, :constable)
  var desk = layout.tip_out(mystery, 1.3), history = History(), model = List<Remembered>()
  for step in steps {
    if step is :nudge(n) | :turn(n) | :flip(n) {
      history.add(Move(Int(n) % 14, desk))
      model.push(Remembered { desk, moved: [Int(n) % 14] })
    }

    match step {
      :nudge(n) => desk.lay(Int(n) % 14, desk.pose_of(Int(n) % 14).moved(Point(25.0, 0.0)))
      :turn(n) => desk.lay(Int(n) % 14, desk.pose_of(Int(n) % 14).turned(1))
      :flip(n) => desk.flip(Int(n) % 14)
      :select(n) => desk.raise(Int(n) % 14)
      :tape(n) => desk.tape(Int(n) % desk.basket.seams.size, 0)
      :tidy => {
        history.add(Move(none, desk))
        model.push(Remembered { desk, moved: desk.groups() })
        layout.tidy(edit desk, 0.6)
      }
      :undo => {
        now = copy desk
        model.retain(it => it.moved.any(scrap => is_same_piece(scrap, it.desk, now)))
        expect history.can_undo(desk) == not model.is_empty()
        expect (history.undo(edit desk) is none) == model.is_empty()
        before = model.pop()?.desk else copy now
        reloaded = Saved { scraps: placings(desk) }.desk(mystery) else panic("the save fits")
        expect desk.group_of == now.group_of
        if before.group_of == now.group_of { expect desk.groups() == before.groups() }
        for scrap in 0..14 {
          expect desk.pose_of(scrap)
            == if is_same_piece(scrap, before, now) {
              before.pose_of(scrap)
            } else {
              now.pose_of(scrap)
            }

          expect reloaded.pose_of(scrap) == desk.pose_of(scrap)
        }
      }
    }

    if model.size > 50 { model.remove(0) }
  }
}

// Each small piece that has a large one over its middle, with that large one.
fn burials(desk: Desk) -> List<(Int, Int)> {
  pile = desk.groups()
  outlines = pile.map(group => desk.members(group).map(it => desk.basket.scraps[it].outline))
  areas = outlines.map(parts => parts.sum(part => area(part)))
  var found = List<(Int, Int)>()
  for upper, large in pile {
    for lower, small in pile[..upper] {
      middle = desk.pose_of(large).locate(desk.pose_of(small).at)
      if areas[upper] > 2.0 * areas[lower] and outlines[upper].any(it => encloses(it, middle)) {
        found.push((small, large))
      }
    }
  }

  found
}

// Every piece is dropped near the middle of the desk, in any order.
fn heap_up(edit desk: Desk, edit rng: Rng) {
  for group in rng.sample(desk.groups(), desk.groups().size) {
    at = Point(F64(rng.between(-250, 250)), F64(rng.between(-250, 250)))
    desk.lay(group, Pose { ..desk.pose_of(group), at })
    desk.raise(group)
  }
}

test "Undo leaves no small piece under a large one, if either has been taped since" {
  set_time_limit(120s)
  basket = copy Mystery(1, each(Rank.constable, Rank.superintendent)).basket
  for seed in 0..15 {
    var rng = random.new(seed), desk = Desk(basket), history = History()
    var earlier = List<(Move, Desk)>()
    for _ in 0..4 {
      heap_up(edit desk, edit rng)
      move = Move(if rng.chance(0.5) { rng.below(basket.scraps.size) } else { none }, desk)
      history.add(move)
      earlier.push((move, desk))
      for _ in 0..rng.below(basket.seams.size / 3) { desk.tape(rng.below(basket.seams.size), 0) }
    }

    while history.undo(edit desk) is some(undone) {
      before = earlier.first_where(it => it.0 == undone)?.1 else panic("that move was made")
      for (small, large) in burials(desk) {
        expect is_same_piece(small, before, desk) and is_same_piece(large, before, desk)
      }
    }
  }
}

// The page raises the piece that comes back, and that mustn't spoil the rule above.
test "the piece that comes back is dug out, and buries no other" {
  set_time_limit(120s)
  basket = copy Mystery(1, :superintendent).basket
  for seed in 0..15 {
    var rng = random.new(seed), desk = Desk(basket)
    for _ in 0..rng.below(basket.seams.size) { desk.tape(rng.below(basket.seams.size), 0) }
    heap_up(edit desk, edit rng)
    (before, raised) = (burials(desk), rng.sample(desk.groups(), 1)[0])
    desk.raise_without_burying(raised)
    for (small, large) in burials(desk) {
      expect before.has((small, large)) and small != raised and large != raised
    }
  }
}
