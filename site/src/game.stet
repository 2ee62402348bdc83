// The case that's open, and the state of the desk.
import ./camera
import ./rules/desk { Desk }
import ./rules/geometry { Point }
import ./rules/hints
import ./rules/history { History, Move }
import ./rules/layout
import ./rules/mystery { Mystery }
import ./rules/paper { Sheet }
import ./rules/pose { Pose }
import ./rules/saved { Saved }

// Below this scale, a time is too small to read or to tap.
const legible_scale = 0.45

pub var mystery = Mystery(1, :constable)
pub var desk = Desk(@mystery.basket)

// The scrap whose group the tools act on, and whether that's off the desk, in the player's hand.
pub var selected: Int? = none
pub var is_held = false

var history = History()

// Whether the piece in hand has shifted since it was picked up. Until then it's only been selected.
var has_shifted = false

pub live can_undo = not @is_held and @history.can_undo(@desk)

// The seam that would be taped if the player let go now.
pub live fitting_seam = if @is_held and @selected is some(scrap) {
  @desk.fitting_seam(scrap)
} else {
  none
}

var last_hint: Int? = none

pub live hinted_seam: Int? = if @last_hint is some(index)
    and not @desk.is_taped(@desk.basket.seams[index]) {
  index
} else {
  none
}

pub live is_all_mended = @desk.groups().size == @mystery.papers.size

pub fn is_open(save: Saved) -> Bool {
  save.number == @mystery.number and save.rank == @mystery.rank
}

pub fn open(from: Saved) {
  select(none)
  @history = History()
  if not is_open(from) { @mystery = Mystery(from.number, from.rank) }
  @last_hint = from.hint(@mystery)
  (width, height) = Window.size()
  @desk = from.desk(@mystery) else layout.tip_out(@mystery, if width > height { 1.3 } else { 0.9 })
}

pub fn show_all() { camera.show(layout.extent(@desk, @desk.groups())) }

pub fn select(scrap: Int?) {
  put_down()
  @selected = scrap
  if scrap is some(chosen) { @desk.raise(chosen) }
}

pub fn pick_up() {
  @is_held = @selected is not none
  @has_shifted = false
}

pub fn put_down() {
  if not @is_held { return }
  @is_held = false
  settle()
}

pub fn move(by: Point) {
  scrap = @selected else return
  lay(scrap, @desk.pose_of(scrap).moved(by))
}

pub fn turn(steps: Int) {
  scrap = @selected else return
  lay(scrap, @desk.pose_of(scrap).turned(steps))
}

pub fn flip() {
  scrap = @selected else return
  remember_move(scrap)
  @desk.flip(scrap)
  settle()
}

pub fn flip_scrap(scrap: Int?) {
  select(scrap)
  flip()
}

fn lay(scrap: Int, pose: Pose) {
  if pose == @desk.pose_of(scrap) { return }
  remember_move(scrap)
  @desk.lay(scrap, pose)
  settle()
}

// All that's done to a piece between picking it up and letting go is one move.
fn remember_move(scrap: Int) {
  if not (@is_held and @has_shifted) { @history.add(Move(scrap, @desk)) }
  @has_shifted = true
}

// The piece isn't settled, since that could tape it where it wasn't taped before. Nothing is held,
// since `can_undo` is false then.
pub fn undo() {
  undone = @history.undo(edit @desk) else return
  @selected = undone.scrap
  scrap = undone.scrap else return show_all()
  @desk.raise_without_burying(scrap)
  camera.bring_box_into_view(layout.extent(@desk, [scrap]))
}

// Selecting a group raises it, so taking the lowest each time goes round them all.
pub fn select_next() {
  put_down()
  lowest = @desk.groups()[0]
  select(lowest)
  camera.bring_into_view(@desk.pose_of(lowest).at)
}

// Brings the largest piece of a sheet to the top, and near enough to read.
pub fn examine(sheet: Sheet) {
  put_down()
  pieces = @desk.groups().filter(group => @mystery.is_scrap_of(group, sheet))
  largest =
    pieces.max_by(group => @desk.members(group).size) else panic("every paper is on the desk")
  select(largest)
  camera.bring_into_view(@desk.pose_of(largest).at)
  if camera.placement.scale < legible_scale { camera.show(layout.extent(@desk, [largest])) }
}

pub fn tidy() {
  select(none)
  @history.add(Move(none, @desk))
  layout.tidy(edit @desk, camera.shape)
  show_all()
}

// Asking once lights up a seam, and asking again tapes it. Returns whether it lit a new one.
pub fn ask_for_hint() -> Bool {
  put_down()
  var is_new = false
  if @hinted_seam is some(index) {
    scrap = @desk.basket.seams[index].second
    @desk.close(index, scrap)
    select(scrap)
    settle()
  } else if hints.choose(@desk, @selected) is some(index) {
    @last_hint = index
    is_new = true
  }

  show_all()
  is_new
}

// Ends a move of the selected piece. Nothing is taped while it's in the hand, so a scrap can be
// carried past its neighbor.
fn settle() {
  scrap = @selected else return
  if @is_held { return }
  _ = @desk.settle(scrap)
  @desk.unbury_after_move(scrap)
}
