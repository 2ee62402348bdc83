// A player for the page's tests. It keeps a desk of its own in step with the page's, so that it
// knows where on the canvas to press and to look.
import json
import test_tabs { BrowserTab, TestColor, css, open_blank_tab, open_tab, wait }
import extra/gestures { Placement }
import ./camera
import ./rules/desk { Desk }
import ./rules/detective { cell_of }
import ./rules/entries { Entry }
import ./rules/geometry { Bounds, Point, encloses }
import ./rules/layout
import ./rules/mystery { Mystery }
import ./rules/paper { Cell }
import ./rules/saved { Saved, placings }

pub fn first_case() -> Mystery { Mystery(1, :constable) }

pub const canvas = css("#desk")

pub fn opened_with(save: Saved) -> BrowserTab {
  tab = open_blank_tab()
  tab.store(:local, "case", json.encode(save))
  tab.visit("/")
  tab.set_frame_rate(2)
  wait(3s)
  tab
}

pub fn save_in(tab: BrowserTab) -> Saved { json.decode<Saved>(tab.stored(:local, "case") else "") }

pub fn joins(tab: BrowserTab) -> Text { tab.texts(css(".coach label"))[0] }

pub fn blank(label: Str) -> Text { css(".blank", showing: label) }

// Each is a line such as "In from Quenfield 7.02 train 275".
pub fn filled_blanks(tab: BrowserTab) -> List<Text> { tab.texts(css(".blank:has(b)")) }

// The label of the blank that the pencil is in hand for, if it is.
pub fn chosen_blank(tab: BrowserTab) -> List<Text> {
  tab.texts(css(`.blank[aria-pressed="true"] > small:first-child`))
}

// The suspect's replies, and then any stamps.
pub fn challenge(tab: BrowserTab, junction: Str) -> List<Text> {
  tab.click("Challenge the change at {junction}")
  tab.texts(css(".reply")) + tab.texts(css(".stamp"))
}

pub data Player { tab: BrowserTab, mystery: Mystery, desk: Desk, view: Placement = Placement {} }

// Opens the page with no save, which gives a fresh Constable 1.
pub fn Player.new() -> Player {
  tab = open_tab("/")
  tab.set_frame_rate(2)
  mystery = first_case()
  var player = Player { tab, mystery, desk: layout.tip_out(mystery, 1.3) }
  player.take_in_whole_desk()
  player
}

// Takes up a case that was left like this.
pub fn Player.at(mystery: Mystery, desk: Desk) -> Player {
  (number, rank) = (mystery.number, mystery.rank)
  tab = opened_with(Saved { number, rank, scraps: placings(desk), pile: desk.groups() })
  var player = Player { tab, mystery, desk }
  player.take_in_whole_desk()
  player
}

// Mends a fresh case by pressing H, and then tidies it.
pub fn Player.after_hints(mystery: Mystery) -> Player {
  var player = Player.at(mystery, layout.tip_out(mystery, 1.3))
  for _ in 0..2 * (mystery.basket.scraps.size - mystery.papers.size) { player.tab.press("h") }
  player.tab.press("t")
  player.catch_up()
  player
}

// Takes over the page's desk, after steps that the player didn't follow. All of it must be in view.
pub fn Player.catch_up(edit self) {
  @desk = @saved_desk()
  @take_in_whole_desk()
}

pub fn Player.take_in_whole_desk(edit self) { @take_in(@desk.groups()) }

pub fn Player.take_in(edit self, groups: [Int]) {
  box = @tab.bounding_box(canvas)
  @view = camera.framing(layout.extent(@desk, groups), Point(box.width, box.height))
  wait(1.5s)
}

// Where a point of a scrap's paper should be on the canvas.
pub fn Player.pixel(self, scrap: Int, point: Point) -> Point {
  @desk.pose_of(scrap).place(point) * @view.scale + Point(@view.x, @view.y)
}

pub fn Player.middle_of(self, scrap: Int) -> Point {
  @pixel(scrap, Bounds.around(@desk.basket.scraps[scrap].outline).middle())
}

pub fn Player.point_at(self, pixel: Point) { @tab.point_at(canvas, pixel.x, pixel.y) }
pub fn Player.color_at(self, pixel: Point) -> TestColor { @tab.color_at(canvas, pixel.x, pixel.y) }
pub fn Player.sees_paper_at(self, pixel: Point) -> Bool { @color_at(pixel).a == 255 }

pub fn Player.sees_glow_on(self, scrap: Int, seam: Int) -> Bool {
  color = @color_at(@pixel(scrap, @desk.basket.seams[seam].middle()))
  color.r < 100 and color.b > 230
}

pub fn Player.piece_count(self) -> Int {
  counts = @tab.name_of(canvas).words().list().filter_map(word => word.to_int())
  counts[0]
}

// Picks a scrap up, and holds it where its edge of a seam meets the other.
pub fn Player.offer(edit self, scrap: Int, seam: Int) {
  middle = @desk.basket.seams[seam].middle()
  pose = @desk.pose_of(scrap)
  shift = @desk.pose_of(@desk.partner(seam, scrap)).place(middle) - pose.place(middle)
  @point_at(@middle_of(scrap))
  @tab.pointer_down()
  @desk.raise(scrap)
  @desk.lay(scrap, pose.moved(shift))
  @point_at(@middle_of(scrap))
  wait(1s)
}

pub fn Player.let_go(edit self, scrap: Int) {
  @tab.pointer_up()
  _ = @desk.settle(scrap)
  wait(1s)
}

pub fn Player.click(self, pixel: Point) {
  @point_at(pixel)
  @tab.pointer_down()
  @tab.pointer_up()
  wait(1s)
}

// Drags a scrap or the bare desk. The player's own desk and view are left as they were.
pub fn Player.drag(self, from: Point, to: Point) {
  @point_at(from)
  @tab.pointer_down()
  @point_at(to)
  @tab.pointer_up()
}

// Whether the canvas has paper just inside this scrap's edge, all the way round.
pub fn Player.sees_scrap(self, scrap: Int) -> Bool {
  outline = @desk.basket.scraps[scrap].outline
  for i in 1..outline.size - 1 by outline.size / 8 {
    inside = outline[i] + (outline[i + 1] - outline[i - 1]).normal() * 12.0
    if outline.any(point => point.distance_to(inside) < 8.0) { continue }
    if encloses(outline, inside) and not @sees_paper_at(@pixel(scrap, inside)) { return false }
  }

  true
}

pub fn Player.flip(edit self, scrap: Int) {
  @tab.click("Flip")
  @desk.flip(scrap)
  wait(1s)
}

pub fn Player.tidy(edit self) {
  @tab.click("Tidy")
  box = @tab.bounding_box(canvas)
  layout.tidy(edit @desk, box.width / box.height)
  @take_in_whole_desk()
}

// The middle of a time, which is taken to be taped to its paper's first scrap. The measurements are
// the player's own, so that a tap doesn't trust the page's boxes.
pub fn Player.middle_of_cell(self, cell: Cell) -> Point {
  scrap = @desk.basket.first_scrap_of(cell.sheet().paper)
  down = 34.0 * F64(cell.row)
  if cell.is_altered {
    place = @mystery.alibi.alterations.find_where(it => it.is_for(cell.table, cell.column))
      else panic("that train isn't on the handbill")
    return @pixel(scrap, Point([253.0, 525.0, 347.0, 75.0][place], 243.5 + down))
  }

  x = 310.0 + 72.0 * F64(cell.column)
  y = [281.5, 311.5, 543.5, 573.5][cell.table] + down
  @pixel(scrap, Point(if cell.table % 2 == 0 { x } else { 680.0 - x }, y))
}

// Where a time such as "275 Thornbury 7.02" is on the canvas. It has to be readable and face up.
pub fn Player.time_at(self, printed: Str) -> Point {
  entry = @entry_of(printed)
  expect entry.is_on_show(@desk)
  @middle_of_cell(entry.cell)
}

fn Player.entry_of(self, printed: Str) -> Entry {
  cell = cell_of(printed, @mystery.alibi)
  entries.find_all(@mystery).first_where(it => it.cell == cell) else panic("{printed} is lost")
}

// Turns a time's paper over if need be, chooses a blank, and taps the time.
pub fn Player.note(edit self, label: Str, printed: Str) {
  entry = @entry_of(printed)
  scrap = entry.carriers[0]
  if @desk.pose_of(scrap).side != entry.side {
    @click(@middle_of(scrap))
    @flip(scrap)
  }

  @tab.click(blank(label))
  @click(@middle_of_cell(entry.cell))
}

pub fn Player.last_save(self) -> Saved { save_in(@tab) }

pub fn Player.saved_desk(self) -> Desk { @last_save().desk(@mystery) else panic("the save fits") }

pub fn Player.advice(self) -> Text { @tab.texts(css(".coach p"))[0] }

// Turns each of the timetable's scraps to match scrap 0, and carries it into place.
pub fn Player.mend_timetable(edit self) {
  for (scrap, seam) in [(1, 0), (2, 1), (3, 3), (4, 5), (5, 7)] {
    @click(@middle_of(scrap))
    if @desk.pose_of(scrap).side == :back { @flip(scrap) }
    while @desk.pose_of(scrap).turn != @desk.pose_of(0).turn {
      is_behind = @desk.pose_of(scrap).turn < @desk.pose_of(0).turn
      @tab.press(if is_behind { "e" } else { "q" })
      @desk.lay(scrap, @desk.pose_of(scrap).turned(if is_behind { 1 } else { -1 }))
    }

    @offer(scrap, seam)
    @let_go(scrap)
    @tidy()
  }
}

pub type Pointer = mouse | finger

// This lets no time pass, and lands on the knob if that's in the way.
pub fn Player.tap(self, pixel: Point, pointer: Pointer) {
  if pointer == :finger {
    @tab.finger_down(css(".blotter"), pixel.x, pixel.y)
    @tab.finger_up()
  } else {
    @tab.point_at(css(".blotter"), pixel.x, pixel.y)
    @tab.pointer_down()
    @tab.pointer_up()
  }
}

pub fn Player.double_tap(self, pixel: Point, pointer: Pointer) {
  @tap(pixel, pointer)
  wait(150ms)
  @tap(pixel, pointer)
  wait(1s)
}

// The scraps whose other side is up, on the page, from the one that the player has up.
pub fn Player.flipped_scraps(self) -> List<Int> {
  var flipped = List<Int>()
  for scrap, placed in @last_save().scraps {
    if placed.pose.side != @desk.pose_of(scrap).side { flipped.push(scrap) }
  }

  flipped
}
