// A player for the page's tests. It keeps a desk of its own in step with the page's, so that it
// knows where on the canvas to press and to look.
import test_tabs { BrowserTab, TestColor, css, open_tab, wait }
import extra/gestures { Placement }
import ./camera
import ./rules/desk { Desk }
import ./rules/geometry { Bounds, Point, encloses }
import ./rules/layout
import ./rules/mystery { Mystery }

pub fn first_case() -> Mystery { Mystery(1, :constable) }

pub const canvas = css("#desk")

pub data Player { tab: BrowserTab, desk: Desk, view: Placement = Placement {} }

pub fn Player.new() -> Player {
  tab = open_tab("/")
  tab.set_frame_rate(2)
  var player = Player { tab, desk: layout.tip_out(first_case(), 1.3) }
  player.take_in_whole_desk()
  player
}

pub fn Player.take_in_whole_desk(edit self) {
  box = @tab.bounding_box(canvas)
  @view = camera.framing(layout.extent(@desk, @desk.groups()), Point(box.width, box.height))
  wait(1.5s)
}

// Where a point of a scrap's paper should be on the canvas.
pub fn Player.pixel(self, scrap: Int, point: Point) -> Point {
  @desk.pose_of(scrap).place(point) * @view.scale + Point(@view.x, @view.y)
}

pub fn Player.middle_of(self, scrap: Int) -> Point {
  @pixel(scrap, Bounds.around(@desk.basket.scraps[scrap].outline).middle())
}

pub fn Player.point_at(self, pixel: Point) { @tab.point_at(canvas, pixel.x, pixel.y) }
pub fn Player.color_at(self, pixel: Point) -> TestColor { @tab.color_at(canvas, pixel.x, pixel.y) }
pub fn Player.sees_paper_at(self, pixel: Point) -> Bool { @color_at(pixel).a == 255 }

pub fn Player.sees_glow_on(self, scrap: Int, seam: Int) -> Bool {
  color = @color_at(@pixel(scrap, @desk.basket.seams[seam].middle()))
  color.r < 100 and color.b > 230
}

pub fn Player.piece_count(self) -> Int {
  counts = @tab.name_of(canvas).words().list().filter_map(word => word.to_int())
  counts[0]
}

// Picks a scrap up, and holds it where its edge of a seam meets the other.
pub fn Player.offer(edit self, scrap: Int, seam: Int) {
  middle = @desk.basket.seams[seam].middle()
  pose = @desk.pose_of(scrap)
  shift = @desk.pose_of(@desk.partner(seam, scrap)).place(middle) - pose.place(middle)
  @point_at(@middle_of(scrap))
  @tab.pointer_down()
  @desk.raise(scrap)
  @desk.lay(scrap, pose.moved(shift))
  @point_at(@middle_of(scrap))
  wait(1s)
}

pub fn Player.let_go(edit self, scrap: Int) {
  @tab.pointer_up()
  _ = @desk.settle(scrap)
  wait(1s)
}

pub fn Player.click(self, pixel: Point) {
  @point_at(pixel)
  @tab.pointer_down()
  @tab.pointer_up()
  wait(1s)
}

// Whether the canvas has paper just inside this scrap's edge, all the way round.
pub fn Player.sees_scrap(self, scrap: Int) -> Bool {
  outline = @desk.basket.scraps[scrap].outline
  for i in 1..outline.size - 1 by outline.size / 8 {
    inside = outline[i] + (outline[i + 1] - outline[i - 1]).normal() * 12.0
    if outline.any(point => point.distance_to(inside) < 8.0) { continue }
    if encloses(outline, inside) and not @sees_paper_at(@pixel(scrap, inside)) { return false }
  }

  true
}
