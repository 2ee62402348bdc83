// One frame of the desk.
import browser
import extra/gestures { Placement }
import ../rules/basket { Basket, Seam }
import ../rules/entries { Entry }
import ../rules/geometry { Point }
import ./cutouts { Cutout }
import ./pencil { Marking }
import ./scraps
import ./sprite { Sprite }

// All that can differ from one frame to the next, so that an equal one needn't be drawn. There's a
// sprite for each scrap, and `pile` has the scraps of each group, from the bottom up.
pub data Frame {
  size: Point,
  pixel_ratio: F64,
  camera: Placement,
  sprites: List<Sprite>,
  pile: List<List<Int>>,
  selected: Int?,
  glowing_seam: Int?,
  markings: List<(Marking, Entry)>,
}

pub fn Frame.draw(self, pen: CanvasRenderingContext2D, basket: Basket, cutouts: [Cutout]) {
  @clear(pen)
  for group in @pile {
    @draw_group(pen, group, cutouts)
    for seam in basket.seams {
      if group.has(seam.first) and group.has(seam.second) { @draw_tape(pen, seam) }
    }

    @draw_markings(pen, group)
  }

  if @glowing_seam is some(index) { @draw_glow(pen, basket.seams[index]) }
}

fn Frame.clear(self, pen: CanvasRenderingContext2D) {
  canvas = pen.canvas
  width = (@size.x * @pixel_ratio).round().to_int_clamped()
  height = (@size.y * @pixel_ratio).round().to_int_clamped()
  if canvas.width != width { canvas.width = width }
  if canvas.height != height { canvas.height = height }
  pen.reset_transform()
  pen.clear_rect(0, 0, width, height)
}

// Scraps that have come to rest together are drawn as one, since that's quicker.
fn Frame.draw_group(self, pen: CanvasRenderingContext2D, group: [Int], cutouts: [Cutout]) {
  runs = group.chunks_by(scrap => @sprites[scrap])
  is_selected = group.any(scrap => @selected == scrap)
  for run in runs {
    pieces = run.map(scrap => cutouts[scrap])
    @enter(pen, run[0])
    scraps.shadow(pen, pieces, (2.5 + 8.0 * @sprites[run[0]].lift) * @pixel_ratio)
    if is_selected { scraps.halo(pen, pieces, 4.0 / @camera.scale) }
  }

  for run in runs {
    @enter(pen, run[0])
    scraps.surface(pen, run.map(scrap => cutouts[scrap]), @sprites[run[0]].side())
  }
}

// The tape goes on once the two edges have met.
fn Frame.draw_tape(self, pen: CanvasRenderingContext2D, seam: Seam) {
  middle = seam.middle()
  gap = @sprites[seam.first].place(middle).distance_to(@sprites[seam.second].place(middle))
  if gap > 2.0 { return }
  @enter(pen, seam.first)
  scraps.tape(pen, seam)
}

fn Frame.draw_markings(self, pen: CanvasRenderingContext2D, group: [Int]) {
  for (marking, entry) in @markings {
    scrap = entry.carriers[0]
    if not group.has(scrap) or @sprites[scrap].side() != entry.side { continue }
    @enter(pen, scrap)
    pencil.draw(pen, marking, entry.box)
  }
}

fn Frame.draw_glow(self, pen: CanvasRenderingContext2D, seam: Seam) {
  for scrap in [seam.first, seam.second] {
    @enter(pen, scrap)
    scraps.glow(pen, seam, 3.5 / @camera.scale)
  }
}

// Sets the pen to the coordinates of a scrap's paper.
fn Frame.enter(self, pen: CanvasRenderingContext2D, scrap: Int) {
  sprite = @sprites[scrap]
  pen.set_transform(@pixel_ratio, 0, 0, @pixel_ratio, 0, 0)
  pen.transform(@camera.scale, 0, 0, @camera.scale, @camera.x, @camera.y)
  pen.transform(sprite.facing, 0, 0, 1, sprite.at.x, sprite.at.y)
  pen.rotate(sprite.radians)
  pen.translate(-sprite.pivot.x, -sprite.pivot.y)
}
