// Paints each side of a paper once, whole. The scraps are then cut from these pictures.
import browser
import math { tau }
import random
import ../rules/geometry { Bounds }
import ../rules/paper { Align, Ink, Mark, Paper, Side, Stock, Typeface, Words }
import ./engine

// Pixels to each unit of paper, which is enough to stay sharp when the player zooms in.
const sharpness = 2.5

const serif = `"Times New Roman", "Liberation Serif", serif`

table color_of(stock: Stock) -> Str {
  :newsprint  => "#ecdfc0"
  :green_card => "#b3cfa4"
  :pink_card  => "#eebdb2"
  :buff_card  => "#e9c677"
  :blue_card  => "#aec9d8"
  :lilac_bill => "#ddcdee"
}

table ink_color(ink: Ink) -> Str {
  :black => "#27211c"
  :red   => "#a8281e"
  :blue  => "#1f3d73"
  :blank => "#f1e6cb"
}

fn font(typeface: Typeface, size: F64) -> Text {
  match typeface {
    :roman => "{size}px {serif}"
    :bold => "bold {size}px {serif}"
    :italic => "italic {size}px {serif}"
    :gothic => "600 {size}px 'Gill Sans', 'Gill Sans MT', Arial, sans-serif"
    :stamped => "bold {size}px 'Courier New', monospace"
  }
}

pub data Faces { front: HTMLCanvasElement, back: HTMLCanvasElement }

pub fn Faces.new(paper: Paper) -> Faces {
  claim is_face_of(result.front, paper, :front) and is_face_of(result.back, paper, :back)

  Faces { front: paint_face(paper, :front), back: paint_face(paper, :back) }
}

spec fn is_face_of(picture: HTMLCanvasElement, paper: Paper, side: Side) -> Bool {
  any paint_face(painted, its_side) returned face {
    identical(painted, paper) and its_side == side and identical(face, picture)
  }
}

// Whitens the paper along a tear, but leaves the ink, so that no figure is wiped out.
pub fn Faces.fray(self, fringe: Path2D) {
  for canvas in [@front, @back] {
    pen = canvas.get_context("2d") else continue
    pen.global_composite_operation = :overlay
    pen.fill_style = "#e8e0d0"
    pen.fill(fringe, :evenodd)
  }
}

// Both pictures are in the front's coordinates. So the back's is in mirror writing, which comes
// right when a scrap is turned over.
fn paint_face(paper: Paper, side: Side) -> HTMLCanvasElement {
  // A face has its own side's print, and no more than a ghost of the other's.
  claim never uses write except [print_side]
  claim before print_side(_, printed, its_side, strength) {
    identical(printed, paper) and (its_side == side or strength < 0.05)
  }

  // Nothing is printed if the browser gives no pen.
  claim print_side never called
    or any print_side(_, _, its_side, strength) returned _ { its_side == side and strength > 0.9 }

  canvas = document.create_element("canvas")
  canvas.width = paper.width * sharpness
  canvas.height = paper.height * sharpness
  pen = canvas.get_context("2d") else return canvas
  pen.scale(sharpness, sharpness)
  pen.fill_style = color_of(paper.stock)
  fill_box(pen, paper.bounds())

  // Newsprint is thin enough for the other side to show through.
  if paper.stock == :newsprint { print_side(pen, paper, side.other(), 0.035) }
  print_side(pen, paper, side, 0.94)
  weather(pen, paper)
  if paper.stock == :newsprint { tea_ring(pen, paper) }
  canvas
}

fn print_side(pen: CanvasRenderingContext2D, paper: Paper, side: Side, strength: F64) {
  // Nothing is written but this side's words, each in its own box, and none of them is left out.
  claim before write(_, text, _, box) {
    any mark in paper.marks {
      mark.side == side
        and identical(mark.box, box)
        and (mark.says(text) or (mark.figure is :dots and text == "· · ·"))
    }
  }

  claim every mark in paper.marks {
    if mark.side == side and mark.figure is :words(words) {
      write(text: words.text, box: mark.box) called
    }
  }

  pen.save()
  if side == :back { pen.transform(-1, 0, 0, 1, paper.width, 0) }
  for mark in paper.marks {
    if mark.side != side { continue }
    pen.global_alpha = if mark.figure is :tint { 0.09 * strength } else { strength }
    print_mark(pen, mark)
  }

  pen.restore()
}

fn print_mark(pen: CanvasRenderingContext2D, mark: Mark) {
  pen.fill_style = ink_color(mark.ink)
  match mark.figure {
    :block | :tint => fill_box(pen, mark.box)
    :words(words) => print_words(pen, words, mark.box)
    :dots => print_words(pen, Words { text: "· · ·", typeface: :bold, align: :center }, mark.box)
    :engine => engine.draw(pen, mark.box, ink_color(:blank))
  }
}

fn print_words(pen: CanvasRenderingContext2D, words: Words, box: Bounds) {
  pen.font = font(words.typeface, box.height())
  write(pen, words.text, words.align, box)
}

// A claim can't name the browser's own calls, so all print has to go through this function.
// Keeping the words in their box, whatever the device's fonts, keeps them off the lost edges.
fn write(pen: CanvasRenderingContext2D, text: Str, align: Align, box: Bounds) {
  pen.text_align = if align == :left { :left } else { :center }
  x = if align == :left { box.left } else { box.middle().x }
  pen.fill_text(text, x, box.top + 0.82 * box.height(), max_width: box.width())
}

// Browns the margins, and flecks the paper and the ink.
fn weather(pen: CanvasRenderingContext2D, paper: Paper) {
  middle = paper.bounds().middle()
  tan = pen.create_radial_gradient(middle.x, middle.y, 0, middle.x, middle.y, middle.length())
  tan.add_color_stop(0.5, "rgb(140 90 30 / 0)")
  tan.add_color_stop(1, "rgb(140 90 30 / 0.2)")
  pen.fill_style = tan
  fill_box(pen, paper.bounds())

  var rng = random.new(0)
  for _ in 0..(paper.width * paper.height / 70.0).to_int_clamped() {
    pen.fill_style = if rng.chance(0.5) { "rgb(90 60 20 / 0.1)" } else { "rgb(255 248 225 / 0.2)" }
    (x, y) = (paper.width * rng.float(), paper.height * rng.float())
    pen.fill_rect(x, y, 0.5 + 1.8 * rng.float(), 0.5 + rng.float())
  }
}

// Someone stood a cup on the timetable, and it soaked through to both sides.
fn tea_ring(pen: CanvasRenderingContext2D, paper: Paper) {
  pen.stroke_style = "rgb(135 80 20 / 0.09)"
  pen.line_cap = :round
  for (weight, share) in [(3.0, 1.0), (7.0, 0.7), (11.0, 0.35)] {
    pen.line_width = weight
    pen.begin_path()
    pen.arc(0.68 * paper.width, 0.47 * paper.height, 104.0 - weight / 2.0, -share, share * tau)
    pen.stroke()
  }
}

fn fill_box(pen: CanvasRenderingContext2D, box: Bounds) {
  pen.fill_rect(box.left, box.top, box.width(), box.height())
}
