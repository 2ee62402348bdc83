// Keeps the latest frame on the page's canvas, even if the browser wipes that or the print.
import browser
import ../rules/mystery { Mystery }
import ./canvases { condition_of }
import ./cutouts { Cutout }
import ./frame { Frame }

pub type Painter { canvas: HTMLCanvasElement, pieces: List<Cutout> }

pub fn Painter.new(canvas: HTMLCanvasElement, mystery: Mystery) -> Painter {
  Painter { canvas, pieces: cutouts.prepare(mystery) }
}

// Returns false if the browser is keeping a canvas back, so that nothing can be shown.
pub fn Painter.show(edit self, frame: Frame, mystery: Mystery, has_changed: Bool) -> Bool {
  match @damage() {
    :canvas_lost => return false
    :print_wiped => {
      @pieces = cutouts.prepare(mystery)
      @draw(frame, mystery)
    }
    :frame_wiped => @draw(frame, mystery)
    :unharmed => if has_changed { @draw(frame, mystery) }
  }

  true
}

// The worst comes first. The print is on canvases of its own, from which the pieces are cut.
type Damage = canvas_lost | print_wiped | frame_wiped | unharmed

fn Painter.damage(self) -> Damage {
  (of_frame, of_print) = (condition_of(@canvas), cutouts.pictures(@pieces).map(condition_of))
  if of_frame == :lost or of_print.has(:lost) { return :canvas_lost }
  if of_print.has(:empty) { return :print_wiped }
  if of_frame == :empty { :frame_wiped } else { :unharmed }
}

fn Painter.draw(self, frame: Frame, mystery: Mystery) {
  if @canvas.get_context("2d") is some(pen) { frame.draw(pen, mystery.basket, @pieces) }
}
