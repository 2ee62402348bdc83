// Draws a group of scraps. The pen has to be set to the coordinates of their paper.
import browser
import ../rules/paper { Side }
import ./cutouts { Cutout, silhouette }

// A shadow is measured in the canvas's own pixels, of which `height` is how far it falls.
pub fn shadow(pen: CanvasRenderingContext2D, pieces: [Cutout], height: F64) {
  pen.save()
  pen.shadow_color = "rgb(0 0 0 / 0.55)"
  pen.shadow_blur = 2.0 * height
  pen.shadow_offset_x = 0.4 * height
  pen.shadow_offset_y = height
  pen.fill_style = "#d9ccad"
  pen.fill(silhouette(pieces))
  pen.restore()
}

pub fn surface(pen: CanvasRenderingContext2D, pieces: [Cutout], side: Side) {
  pen.save()
  pen.clip(silhouette(pieces))
  pen.image_smoothing_quality = :medium
  pen.draw_image(pieces[0].face(side), 0, 0, pieces[0].sheet.width(), pieces[0].sheet.height())
  pen.fill_style = "rgb(253 248 234 / 0.9)"
  for piece in pieces { pen.fill(piece.fringe, :evenodd) }
  pen.restore()
}
