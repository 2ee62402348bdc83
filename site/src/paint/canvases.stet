// A browser wipes its canvases when its graphics are reset, and restores them empty, if at all.
import browser

pub type Condition = painted | empty | lost

// Wiping a canvas resets its pen too, and all of our painting leaves the pen transformed. Unlike
// the browser's events, that can be seen at any time, and leaves no listener to hold on to a
// canvas.
pub fn condition_of(canvas: HTMLCanvasElement) -> Condition {
  pen = canvas.get_context("2d") else return :lost
  if pen.supports("isContextLost") and pen.is_context_lost() { return :lost }
  if pen.get_transform().is_identity { :empty } else { :painted }
}
