// The canvas that shows the desk.
import browser
import ./camera
import ./game
import ./paint/cutouts
import ./paint/scraps
import ./rules/geometry { Point }

fn draw(canvas: HTMLCanvasElement) {
  pen = canvas.get_context("2d") else return
  camera.resize(Point(F64(canvas.client_width), F64(canvas.client_height)))
  game.show_all()
  canvas.width = camera.size.x
  canvas.height = camera.size.y
  all = cutouts.prepare(game.mystery)
  view = camera.placement
  for group in game.desk.groups() {
    pose = game.desk.pose_of(group)
    pen.set_transform(view.scale, 0, 0, view.scale, view.x, view.y)
    pen.translate(pose.at.x, pose.at.y)
    if pose.side == :back { pen.scale(-1, 1) }
    pen.rotate(pose.radians())
    pen.translate(-pose.pivot.x, -pose.pivot.y)
    pieces = game.desk.members(group).map(scrap => all[scrap])
    scraps.shadow(pen, pieces, 3.0)
    scraps.surface(pen, pieces, pose.side)
  }
}

pub view Stage() {
  <canvas id="desk" role="img" aria-label="The desk" on.mount={draw(element)}></canvas>
}
