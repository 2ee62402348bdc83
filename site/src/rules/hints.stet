// What to tell a player who's stuck.
import ./desk { Desk }

// The longest seam that's still open, on the selected group if that has any.
pub fn choose(desk: Desk, selected: Int?) -> Int? {
  best = try desk.basket.seams.find_max_by(seam => {
    is_at_hand = selected is some(scrap) and desk.is_open_edge(seam, scrap)
    (not desk.is_taped(seam), is_at_hand, seam.points.size)
  })

  if desk.is_taped(desk.basket.seams[best]) { none } else { best }
}

// What has to be done next to close a seam.
pub type Step = flip | turn | slide

pub fn next_step(desk: Desk, index: Int) -> Step {
  seam = desk.basket.seams[index]
  (one, other) = (desk.pose_of(seam.first), desk.pose_of(seam.second))
  if one.side != other.side { return :flip }
  if one.is_turned_like(other) { :slide } else { :turn }
}
