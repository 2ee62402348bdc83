// The scraps on the desk, and which of them are taped together.
//
// A scrap has no position of its own. It keeps the coordinates that it had in the whole paper, and
// its group has one pose for that paper. So taped scraps can't slip, and nor can their two sides.
import ./basket { Basket, Seam, was_shared }
import ./geometry { Bounds, Point, area, encloses }
import ./pose { Pose }

part burial

// How near two edges have to be for the tape to take.
const reach = 30.0

// A group is known by one of its scraps, so a function that takes a scrap takes a group too. `pile`
// runs from the bottom to the top.
pub type Desk {
  pub readonly basket: Basket,
  pub readonly group_of: List<Int>,
  poses: List<Pose>,
  pile: List<Int>,
}
  claim @group_of.size == @basket.scraps.size and @poses.size == @group_of.size
  claim every group in @group_of { 0 <= group < @group_of.size }
  // No scrap ever drops off the desk: it's in the pile, and so is the scrap that names its group.
  claim every scrap in 0..@group_of.size {
    @pile.has(scrap) and @group_of[@group_of[scrap]] == @group_of[scrap]
  }
  // No group ever mixes two papers.
  claim every scrap in 0..@group_of.size {
    @basket.scraps[scrap].paper == @basket.scraps[@group_of[scrap]].paper
  }
  // Only shared tears hold a group together: however it's split in two, a seam in it is cut.
  claim every part: Set<Int> {
    (every scrap in 0..@group_of.size { part.has(scrap) == part.has(@group_of[scrap]) })
      or any seam in @basket.seams {
        @group_of[seam.first] == @group_of[seam.second]
          and part.has(seam.first) != part.has(seam.second)
      }
  }
  // The scraps and their tears never change, and tape never comes off.
  claim every method { identical(@basket, old @basket) and @has_joins_of(old self) }

spec fn Desk.has_joins_of(self, before: Desk) -> Bool {
  @group_of.size == before.group_of.size and every one in 0..@group_of.size {
    every other in 0..@group_of.size {
      if before.are_joined(one, other) { @are_joined(one, other) }
    }
  }
}

pub fn Desk.new(take basket: Basket) -> Desk {
  claim identical(result.basket, basket)
  claim every scrap in 0..result.group_of.size { result.group_of[scrap] == scrap }

  loose = List.filled_by(basket.scraps.size, scrap => scrap)
  poses = basket.scraps.map(scrap => Pose { pivot: Bounds.around(scrap.outline).middle() })
  Desk { basket, group_of: loose, poses, pile: loose }
}

pub fn Desk.groups(self) -> List<Int> {
  claim every group in @group_of { result.has(group) }

  @pile.filter(scrap => @group_of[scrap] == scrap)
}

pub fn Desk.pose_of(self, scrap: Int) -> Pose { @poses[@group_of[scrap]] }

pub fn Desk.are_joined(self, one: Int, other: Int) -> Bool { @group_of[one] == @group_of[other] }

pub fn Desk.is_taped(self, seam: Seam) -> Bool { @are_joined(seam.first, seam.second) }

// Whether the seam has this scrap's group on one side, and another group on the other.
pub fn Desk.is_open_edge(self, seam: Seam, scrap: Int) -> Bool {
  @are_joined(seam.first, scrap) != @are_joined(seam.second, scrap)
}

// Whether a scrap's group has all that's left of its paper.
pub fn Desk.is_whole(self, scrap: Int) -> Bool {
  not @basket.seams.any(seam => @is_open_edge(seam, scrap))
}

pub fn Desk.members(self, scrap: Int) -> List<Int> {
  claim every other in 0..@group_of.size {
    if 0 <= scrap < @group_of.size { result.has(other) == @are_joined(scrap, other) }
  }

  @pile.filter(other => @are_joined(scrap, other))
}

// The points of all the outlines in a scrap's group.
pub fn Desk.points(self, scrap: Int) -> List<Point> {
  @members(scrap).flat_map(member => @basket.scraps[member].outline)
}

// The topmost scrap over a spot.
pub fn Desk.scrap_at(self, spot: Point) -> Int? {
  for group in reverse @groups() {
    point = @pose_of(group).locate(spot)
    for scrap in @members(group) {
      if encloses(@basket.scraps[scrap].outline, point) { return scrap }
    }
  }

  none
}

pub fn Desk.raise(edit self, scrap: Int) {
  claim @group_of == old @group_of

  group = @group_of[scrap]
  @pile.retain(other => other != group)
  @pile.push(group)
}

// Moves a scrap, with all that's taped to it.
pub fn Desk.lay(edit self, scrap: Int, pose: Pose) {
  claim @group_of == old @group_of

  @poses[@group_of[scrap]] = pose
}

pub fn Desk.flip(edit self, scrap: Int) {
  require 0 <= scrap < @group_of.size
  claim @group_of == old @group_of
  claim every other in 0..@group_of.size {
    if @are_joined(scrap, other) {
      is_turned_over((old self).pose_of(other), @pose_of(other), (old self).pose_of(scrap).at)
    } else {
      identical(@pose_of(other), (old self).pose_of(other))
    }
  }

  @lay(scrap, @pose_of(scrap).flipped())
}

// The other side shows, and each point is mirrored in the upright line through `axis`.
spec fn is_turned_over(before: Pose, after: Pose, axis: Point) -> Bool {
  after.side != before.side
    and identical(before.at, axis)
    and identical(after.at, axis)
    and every point: Point {
      identical(after.offset(point), Point(-before.offset(point).x, before.offset(point).y))
    }
}

// Tapes up one of the basket's seams, which is the only way that scraps are ever joined. The group
// of `anchor` stays where it is, if it's one of the two.
pub fn Desk.tape(edit self, index: Int, anchor: Int) {
  require 0 <= index < @basket.seams.size
  spec seam = old @basket.seams[index]
  claim was_shared(seam, @basket.scraps)
  claim @is_joined_along(seam, old self)
  claim @leaves_the_rest(seam.first, old self)

  first = @group_of[@basket.seams[index].first]
  second = @group_of[@basket.seams[index].second]
  (kept, moved) = if @group_of[anchor] == second { (second, first) } else { (first, second) }
  @group_of = @group_of.map(group => if group == moved { kept } else { group })
  @poses[kept] = @poses[kept].about(Bounds.around(@points(kept)).middle())
}

// The groups on the seam's two sides have become one, and nothing else is joined or parted.
spec fn Desk.is_joined_along(self, seam: Seam, before: Desk) -> Bool {
  every one in 0..@group_of.size {
    every other in 0..@group_of.size {
      @are_joined(one, other)
        == (before.are_joined(one, other)
          or (before.borders(seam, one) and before.borders(seam, other)))
    }
  }
}

// Outside this scrap's group, every scrap is in the group and the place that it was in before.
spec fn Desk.leaves_the_rest(self, scrap: Int, before: Desk) -> Bool {
  @group_of.size == before.group_of.size and every other in 0..@group_of.size {
    @are_joined(scrap, other)
      or (@group_of[other] == before.group_of[other]
        and identical(@pose_of(other), before.pose_of(other)))
  }
}

spec fn Desk.borders(self, seam: Seam, scrap: Int) -> Bool {
  @are_joined(scrap, seam.first) or @are_joined(scrap, seam.second)
}

// The seam is an open edge of this scrap's group. Its two sides are the same way up, within 15° of
// each other, and no more than 30 apart.
spec fn Desk.fits(self, seam: Seam, scrap: Int) -> Bool {
  (one, other) = (@pose_of(seam.first), @pose_of(seam.second))
  @borders(seam, scrap)
    and not @is_taped(seam)
    and one.side == other.side
    and (one.turn - other.turn).floor_mod(24) is 0 | 1 | 23
    and one.place(seam.middle()).distance_to(other.place(seam.middle())) <= 30.0
}

// A seam of this scrap's group whose two sides are close enough to tape.
pub fn Desk.fitting_seam(self, scrap: Int) -> Int? {
  require 0 <= scrap < @group_of.size
  claim if result is some(index) {
    0 <= index < @basket.seams.size and @fits(@basket.seams[index], scrap)
  } else {
    every seam in @basket.seams { not @fits(seam, scrap) }
  }

  @basket.seams.find_where(seam => {
    @is_open_edge(seam, scrap)
      and @pose_of(seam.first).lines_up_with(@pose_of(seam.second), seam.middle(), reach)
  })
}

// The scrap that's across an open edge from this scrap's group.
pub fn Desk.partner(self, index: Int, scrap: Int) -> Int {
  seam = @basket.seams[index]
  if @are_joined(seam.first, scrap) { seam.second } else { seam.first }
}

// Tapes a group to all that it fits, and says whether there was any.
pub fn Desk.settle(edit self, scrap: Int) -> Bool {
  require 0 <= scrap < @group_of.size
  claim result == any seam in old @basket.seams { (old self).fits(seam, scrap) }
  claim result == any seam in @basket.seams { @is_taped(seam) and not (old self).is_taped(seam) }
  claim result or identical(self, old self)
  claim every seam in @basket.seams { not @fits(seam, scrap) }
  claim @leaves_the_rest(scrap, old self)
  claim before Desk.tape(desk, index, _) {
    desk.basket.seams.get(index) is some(seam) and desk.fits(seam, scrap)
  }

  claim terminates

  var has_taped = false
  while @fitting_seam(scrap) is some(index) {
    invariant if has_taped {
      any seam in old @basket.seams { (old self).fits(seam, scrap) and @is_taped(seam) }
    }

    decreases @open_count(@basket.seams)

    spec before = self
    @close(index, scrap)

    // This seam is now taped and no other has come open, so the loop can't go on forever.
    proof taping_leaves_fewer_open(before, self, @basket.seams)
    has_taped = true
  }

  has_taped
}

spec fn Desk.open_count(self, seams: [Seam]) -> Int {
  seams.count(seam => @group_of.get(seam.first) != @group_of.get(seam.second))
}

proof fn taping_leaves_fewer_open(before: Desk, after: Desk, seams: [Seam]) {
  require after.has_joins_of(before)
  require every seam in seams { 0 <= seam.first < seam.second < after.group_of.size }
  claim after.open_count(seams) <= before.open_count(seams)
  claim if any seam in seams { after.is_taped(seam) and not before.is_taped(seam) } {
    after.open_count(seams) < before.open_count(seams)
  }

  if seams.size > 0 {
    taping_leaves_fewer_open(before, after, seams[..seams.size - 1])
  }
}

// Tapes up one of a group's open edges. The smaller group shifts to meet the larger, so that a
// crooked scrap doesn't tilt a half-finished paper. A finished one is set straight, to be read.
pub fn Desk.close(edit self, index: Int, scrap: Int) {
  require 0 <= index < @basket.seams.size and 0 <= scrap < @group_of.size
  require @is_open_edge(@basket.seams[index], scrap)
  claim @is_joined_along(old @basket.seams[index], old self)
  claim @leaves_the_rest(scrap, old self)

  partner = @partner(index, scrap)
  @tape(index, if @members(scrap).size > @members(partner).size { scrap } else { partner })
  if @is_whole(scrap) { @lay(scrap, Pose { ..@pose_of(scrap), turn: 0 }) }
  @raise(scrap)
}
