import ./mystery { Mystery }

const arrows = [Point(1.0, 0.0), Point(-1.0, 0.0), Point(0.0, 1.0), Point(0.0, -1.0)]

fn on_show(mystery: Mystery, desk: Desk) -> List<Entry> {
  entries.find_all(mystery).filter(entry => entry.is_on_show(desk))
}

// The times that no run of arrow keys leads to, from the one that the pencil starts on.
fn out_of_reach(times: [Entry], desk: Desk) -> List<Entry> {
  var reached = times.first_items(1).list(), tried = 0
  while tried < reached.size {
    for arrow in arrows {
      next = neighbor(times, reached[tried], arrow, desk) else continue
      if not reached.has(next) { reached.push(next) }
    }

    tried += 1
  }

  times.filter(entry => not reached.has(entry))
}

test "the arrows reach every time on a half-mended sheet that lies at 45°" {
  mystery = Mystery(29, :constable)
  var desk = Desk(mystery.basket)
  for seam in [0, 1] { desk.tape(seam, 0) }
  desk.lay(0, desk.pose_of(0).turned(3))
  times = on_show(mystery, desk).filter(entry => desk.are_joined(entry.carriers[0], 0))
  expect times.size == 15
  expect out_of_reach(times, desk).map(entry => entry.cell) == []
}
