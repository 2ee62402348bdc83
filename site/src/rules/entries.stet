// The times that survive in the timetable, and when each can be read.
import ./desk { Desk }
import ./geometry { Bounds, Point, overlaps }
import ./mystery { Mystery }
import ./paper { Cell, Meaning, Paper, Side }

// The box is measured on the front. The carriers are the scraps that have any part of the time, of
// its station's name or of its train's number.
pub data Entry { cell: Cell, side: Side, box: Bounds, carriers: List<Int> }

// A time is left out if a lost edge took any of it, of its station's name or of its train's number.
pub fn find_all(mystery: Mystery) -> List<Entry> {
  sheet = mystery.timetable()
  var entries = List<Entry>()
  for mark in sheet.marks {
    :time(cell) = mark.meaning else continue
    boxes = boxes_to_read(cell, sheet)
    if mystery.papers[0].lost.any(piece => boxes.any(box => overlaps(piece, box))) { continue }
    carriers = carriers_of(boxes, mystery)
    entries.push(Entry { cell, side: mark.side, box: sheet.footprint(mark), carriers })
  }

  entries
}

fn boxes_to_read(cell: Cell, sheet: Paper) -> List<Bounds> {
  parts: List<Meaning> = [
    :time(cell),
    :station(cell.table, cell.row),
    :train(cell.table, cell.column),
  ]
  sheet.marks.filter(mark => parts.has(mark.meaning)).map(mark => sheet.footprint(mark))
}

fn carriers_of(boxes: [Bounds], mystery: Mystery) -> List<Int> {
  var carriers = List<Int>()
  for index, scrap in mystery.basket.scraps {
    if scrap.paper == 0 and boxes.any(box => overlaps(scrap.outline, box)) { carriers.push(index) }
  }

  carriers
}

// A time proves nothing until it's taped to its station and its train.
pub fn Entry.is_readable(self, desk: Desk) -> Bool {
  @carriers.all(scrap => desk.are_joined(scrap, @carriers[0]))
}

pub fn Entry.is_on_show(self, desk: Desk) -> Bool {
  @is_readable(desk) and desk.pose_of(@carriers[0]).side == @side
}

// The time that's printed at a spot on the desk, on the side that's showing.
pub fn at_spot(entries: [Entry], desk: Desk, spot: Point) -> Entry? {
  scrap = try desk.scrap_at(spot)
  pose = desk.pose_of(scrap)
  entries.first_where(entry => {
    entry.carriers.has(scrap)
      and entry.side == pose.side
      and entry.box.grown(5.5).has(pose.locate(spot))
  })
}
