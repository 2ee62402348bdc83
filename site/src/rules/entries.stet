// The times that survive in the timetable and on any handbill, and when each can be read.
import ./alibi { LegIndex }
import ./desk { Desk }
import ./evidence { is_evidence }
import ./geometry { Bounds, Point, overlaps }
import ./mystery { Mystery }
import ./paper { Cell, Meaning, Paper, Sheet, Side }
import ./proofreading {
  cell_in_force, is_announced, shows_alteration, timetable_arrival_cell, timetable_departure_cell,
}

// The box is measured on the front. The carriers are the scraps that have any part of the time or
// of its headings: its station's name, its train's number and, on the handbill, its dates.
pub type Entry {
  pub readonly cell: Cell,
  pub readonly side: Side,
  pub readonly box: Bounds,
  pub readonly carriers: List<Int>,
}

// The piece has some of this time, or of its headings.
spec fn has_part_of(piece: [Point], cell: Cell, paper: Paper) -> Bool {
  any mark in paper.marks {
    is_part_of(mark.meaning, cell) and overlaps(piece, paper.footprint(mark))
  }
}

spec fn is_part_of(meaning: Meaning, cell: Cell) -> Bool {
  match meaning {
    :time(its_cell) | :stop(its_cell) => its_cell == cell
    :station(table, row) => table == cell.table and row == cell.row
    :train(table, column) | :alteration(table, column) =>
      table == cell.table and column == cell.column
    else => false
  }
}

spec fn is_intact(cell: Cell, mystery: Mystery) -> Bool {
  mystery.rank.has_sheet(cell.sheet())
    and (any mark in mystery.paper_of(cell).marks { mark.meaning == :time(cell) })
    and every piece in mystery.torn(cell.sheet()).lost {
      not has_part_of(piece, cell, mystery.paper_of(cell))
    }
}

spec fn carries(scrap: Int, cell: Cell, mystery: Mystery) -> Bool {
  mystery.basket.scraps.get(scrap) is some(piece)
    and piece.paper == cell.sheet().paper
    and has_part_of(piece.outline, cell, mystery.paper_of(cell))
}

// None of the time or its headings is lost, and it's all taped together.
pub spec fn can_be_read(cell: Cell, mystery: Mystery, desk: Desk) -> Bool {
  opaque
  is_intact(cell, mystery) and every one in 0..desk.group_of.size {
    every other in 0..desk.group_of.size {
      if carries(one, cell, mystery) and carries(other, cell, mystery) {
        desk.are_joined(one, other)
      }
    }
  }
}

pub spec fn Entry.is_of(self, mystery: Mystery) -> Bool {
  opaque
  is_intact(@cell, mystery)
    and every scrap: Int { @carriers.has(scrap) == carries(scrap, @cell, mystery) }
}

// A time is left out if a lost edge took any of it, or of its headings.
pub fn find_all(mystery: Mystery) -> List<Entry> {
  claim every entry in result { entry.is_of(mystery) }
  claim every cell: Cell {
    if is_intact(cell, mystery) {
      any entry in result { entry.cell == cell }
    }
  }

  in_timetable = find_on(:timetable, mystery)
  if mystery.rank.has_handbill() {
    in_timetable + find_on(:handbill, mystery)
  } else {
    in_timetable
  }
}

fn find_on(sheet: Sheet, mystery: Mystery) -> List<Entry> {
  require mystery.rank.has_sheet(sheet)
  claim every entry in result { entry.is_of(mystery) }
  claim every cell: Cell {
    if cell.sheet() == sheet and is_intact(cell, mystery) {
      any entry in result { entry.cell == cell }
    }
  }

  torn = mystery.torn(sheet)
  prove every mark in torn.paper.marks {
    if mark.meaning is :time(cell) { cell.sheet() == sheet }
  }

  var entries = List<Entry>()
  for at, mark in torn.paper.marks {
    invariant every i in 0..at {
      if torn.paper.marks[i].meaning is :time(done) and is_intact(done, mystery) {
        any entry in entries { entry.cell == done }
      }
    }

    :time(cell) = mark.meaning else continue
    boxes = boxes_to_read(cell, torn.paper)
    if torn.lost.any(piece => boxes.any(box => overlaps(piece, box))) { continue }
    carriers = carriers_of(boxes, sheet.paper, mystery)
    entries.push(Entry { cell, side: mark.side, box: torn.paper.footprint(mark), carriers })
  }

  entries
}

// So `find_all` never leaves out a time that the journey needs.
pub proof fn the_journey_is_intact(mystery: Mystery, table: LegIndex) {
  claim is_intact(timetable_departure_cell(table, mystery.alibi), mystery)
  claim is_intact(timetable_arrival_cell(table, mystery.alibi), mystery)
  claim is_intact(
    cell_in_force(timetable_departure_cell(table, mystery.alibi), mystery.alibi),
    mystery,
  )
  claim is_intact(
    cell_in_force(timetable_arrival_cell(table, mystery.alibi), mystery.alibi),
    mystery,
  )

  // There's a step for each claim, though the prover could do without the arrival's.
  timetable_time_is_intact(mystery, timetable_departure_cell(table, mystery.alibi))
  timetable_time_is_intact(mystery, timetable_arrival_cell(table, mystery.alibi))
  new_time_is_intact(mystery, timetable_departure_cell(table, mystery.alibi))
  new_time_is_intact(mystery, timetable_arrival_cell(table, mystery.alibi))
}

proof fn timetable_time_is_intact(mystery: Mystery, cell: Cell) {
  spec alibi = mystery.alibi

  require cell == timetable_departure_cell(cell.table, alibi)
    or cell == timetable_arrival_cell(cell.table, alibi)

  claim is_intact(cell, mystery)

  prove every mark in mystery.timetable().marks {
    if is_part_of(mark.meaning, cell) { is_evidence(mark.meaning, alibi) }
  }
}

proof fn new_time_is_intact(mystery: Mystery, in_timetable: Cell) {
  spec alibi = mystery.alibi
  spec cell = cell_in_force(in_timetable, alibi)

  require in_timetable == timetable_departure_cell(in_timetable.table, alibi)
    or in_timetable == timetable_arrival_cell(in_timetable.table, alibi)

  claim if cell.is_altered { is_intact(cell, mystery) }

  if cell.is_altered and alibi.alteration_to(cell.table, cell.column) is some(alteration) {
    bill = mystery.torn(:handbill)
    prove alteration.includes_night(alibi.night)
    prove shows_alteration(bill, alteration, alibi, mystery.story.month)
    prove every mark in bill.paper.marks { is_announced(mark, alibi, mystery.story.month) }
    prove every mark in bill.paper.marks {
      if is_part_of(mark.meaning, cell) { is_evidence(mark.meaning, alibi) }
    }
  }
}

fn boxes_to_read(cell: Cell, paper: Paper) -> List<Bounds> {
  claim every piece: List<Point> {
    result.any(box => overlaps(piece, box)) == has_part_of(piece, cell, paper)
  }

  parts: List<Meaning> = [
    :time(cell),
    :station(cell.table, cell.row),
    :train(cell.table, cell.column),
    :stop(cell),
    :alteration(cell.table, cell.column),
  ]
  paper.marks.filter(mark => parts.has(mark.meaning)).map(mark => paper.footprint(mark))
}

fn carriers_of(boxes: [Bounds], paper: Int, mystery: Mystery) -> List<Int> {
  claim every scrap: Int {
    result.has(scrap)
      == (mystery.basket.scraps.get(scrap) is some(piece)
        and piece.paper == paper
        and boxes.any(box => overlaps(piece.outline, box)))
  }

  var carriers = List<Int>()
  for index, scrap in mystery.basket.scraps {
    if scrap.paper == paper and boxes.any(box => overlaps(scrap.outline, box)) {
      carriers.push(index)
    }
  }

  carriers
}

// A time proves nothing until it's taped to its headings.
pub fn Entry.is_readable(self, desk: Desk) -> Bool {
  claim every mystery: Mystery {
    if @is_of(mystery) and desk.group_of.size == mystery.basket.scraps.size {
      result == can_be_read(@cell, mystery, desk)
    }
  }

  @carriers.all(scrap => desk.are_joined(scrap, @carriers[0]))
}

pub fn Entry.is_on_show(self, desk: Desk) -> Bool {
  @is_readable(desk) and desk.pose_of(@carriers[0]).side == @side
}

pub fn Entry.spot_on(self, desk: Desk) -> Point { desk.pose_of(@carriers[0]).place(@box.middle()) }

// The time that's printed at a spot on the desk, on the side that's showing.
pub fn at_spot(entries: [Entry], desk: Desk, spot: Point) -> Entry? {
  scrap = try desk.scrap_at(spot)
  pose = desk.pose_of(scrap)
  entries.first_where(entry => {
    entry.carriers.has(scrap)
      and entry.side == pose.side
      and entry.box.grown(5.5).has(pose.locate(spot))
  })
}

// Whether the handbill shows a time at this spot that a lost edge has kept out of the entries.
pub fn is_spoiled_at(entries: [Entry], mystery: Mystery, desk: Desk, spot: Point) -> Bool {
  scrap = desk.scrap_at(spot) else return false
  (paper, pose) = (mystery.papers[desk.basket.scraps[scrap].paper].paper, desk.pose_of(scrap))
  paper.marks.any(mark => {
    mark.meaning is :time(cell)
      and cell.is_altered
      and mark.side == pose.side
      and paper.footprint(mark).has(pose.locate(spot))
      and not entries.any(entry => entry.cell == cell)
  })
}
