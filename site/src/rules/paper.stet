// A paper and what's printed on its two sides.
import ./alibi { Alibi, LegIndex }
import ./alterations { Alteration }
import ./geometry { Bounds, Point }
import ./railway { Column, Row }

pub type Side = front | back

pub fn Side.other(self) -> Side {
  if self == :front { :back } else { :front }
}

pub type Stock = newsprint | green_card | pink_card | buff_card | blue_card | lilac_bill

// Words in `blank` are left unprinted in a block of ink.
pub type Ink = black | red | blue | blank
pub type Typeface = roman | bold | italic | gothic | stamped
pub type Align = left | center

// The words are as tall as their mark's box, and are squeezed if they'd be wider than it.
pub data Words { text: Text, typeface: Typeface, align: Align }

pub type Figure = words(Words) | block | tint | dots | engine

// A sheet is a paper that has times on it, which a ticket doesn't. `paper` is its position among
// the papers of a case that has it.
pub table Sheet | paper: Int {
  timetable     | 0
  handbill      | 1
}

pub fn Sheet.other(self) -> Sheet {
  if self == :timetable { :handbill } else { :timetable }
}

// One place in the timetable, which has a table for each leg of the journey. An altered cell is
// the same train at the same station, on the handbill.
pub data Cell { table: LegIndex, row: Row, column: Column, is_altered: Bool = false }

pub fn Cell.sheet(self) -> Sheet {
  if @is_altered { :handbill } else { :timetable }
}

pub fn time_in(cell: Cell, alibi: Alibi) -> Int {
  in_timetable = alibi.legs[cell.table].line.trains[cell.column].times[cell.row]
  if cell.is_altered { in_timetable + alteration_in(cell, alibi).delay } else { in_timetable }
}

pub fn alteration_in(cell: Cell, alibi: Alibi) -> Alteration {
  alibi.alteration_to(cell.table, cell.column) else panic("the handbill has only altered trains")
}

pub fn is_cell_in_force(cell: Cell, alibi: Alibi) -> Bool {
  cell.is_altered == alibi.ran_by_handbill(cell.table, cell.column)
}

pub fn train_in(cell: Cell, alibi: Alibi) -> Int {
  alibi.legs[cell.table].line.trains[cell.column].number
}

pub fn station_in(cell: Cell, alibi: Alibi) -> Text {
  alibi.legs[cell.table].line.stations[cell.row]
}

// What a mark tells a detective. On the handbill, an `alteration` is a train's number or its dates,
// and a `stop` is the station beside one of its times.
pub type Meaning =
  | nothing
  | station(table: LegIndex, row: Row)
  | train(table: LegIndex, column: Column)
  | time(Cell)
  | booking
  | alteration(table: LegIndex, column: Column)
  | stop(Cell)

// The box is measured on the mark's own side, as someone who's reading that side sees it.
pub data Mark { side: Side, box: Bounds, figure: Figure, ink: Ink, meaning: Meaning = :nothing }

pub spec fn Mark.says(self, text: [u8]) -> Bool { @figure is :words(words) and words.text == text }

pub data Paper { width: F64, height: F64, stock: Stock, marks: List<Mark> } where width.is_finite()

pub fn Paper.bounds(self) -> Bounds { Bounds(0.0, 0.0, @width, @height) }

// Tears are measured on the front. This is where a mark lies from there, seen through the paper if
// it's on the back.
pub fn Paper.footprint(self, mark: Mark) -> Bounds {
  claim every spot: Point {
    if mark.box.has(spot) { result.has(@seen_from_front(spot, mark.side)) }
  }

  box = mark.box
  match mark.side {
    :front => box
    :back => Bounds { ..box, left: @width - box.right, right: @width - box.left }
  }
}

// A paper is turned over from left to right.
pub spec fn Paper.seen_from_front(self, spot: Point, side: Side) -> Point {
  if side == :back { Point(@width - spot.x, spot.y) } else { spot }
}

// Collects the marks of one side.
pub data Press { side: Side, ink: Ink, marks: List<Mark> = [] }

pub fn Press.words(
  edit self,
  text: Str,
  box: Bounds,
  typeface: Typeface,
  align: Align = :center,
  ink: Ink? = none,
  meaning: Meaning = :nothing,
) {
  figure = Figure.words(Words { text, typeface, align })
  @marks.push(Mark { side: @side, box, figure, ink: ink else @ink, meaning })
}

pub fn Press.figure(edit self, figure: Figure, box: Bounds, ink: Ink? = none) {
  @marks.push(Mark { side: @side, box, figure, ink: ink else @ink })
}

pub fn Press.frame(edit self, box: Bounds, weight: F64, ink: Ink? = none) {
  @figure(:block, Bounds { ..box, bottom: box.top + weight }, ink: ink)
  @figure(:block, Bounds { ..box, top: box.bottom - weight }, ink: ink)
  @figure(:block, Bounds { ..box, right: box.left + weight }, ink: ink)
  @figure(:block, Bounds { ..box, left: box.right - weight }, ink: ink)
}
