// Which marks a detective needs, and how a paper is torn up without losing any of them.
import random { Rng }
import ./alibi { Alibi }
import ./geometry { Bounds, Outline, Point, encloses, is_clear_of }
import ./paper { Mark, Meaning, Paper, is_cell_in_force }
import ./railway { Leg }
import ./tearing

// Evidence is everything that it takes to check the whole alibi, and not just its weak point. That
// is what the tickets say, and the number, two stations and two times of each of the four trains.
// On a handbill, it's every train and its dates, and the journey's times in force with their
// stations.
pub fn is_evidence(meaning: Meaning, alibi: Alibi) -> Bool {
  // The timetable's evidence is checked against a list of its own, in `shows_ride`.
  claim if meaning == :booking { result }

  match meaning {
    :nothing => false
    :booking | :alteration(_, _) => true
    :station(table, row) => is_end_of(alibi.legs[table], row)
    :train(table, column) => column == alibi.legs[table].column
    :time(cell) | :stop(cell) => {
      leg = alibi.legs[cell.table]
      cell.column == leg.column
        and is_end_of(leg, cell.row)
        and (not cell.is_altered or is_cell_in_force(cell, alibi))
    }
  }
}

fn is_end_of(leg: Leg, row: Int) -> Bool { row == leg.boards or row == leg.alights }

// The piece has no evidence on either of its sides.
pub spec fn is_dispensable(piece: Outline, paper: Paper, alibi: Alibi) -> Bool {
  every mark in paper.marks {
    if is_evidence(mark.meaning, alibi) { is_clear_of(piece, paper.footprint(mark)) }
  }
}

// How roughly a paper is treated. Each lost edge is up to `reach` long.
pub data Damage { pieces: Int, lost_edges: Int, reach: F64 }

pub data Torn { paper: Paper, found: List<Outline>, lost: List<Outline> }

// No spot of the mark is on a lost piece, whichever side it's printed on.
pub spec fn Torn.keeps(self, mark: Mark) -> Bool {
  every piece in @lost {
    every spot: Point {
      not (mark.box.has(spot) and encloses(piece, @paper.seen_from_front(spot, mark.side)))
    }
  }
}

pub spec fn Torn.keeps_evidence(self, alibi: Alibi) -> Bool {
  opaque
  every mark in @paper.marks {
    if is_evidence(mark.meaning, alibi) { @keeps(mark) }
  }
}

pub fn tear_up(edit rng: Rng, take paper: Paper, alibi: Alibi, damage: Damage) -> Torn {
  claim identical(result.paper, paper)
  claim every piece in result.lost { is_dispensable(piece, result.paper, alibi) }
  claim result.keeps_evidence(alibi)

  needed = needed_boxes(paper, alibi)
  var rest = tearing.whole(paper.bounds()), lost = List<Outline>()
  for _ in 0..damage.lost_edges {
    if tearing.lose_edge(edit rng, edit rest, needed, damage.reach) is some(piece) {
      lost.push(piece)
    }
  }

  Torn { paper, found: tearing.shred(edit rng, rest, damage.pieces), lost }
}

fn needed_boxes(paper: Paper, alibi: Alibi) -> List<Bounds> {
  paper.marks.filter(mark => is_evidence(mark.meaning, alibi)).map(mark => paper.footprint(mark))
}
