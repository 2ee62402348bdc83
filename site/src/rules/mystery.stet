// One whole case. Its number and its rank decide everything about it.
import random { Rng }
import ./alibi { Alibi, Change, LegIndex }
import ./basket { Basket, Scrap }
import ./evidence { Damage, Torn, is_dispensable, tear_up }
import ./handbill
import ./paper { Cell, Ink, Paper, Sheet, Stock }
import ./proofreading {
  alteration_survives, is_accurate, is_fair_ticket, is_ticket_for, is_true_handbill,
  new_time_reads_back, printed_time, printed_time_in_force, printed_timetable_wait,
  printed_wait_in_force, ride_survives, shows_alteration, shows_ride, times_read_back,
  timetable_arrival_cell, timetable_departure_cell,
}
import ./story { Story }
import ./tickets
import ./timetable

pub const last_case = 99_999
pub type CaseNumber = Int where 1 <= it <= last_case, "Case numbers run from 1 to 99999."

pub table Rank | title: Str | timetable_pieces: Int | ticket_pieces: Int | stale_tickets: Size
    | back_ink: Ink | handbill_pieces: Int {
  constable      | "Constable"      | 6  | 2 | 0 | :blue  | 0
  sergeant       | "Sergeant"       | 12 | 2 | 1 | :blue  | 0
  inspector      | "Inspector"      | 20 | 3 | 2 | :black | 0
  superintendent | "Superintendent" | 20 | 3 | 2 | :black | 6
}

pub fn Rank.has_handbill(self) -> Bool { @handbill_pieces > 0 }

pub fn Rank.has_sheet(self, sheet: Sheet) -> Bool { sheet == :timetable or @has_handbill() }

pub fn Rank.sheet_count(self) -> Int {
  if @has_handbill() { 2 } else { 1 }
}

const cards: List<Stock> = [:green_card, :pink_card, :buff_card, :blue_card]

// The sheets come first among the papers, and the rest are tickets.
pub type Mystery {
  pub readonly number: CaseNumber,
  pub readonly rank: Rank,
  pub readonly story: Story,
  pub readonly alibi: Alibi,
  pub readonly papers: List<Torn>,
  pub readonly basket: Basket,
}
  claim every torn in @papers {
    every piece in torn.lost { is_dispensable(piece, torn.paper, @alibi) }
  }
  claim every torn in @papers { torn.keeps_evidence(@alibi) }
  claim @papers.size >= @rank.sheet_count()
  claim every mark in @papers[Sheet.timetable.paper].paper.marks { is_accurate(mark, @alibi) }
  // What's left of the timetable shows the whole journey.
  claim every table: LegIndex { shows_ride(@papers[Sheet.timetable.paper], table, @alibi) }
  // Each ride has a ticket of that night, and no other train has one.
  claim every leg in @alibi.legs {
    any i in @rank.sheet_count()..@papers.size {
      is_ticket_for(@papers[i].paper, leg, @story.day, @story)
    }
  }
  claim every i in @rank.sheet_count()..@papers.size {
    is_fair_ticket(@papers[i].paper, @alibi, @story)
  }
  // By the timetable's printed times, exactly one connection is impossible, and none is a near
  // thing.
  claim any lie: Change {
    every change: Change {
      printed_timetable_wait(@papers[Sheet.timetable.paper].paper, change, @alibi) is some(wait)
        and if change == lie { wait <= -3 } else { wait >= 4 }
    }
  }
  // A Superintendent's case has alterations and their handbill, and no other has either.
  claim @alibi.night == @story.day
  claim @alibi.alterations.size == (if @rank == :superintendent { 4 } else { 0 })
  claim if @rank == :superintendent {
    is_true_handbill(@papers[Sheet.handbill.paper], @alibi, @story.month)
  }
  claim are_found_pieces(@basket.scraps, @papers)

// Every piece that was found is among the scraps, under its own paper, and nothing else is.
spec fn are_found_pieces(scraps: [Scrap], papers: [Torn]) -> Bool {
  opaque
  (every paper, torn in papers {
    every outline in torn.found {
      any scrap in scraps { scrap.paper == paper and identical(scrap.outline, outline) }
    }
  })
    and every scrap in scraps {
      0 <= scrap.paper < papers.size
        and any outline in papers[scrap.paper].found { identical(scrap.outline, outline) }
    }
}

pub fn Mystery.new(number: CaseNumber, rank: Rank) -> Mystery {
  var rng = random.stream(number, Int(rank))
  story = Story.invent(edit rng)
  unaltered = Alibi.invent(edit rng, story.day)
  alibi = if rank.has_handbill() { unaltered.altered(edit rng) } else { unaltered }

  var papers: List<Torn> = [torn_timetable(edit rng, story, alibi, rank)]
  if rank.has_handbill() { papers.push(torn_handbill(edit rng, story, alibi, rank)) }
  to_ticket = Damage { pieces: rank.ticket_pieces, lost_edges: 1, reach: 110.0 }
  for ticket in print_tickets(edit rng, story, alibi, rank) {
    invariant every torn in papers { torn.keeps_evidence(alibi) }
    invariant every torn in papers {
      every piece in torn.lost { is_dispensable(piece, torn.paper, alibi) }
    }

    papers.push(tear_up(edit rng, ticket, alibi, to_ticket))
  }

  basket = Basket(found_scraps(papers))
  Mystery { number, rank, story, alibi, papers, basket }
}

fn torn_timetable(edit rng: Rng, story: Story, alibi: Alibi, rank: Rank) -> Torn {
  claim result.keeps_evidence(alibi)
  claim every piece in result.lost { is_dispensable(piece, result.paper, alibi) }
  claim every mark in result.paper.marks { is_accurate(mark, alibi) }
  claim every table: LegIndex { shows_ride(result, table, alibi) } by {
    ride_survives(result, table, alibi)
  }

  claim every change: Change {
    printed_timetable_wait(result.paper, change, alibi)
      == some(alibi.legs[change + 1].timetable_departure() - alibi.legs[change].timetable_arrival())
  } by {
    times_read_back(result.paper, change, alibi)
    times_read_back(result.paper, change + 1, alibi)
  }

  damage = Damage { pieces: rank.timetable_pieces, lost_edges: 4, reach: 340.0 }
  tear_up(edit rng, timetable.print(story, alibi, rank.back_ink), alibi, damage)
}

fn torn_handbill(edit rng: Rng, story: Story, alibi: Alibi, rank: Rank) -> Torn {
  require alibi.alterations.size == 4
  claim result.keeps_evidence(alibi)
  claim every piece in result.lost { is_dispensable(piece, result.paper, alibi) }
  claim is_true_handbill(result, alibi, story.month) by {
    prove every alteration in alibi.alterations {
      shows_alteration(result, alteration, alibi, story.month)
    } by {
      alteration_survives(result, alteration, alibi, story.month)
    }
  }

  damage = Damage { pieces: rank.handbill_pieces, lost_edges: 3, reach: 240.0 }
  tear_up(edit rng, handbill.print(story, alibi), alibi, damage)
}

// The tickets are shuffled so that a card's color says nothing about its leg, or whether it's
// stale.
fn print_tickets(edit rng: Rng, story: Story, alibi: Alibi, rank: Rank) -> List<Paper> {
  claim every leg in alibi.legs {
    any card in result { is_ticket_for(card, leg, story.day, story) }
  }

  claim every card in result { is_fair_ticket(card, alibi, story) }

  var issued = tickets.issue(edit rng, alibi, story.day, rank.stale_tickets)
  rng.shuffle(edit issued)
  List.filled_by(issued.size, i => issued[i].print(story, cards[i % cards.size]))
}

fn found_scraps(papers: [Torn]) -> List<Scrap> {
  claim are_found_pieces(result, papers)

  var scraps = List<Scrap>()
  for paper, torn in papers {
    for outline in torn.found { scraps.push(Scrap { paper, outline }) }
  }

  scraps
}

// The case is judged by the times in force as they're printed. By those, exactly one connection is
// impossible, and none is a near thing.
pub proof fn one_lie_is_printed(mystery: Mystery) {
  claim every change: Change {
    printed_wait_in_force(mystery.papers, change, mystery.alibi)
      == some(mystery.alibi.wait_in_force(change))
  }

  claim any lie: Change {
    every change: Change {
      printed_wait_in_force(mystery.papers, change, mystery.alibi) is some(wait)
        and if change == lie { wait <= -3 } else { wait >= 4 }
    }
  }

  ride_reads_back(mystery, 0)
  ride_reads_back(mystery, 1)
  ride_reads_back(mystery, 2)
  ride_reads_back(mystery, 3)
}

proof fn ride_reads_back(mystery: Mystery, table: LegIndex) {
  spec alibi = mystery.alibi
  claim printed_time_in_force(mystery.papers, timetable_departure_cell(table, alibi), alibi)
    == some(alibi.departure_in_force(table))
  claim printed_time_in_force(mystery.papers, timetable_arrival_cell(table, alibi), alibi)
    == some(alibi.arrival_in_force(table))

  leg = alibi.legs[table]
  if alibi.alteration_to(table, leg.column) is some(alteration) {
    new_time_reads_back(mystery.torn(:handbill), alibi, mystery.story.month, alteration, leg.boards)
    new_time_reads_back(
      mystery.torn(:handbill),
      alibi,
      mystery.story.month,
      alteration,
      leg.alights,
    )
  }

  prove printed_time(mystery.timetable(), timetable_departure_cell(table, alibi))
    == some(leg.timetable_departure())
  prove printed_time(mystery.timetable(), timetable_arrival_cell(table, alibi))
    == some(leg.timetable_arrival())
}

pub fn Mystery.torn(self, sheet: Sheet) -> read Torn {
  require @rank.has_sheet(sheet)

  @papers[sheet.paper]
}

pub fn Mystery.timetable(self) -> read Paper { @torn(:timetable).paper }

pub fn Mystery.paper_of(self, cell: Cell) -> read Paper { @torn(cell.sheet()).paper }

// In a case with no handbill, a ticket has its position among the papers.
pub fn Mystery.is_scrap_of(self, scrap: Int, sheet: Sheet) -> Bool {
  @rank.has_sheet(sheet) and @basket.scraps[scrap].paper == sheet.paper
}

// The crime was in the town that the suspect claims to have left.
pub fn Mystery.scene(self) -> Text { @alibi.legs[0].origin() }

pub fn Mystery.title(self) -> Text { "The {@scene()} {@story.loot.name}" }
