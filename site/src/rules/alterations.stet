// Trains that run early or late for a few days, as a Superintendent's handbill announces.
import random { Rng }
import ./alibi { Change, LegIndex, change_count, leg_count }
import ./railway { Column, Leg, train_count }
import ./story { Night }

pub const alteration_count = 4

const shortest_month = 28

// The train is known by its place in the timetable. Its whole run is `delay` minutes later, or
// earlier if that's negative, on these days of the crime's month.
pub data Alteration { table: LegIndex, column: Column, first_day: Int, last_day: Int, delay: Int }
  where 1 <= first_day < last_day <= shortest_month and (3 <= delay <= 15 or -15 <= delay <= -3)

pub fn Alteration.is_for(self, table: Int, column: Int) -> Bool {
  @table == table and @column == column
}

// An alteration is in force if its dates include the night of the crime.
pub fn Alteration.includes_night(self, night: Int) -> Bool { @first_day <= night <= @last_day }

pub fn Alteration.dates(self, month: Str) -> Text { "{@first_day} to {@last_day} {month}" }

pub fn find(alterations: [Alteration], table: Int, column: Int) -> Alteration? {
  alterations.first_where(it => it.is_for(table, column))
}

// How much later than the timetable says the train of a leg ran that night.
pub fn delay_in_force(alterations: [Alteration], legs: [Leg], table: LegIndex, night: Int) -> Int {
  alteration = find(alterations, table, legs[table].column) else return 0
  if alteration.includes_night(night) { alteration.delay } else { 0 }
}

// The minutes from one train's arrival to the next one's departure, by the times in force.
pub fn wait_in_force(alterations: [Alteration], legs: [Leg], change: Change, night: Int) -> Int {
  departure =
    legs[change + 1].timetable_departure() + delay_in_force(alterations, legs, change + 1, night)
  departure - (legs[change].timetable_arrival() + delay_in_force(alterations, legs, change, night))
}

// Four different trains are altered. One or two of the suspect's have an alteration in force,
// another of them has one that isn't, and a train that the suspect didn't ride has one in force.
pub spec fn has_every_kind(alterations: [Alteration], legs: [Leg], night: Int) -> Bool {
  alterations.size == 4
    and are_for_different_trains(alterations)
    and 1 <= alterations.count(it => it.was_ridden(legs) and it.includes_night(night)) <= 2
    and (any it in alterations { it.was_ridden(legs) and not it.includes_night(night) })
    and any it in alterations { not it.was_ridden(legs) and it.includes_night(night) }
}

spec fn Alteration.was_ridden(self, legs: [Leg]) -> Bool { @column == legs[@table].column }

pub spec fn are_for_different_trains(alterations: [Alteration]) -> Bool {
  every later in 0..alterations.size {
    every earlier in 0..later {
      not alterations[earlier].is_for(alterations[later].table, alterations[later].column)
    }
  }
}

// The true lie is drawn first, so that the timetable's is no guide to it. Then handbills are drawn
// until one makes it so, and a test shows that one comes for every case number.
pub fn invent(edit rng: Rng, legs: [Leg], night: Night) -> List<Alteration> {
  require legs.size == leg_count
  claim has_every_kind(result, legs, night)
  claim any lie: Change { puts_lie_at(result, legs, lie, night) }

  lie: Change = rng.below(change_count)
  loop {
    drawn = draw(edit rng, legs, night)
    if puts_lie_at(drawn, legs, lie, night) { return drawn }
  }
}

// Only this connection is missed, none is a near thing, and it takes the handbill to show that.
fn puts_lie_at(drawn: [Alteration], legs: [Leg], lie: Change, night: Night) -> Bool {
  for change in 0..change_count {
    wait = wait_in_force(drawn, legs, change, night)
    is_clear = if change == lie { wait <= -3 } else { wait >= 4 }
    if not is_clear { return false }
  }

  delay_in_force(drawn, legs, lie, night) != 0 or delay_in_force(drawn, legs, lie + 1, night) != 0
}

// The alterations are shuffled, so that a place on the handbill says nothing about its kind.
fn draw(edit rng: Rng, legs: [Leg], night: Night) -> List<Alteration> {
  require legs.size == leg_count
  claim has_every_kind(result, legs, night)

  tables: List<LegIndex> = [0, 1, 2, 3]
  ridden = rng.sample(tables, 3).map(table => (table, legs[table].column))
  lines = rng.sample(tables, 2)
  others = [other_train(edit rng, lines[0], legs), other_train(edit rng, lines[1], legs)]
  (fourth, is_in_force) = if rng.chance(0.5) {
    (ridden[2], true)
  } else {
    (others[1], rng.chance(0.5))
  }

  var drawn: List<Alteration> = [
    alter(edit rng, ridden[0], night, true),
    alter(edit rng, ridden[1], night, false),
    alter(edit rng, others[0], night, true),
    alter(edit rng, fourth, night, is_in_force),
  ]

  prove are_for_different_trains(drawn)
  prove has_every_kind(drawn, legs, night)
  rng.shuffle(edit drawn)
  prove are_for_different_trains(drawn)
  drawn
}

fn other_train(edit rng: Rng, table: LegIndex, legs: [Leg]) -> (LegIndex, Column) {
  (table, (legs[table].column + rng.between(1, train_count - 1)) % train_count)
}

// Dates that miss the night miss it narrowly, so they have to be read with care.
fn alter(edit rng: Rng, train: (LegIndex, Column), night: Night, is_in_force: Bool) -> Alteration {
  claim result.is_for(train.0, train.1) and result.includes_night(night) == is_in_force

  span = rng.between(1, 4)
  first_day = if is_in_force {
    night - rng.between(0, span)
  } else if rng.chance(0.5) {
    night - rng.between(1, 3) - span
  } else {
    rng.between(night + 1, min(night + 3, shortest_month - span))
  }

  minutes = rng.between(3, 15)
  delay = if rng.chance(0.5) { minutes } else { -minutes }
  Alteration { table: train.0, column: train.1, first_day, last_day: first_day + span, delay }
}
