import random
import ./alibi { Alibi }
import ./mystery { Mystery, last_case }
import ./story { Story }

// This draws from the same stream as the Superintendent's case of that number.
fn alibi_of(number: Int) -> Alibi {
  var rng = random.stream(number, 3)
  story = Story.invent(edit rng)
  Alibi.invent(edit rng, story.day).altered(edit rng)
}

expect alibi_of(743) == Mystery(743, :superintendent).alibi

fn days_in(alteration: Alteration) -> Int { alteration.last_day - alteration.first_day + 1 }

// Whether the suspect rode its train, and whether it's in force.
fn kind_of(alteration: Alteration, alibi: Alibi) -> (Bool, Bool) {
  days = List.filled_by(days_in(alteration), i => alteration.first_day + i)
  (alibi.legs[alteration.table].column == alteration.column, days.has(alibi.night))
}

test "dates include both their ends, and no other day" {
  alteration = Alteration { table: 0, column: 0, first_day: 10, last_day: 14, delay: 3 }
  expect [9, 10, 14, 15].map(night => alteration.includes_night(night))
    == [false, true, true, false]
}

test "four different trains are altered, and there's one of each kind" (number: Int) {
  alibi = alibi_of(number)
  kinds = alibi.alterations.map(alteration => kind_of(alteration, alibi))
  expect kinds.size == 4 and Set.of(alibi.alterations.map(it => (it.table, it.column))).size == 4
  expect 1 <= kinds.count(kind => kind == (true, true)) <= 2
  expect kinds.count(kind => kind == (true, false)) == 1 and kinds.has((false, true))
}

test "each kind of alteration is about as likely in one place as in another" {
  alibis = List.filled_by(1000, number => alibi_of(number))
  for kind in [(true, true), (true, false), (false, true), (false, false)] {
    counts =
      [0, 1, 2, 3].map(place => alibis.count(it => kind_of(it.alterations[place], it) == kind))
    for count in counts { expect 0.17 < F64(count) / F64(counts.sum()) < 0.33 }
  }
}

test "every case finds alterations of two to five days, and its suspect is still in by ten" {
  set_time_limit(3m)
  for number in 1..=last_case {
    alibi = alibi_of(number)
    expect alibi.arrival_in_force(3) < 10 * 60
    for alteration in alibi.alterations { expect 2 <= days_in(alteration) <= 5 }
  }
}

test "Superintendent 1 has an alteration of two days, and one of five" {
  mystery = Mystery(1, :superintendent)
  found = mystery.alibi.alterations.map(it => {
    train = mystery.alibi.legs[it.table].line.trains[it.column].number
    "{train}, {it.dates(mystery.story.month)}, {days_in(it)} days"
  })

  expect found.has("441, 22 to 23 February, 2 days") and found.has("475, 21 to 25 February, 5 days")
}
