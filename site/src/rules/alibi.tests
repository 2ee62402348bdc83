import random
import ./mystery { Mystery }
import ./railway { clock }

fn alibi_of(seed: Int) -> Alibi {
  var rng = random.new(seed)
  Alibi.invent(edit rng, 10)
}

// On 10 March, trains 117, 230, 329 and 445 meet at Coldstead (6.46 and 6.52), Quendale (7.12 and
// 7.22) and Crowton (7.43 and 7.36). The alterations are to trains 329, 230, 234 and 406.
pub fn worked_example() -> Alibi {
  alterations: List<Alteration> = [
    Alteration { table: 2, column: 2, first_day: 10, last_day: 14, delay: -14 },
    Alteration { table: 1, column: 1, first_day: 5, last_day: 9, delay: -10 },
    Alteration { table: 1, column: 2, first_day: 7, last_day: 10, delay: 5 },
    Alteration { table: 3, column: 0, first_day: 9, last_day: 12, delay: 3 },
  ]

  Alibi { ..Mystery(99_999, :inspector).alibi, alterations }
}

expect clock(7 * 60 + 5) == "7.05"
expect clock(11 * 60 + 59) == "11.59"

test "each leg starts where the last one ended, and lines meet nowhere else" (seed: Int) {
  legs = alibi_of(seed).legs
  for change in 0..change_count {
    expect legs[change].destination() == legs[change + 1].origin()
  }

  expect Set.of(legs.flat_map(leg => leg.line.stations)).size == 17
}

test "no two trains have the same number" (seed: Int) {
  trains = alibi_of(seed).legs.flat_map(leg => leg.line.trains)
  expect Set.of(trains.map(train => train.number)).size == 20
}

test "trains run forward between one o'clock and midnight, and never overtake" (seed: Int) {
  for leg in alibi_of(seed).legs {
    for column, train in leg.line.trains {
      for row, time in train.times {
        expect 60 <= time < 12 * 60
        if row > 0 { expect train.times[row - 1] < time }
        if column > 0 { expect leg.line.trains[column - 1].times[row] < time }
      }
    }
  }
}

test "the journey is over before ten" (seed: Int) {
  expect alibi_of(seed).legs[3].timetable_arrival() < 10 * 60
}

test "the lie is about as likely at one change as at another" {
  alibis = List.filled_by(300, seed => alibi_of(seed))
  for change in 0..change_count {
    expect 75 <= alibis.count(alibi => alibi.wait_in_force(change) < 0) <= 125
  }
}
