import random
import ./alibi { worked_example }
import ./detective { Detective, cell_of, true_cells }
import ./mystery { CaseNumber, Mystery }
import ./paper { Sheet }
import ./reader { Notice, Ride, what_survives }

fn alibi_of(seed: Int) -> Alibi {
  var rng = random.new(seed)
  Alibi.invent(edit rng, 10)
}

test "just one of the three connections solves the case" (number: CaseNumber) {
  fresh = Detective(Mystery(number, :constable))
  solving = [0, 1, 2].count(change => {
    var detective = copy fresh
    detective.put_to_suspect(change)
    detective.notebook.is_solved()
  })

  expect solving == 1
}

test "the suspect says what's wrong with a misread time" (seed: Int, change: Change) {
  alibi = alibi_of(seed)
  (arrival, departure) = true_cells(alibi, change)
  other_train = Cell { ..departure, column: (departure.column + 1) % 5 }
  expect judge(alibi, change, departure, arrival) == :wrong_train(:arrival)
  expect judge(alibi, change, arrival, other_train) == :wrong_train(:departure)
  expect judge(alibi, change, Cell { ..arrival, row: 2 }, departure) == :wrong_station(:arrival)
  expect judge(alibi, change, arrival, Cell { ..departure, row: 2 }) == :wrong_station(:departure)
}

test "a repeated challenge counts once, and none counts after the case is solved" (
  number: CaseNumber,
) {
  var detective = Detective(Mystery(number, :constable))
  for change in [0, 0, 1, 1, 2, 2] { detective.put_to_suspect(change) }
  lie = detective.notebook.broken_at() else panic("every connection was challenged")
  expect detective.notebook.failed_challenges == lie

  detective.note(Blank { change: lie, half: :arrival }, true_cells(detective.notebook.alibi, 0).1)
  expect detective.notebook.is_solved()
}

test "one time isn't enough for a challenge" {
  var detective = Detective(Mystery(1, :constable))
  detective.note(Blank { change: 0, half: :arrival }, true_cells(detective.notebook.alibi, 0).0)
  detective.notebook.challenge(0)
  expect detective.notebook.notes[0].verdict is none and detective.notebook.failed_challenges == 0
}

test "the notebook itself refuses a time that's torn from its station" {
  var detective = Detective(Mystery(1, :constable))
  detective.desk = Desk(detective.desk.basket)
  detective.put_to_suspect(1)
  expect detective.notebook == Notebook(detective.notebook.alibi)
}

fn verdict_on(change: Change, arrival: Str, departure: Str) -> Verdict {
  alibi = worked_example()
  judge(alibi, change, cell_of(arrival, alibi), cell_of(departure, alibi))
}

test verdict_on {
  2, "329 Crowton 7.43", "445 Crowton 7.36"     => :not_in_force(:arrival)
  2, "329 Crowton 7.29", "445 Crowton 7.36"     => :holds(7)
  0, "117 Coldstead 6.46", "230 Coldstead 6.42" => :not_in_force(:departure)
  0, "117 Coldstead 6.46", "230 Coldstead 6.52" => :holds(6)
  1, "234 Quendale 7.47", "329 Quendale 7.22"   => :wrong_train(:arrival)
  1, "230 Quendale 7.02", "329 Quendale 7.22"   => :not_in_force(:arrival)
  1, "230 Quendale 7.12", "329 Quendale 7.22"   => :not_in_force(:departure)
  1, "230 Quendale 7.12", "329 Quendale 7.08"   => :broken(4)

  // The first of several faults gets the reply.
  1, "234 Quendale 7.42", "329 Quendale 7.08"   => :wrong_train(:arrival)
  1, "230 Coldstead 6.42", "329 Quendale 7.08"  => :wrong_station(:arrival)
  1, "230 Quendale 7.02", "234 Quendale 7.47"   => :not_in_force(:arrival)
  1, "230 Quendale 7.12", "329 Crowton 7.43"    => :wrong_station(:departure)
}

// What a reader makes of the print that survives in a Superintendent's case.
data Reading {
  day: Int,
  rides: List<Ride>,
  notices: List<Notice>,
  seeming_lie: Int,
  lie: Int,
  proof: List<Text>,
}

fn reading_of(mystery: Mystery) -> Reading {
  (papers, day) = (mystery.papers.map(what_survives), mystery.story.day)
  rides = reader.journey(
    papers[Sheet.timetable.paper],
    papers[mystery.rank.sheet_count()..],
    mystery.scene(),
    day,
  )
  notices = reader.notices(papers[Sheet.handbill.paper])
  altered = rides.filter_map(ride => reader.as_altered(ride, notices, day))
  seeming_lie = reader.lie_in(rides) else panic("the timetable has no clear lie")
  lie = reader.lie_in(altered) else panic("the times in force have no clear lie")
  (before, after) = (altered[lie], altered[lie + 1])
  proof = [
    "{before.train} {before.to} {before.arrives}",
    "{after.train} {after.from} {after.leaves}",
  ]
  Reading { day, rides, notices, seeming_lie, lie, proof }
}

test "in 900 Superintendents' cases, a reader finds the lie, and nothing else gives it away" {
  set_time_limit(10m)
  var pairings = List.filled(9, 0), near_dates = Set<Text>(), telling_places = Set<Int>()
  for number in 1..=900 {
    mystery = Mystery(number, :superintendent)
    Reading { day, rides, notices, seeming_lie, lie, proof } = reading_of(mystery)
    expect rides.size == 4 and notices.size == 4 and mystery.torn(:handbill).lost.size > 0

    var detective = Detective(mystery)
    for half in Half.all {
      cell = cell_of(proof[Int(half)], mystery.alibi)
      detective.note(Blank { change: lie, half }, cell)
    }

    detective.notebook.challenge(lie)
    expect detective.notebook.broken_at() == lie

    pairings[3 * seeming_lie + lie] += 1
    var telling = 0
    for place, notice in notices {
      leg = rides.find_where(ride => ride.train == notice.train) else continue
      near_dates.add("begins {notice.first_day - day}")
      near_dates.add("ends {notice.last_day - day}")
      if notice.first_day <= day <= notice.last_day and lie <= leg <= lie + 1 {
        telling_places.add(place)
        telling += 1
      }
    }

    expect telling > 0
  }

  expect pairings.all(count => count >= 50) and telling_places.size == 4
  for dates in ["begins 0", "ends 0", "ends -1", "begins 1"] { expect near_dates.has(dates) }
}
