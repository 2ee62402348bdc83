import random
import ./detective { Detective, true_cells }
import ./mystery { CaseNumber, Mystery }

fn alibi_of(seed: Int) -> Alibi {
  var rng = random.new(seed)
  Alibi.invent(edit rng, 10)
}

test "just one of the three connections solves the case" (number: CaseNumber) {
  fresh = Detective(Mystery(number, :constable))
  solving = [0, 1, 2].count(change => {
    var detective = copy fresh
    detective.put_to_suspect(change)
    detective.notebook.is_solved()
  })

  expect solving == 1
}

test "the suspect says what's wrong with a misread time" (seed: Int, change: Change) {
  alibi = alibi_of(seed)
  (arrival, departure) = true_cells(alibi, change)
  other_train = Cell { ..departure, column: (departure.column + 1) % 5 }
  expect judge(alibi, change, departure, arrival) == :wrong_train(:arrival)
  expect judge(alibi, change, arrival, other_train) == :wrong_train(:departure)
  expect judge(alibi, change, Cell { ..arrival, row: 2 }, departure) == :wrong_station(:arrival)
  expect judge(alibi, change, arrival, Cell { ..departure, row: 2 }) == :wrong_station(:departure)
}

test "a repeated challenge counts once, and none counts after the case is solved" (
  number: CaseNumber,
) {
  var detective = Detective(Mystery(number, :constable))
  for change in [0, 0, 1, 1, 2, 2] { detective.put_to_suspect(change) }
  lie = detective.notebook.broken_at() else panic("every connection was challenged")
  expect detective.notebook.failed_challenges == lie

  detective.note(Blank { change: lie, half: :arrival }, true_cells(detective.notebook.alibi, 0).1)
  expect detective.notebook.is_solved()
}

test "one time isn't enough for a challenge" {
  var detective = Detective(Mystery(1, :constable))
  detective.note(Blank { change: 0, half: :arrival }, true_cells(detective.notebook.alibi, 0).0)
  detective.notebook.challenge(0)
  expect detective.notebook.notes[0].verdict is none and detective.notebook.failed_challenges == 0
}

test "the notebook itself refuses a time that's torn from its station" {
  var detective = Detective(Mystery(1, :constable))
  detective.desk = Desk(detective.desk.basket)
  detective.put_to_suspect(1)
  expect detective.notebook == Notebook(detective.notebook.alibi)
}
