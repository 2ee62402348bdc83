import random

fn alibi_of(seed: Int) -> Alibi {
  var rng = random.new(seed)
  Alibi.invent(edit rng)
}

fn true_cells(alibi: Alibi, change: Change) -> (Cell, Cell) {
  (before, after) = (alibi.legs[change], alibi.legs[change + 1])
  arrival = Cell { table: change, row: before.alights, column: before.column }
  (arrival, Cell { table: change + 1, row: after.boards, column: after.column })
}

pub fn put_to_suspect(edit notebook: Notebook, change: Change) {
  (arrival, departure) = true_cells(notebook.alibi, change)
  notebook.write(Blank { change, half: :arrival }, arrival)
  notebook.write(Blank { change, half: :departure }, departure)
  notebook.challenge(change)
}

test "just one of the three connections solves the case" (seed: Int) {
  solving = [0, 1, 2].count(change => {
    var notebook = Notebook(alibi_of(seed))
    put_to_suspect(edit notebook, change)
    notebook.is_solved()
  })

  expect solving == 1
}

test "the suspect says what's wrong with a misread time" (seed: Int, change: Change) {
  alibi = alibi_of(seed)
  (arrival, departure) = true_cells(alibi, change)
  other_train = Cell { ..departure, column: (departure.column + 1) % 5 }
  expect judge(alibi, change, departure, arrival) == :wrong_train(:arrival)
  expect judge(alibi, change, arrival, other_train) == :wrong_train(:departure)
  expect judge(alibi, change, Cell { ..arrival, row: 2 }, departure) == :wrong_station(:arrival)
  expect judge(alibi, change, arrival, Cell { ..departure, row: 2 }) == :wrong_station(:departure)
}

test "a repeated challenge counts once, and none counts after the case is solved" (seed: Int) {
  var notebook = Notebook(alibi_of(seed))
  for change in [0, 0, 1, 1, 2, 2] { put_to_suspect(edit notebook, change) }
  lie = notebook.broken_at() else panic("every connection was challenged")
  expect notebook.failed_challenges == lie

  notebook.write(Blank { change: lie, half: :arrival }, Cell { table: 0, row: 2, column: 0 })
  expect notebook.is_solved()
}

test "one time isn't enough for a challenge" {
  var notebook = Notebook(alibi_of(1))
  notebook.write(Blank { change: 0, half: :arrival }, true_cells(alibi_of(1), 0).0)
  notebook.challenge(0)
  expect notebook.notes[0].verdict is none and notebook.failed_challenges == 0
}
