import json
import ./agreement { expect_agreement }
import ./levels { levels }
import ./model { Model }
import ./solver { shortest_win }

fn saved_and_resumed(journal: Journal) -> Journal {
  resume(journal.dipped, json.decode<List<Step>>(json.encode(journal.steps)))
}

// Turns at random seldom win, so a `good_turn` is one that the solver picks.
type Move = step(Step) | good_turn
type Moves = List<Move> where it.size <= 30

test "a try that's resumed after any steps agrees with a model that never left" (
  film: u8,
  moves: Moves,
) {
  set_time_limit(5m)
  level = levels[Int(film) % levels.size]
  var journal = Journal(level.dip()), model = Model(level)
  for move in moves {
    step: Step = match move {
      :step(chosen) => chosen
      :good_turn => {
        route = shortest_win(journal.attempt.game, level.par - model.board.turns) else continue
        :turn(route[0])
      }
    }

    _ = journal.add(step)
    follow(edit model, step)
    journal = saved_and_resumed(journal)
    if model.board.is_won() { model = Model(level) }
    expect_agreement(journal.attempt, model)
  }

  while not model.earlier.is_empty() {
    expect journal.add(:undo)
    model.undo()
    expect_agreement(journal.attempt, model)
  }
}

fn follow(edit model: Model, step: Step) {
  match step {
    :turn(side) => model.turn(Int(side))
    :undo => model.undo()
    :dip_again => model.dip_again()
    :hint => model.take_hint()
  }
}

// On Sunset, B matches, and D, A, D pops.
const impossible: List<List<Step>> = [
  [:turn(:a)],
  [:turn(:c), :turn(:e)],
  [:turn(:c), :undo, :undo],
  [:hint, :dip_again],
  [:turn(:d), :turn(:a), :turn(:d), :turn(:b)],
  [:turn(:d), :turn(:a), :turn(:d), :hint],
  [:turn(:b), :turn(:c)],
  [:turn(:b), :dip_again, :turn(:c)],
]

test "steps that couldn't have been played give way to a fresh dip" {
  sunset = levels[0].dip()
  expect resume(sunset, impossible[each(0..impossible.size)]) == Journal(sunset)
}

test "a match ends a try, unless it was undone" {
  sunset = levels[0].dip()
  expect resume(sunset, [:hint, :turn(:b)]) == Journal(sunset)
  expect resume(sunset, [:turn(:b), :undo]).attempt.effort.turns == 1
}

test "a try that has outrun Undo comes back with just the steps that it had left" {
  var journal = Journal(levels[0].dip())
  for _ in 0..600 { expect journal.add(:turn(:c)) and journal.add(:dip_again) }
  for _ in 0..10 { expect journal.add(:undo) }
  var resumed = saved_and_resumed(journal)
  for _ in 0..990 { expect resumed.add(:undo) }
  expect not resumed.add(:undo) and resumed.attempt.effort.turns == 600
}
