import ./agreement { expect_agreement }
import ./levels { levels }
import ./model { Model }
import ./solver { shortest_win }

// Turns at random seldom win, so a `good_turn` is one that the solver picks.
type Step = turn(Side) | good_turn | undo | dip_again | hint
type Steps = List<Step> where it.size <= 40

test "any steps on any film agree with the model" (film: u8, steps: Steps) {
  set_time_limit(5m)
  level = levels[Int(film) % levels.size]
  var attempt = Attempt(level.dip()), model = Model(level)
  for step in steps {
    take_step(edit attempt, edit model, step)
    expect_agreement(attempt, model)
  }

  while not model.earlier.is_empty() {
    take_step(edit attempt, edit model, :undo)
    expect_agreement(attempt, model)
  }

  expect attempt.game == level.dip()
}

fn take_step(edit attempt: Attempt, edit model: Model, step: Step) {
  match step {
    :turn(side) => {
      expect attempt.turn(side) == model.board.allows(Int(side))
      model.turn(Int(side))
    }
    :good_turn => if shortest_win(attempt.game, model.level.par - model.board.turns)
        is some([side, ..]) {
      take_step(edit attempt, edit model, :turn(side))
    }
    :undo => {
      attempt.undo()
      model.undo()
    }
    :dip_again => {
      _ = attempt.dip_again()
      model.dip_again()
    }
    :hint => {
      _ = attempt.take_hint()
      model.take_hint()
    }
  }
}

test "Undo goes back a thousand steps, and Dip again still starts over beyond them" {
  var attempt = Attempt(levels[0].dip())
  for _ in 0..500 { expect attempt.turn(:c) and attempt.dip_again() }
  expect attempt.turn(:d)
  for _ in 0..1000 { attempt.undo() }
  expect attempt.game.lowest == :c and not attempt.can_undo()
  expect attempt.dip_again() and attempt.game == levels[0].dip()
}
