// A try, and the steps that made it. Only the steps are saved, and playing them again brings back
// all the rest. So no saved text can give a film, or a count, that play couldn't have reached.
import json { Json }
import ./attempt { Attempt }
import ./game { Game }
import ./shape { Side }

pub type Step = turn(Side) | undo | dip_again | hint
pub Step is Json

pub type Journal { dipped: Game, pub readonly steps: List<Step>, pub readonly attempt: Attempt }
  claim replayed(@dipped, @steps) == @attempt

pub fn Journal.new(take dipped: Game) -> Journal {
  claim result.dipped == dipped and result.steps.is_empty() and result.attempt == Attempt(dipped)

  Journal { dipped, steps: [], attempt: Attempt(dipped) }
}

// Takes a step and writes it down. Returns false if it would change nothing.
pub fn Journal.add(edit self, step: Step) -> Bool {
  spec before = old @attempt
  claim result == match step {
    :turn(side) => before.game.can_turn(side)
    :undo => before.can_undo()
    :dip_again => before.game.turns > 0 and before.game.outcome() != :matched
    :hint => before.game.outcome() == :playing and not before.effort.had_hint
  }

  claim result == (after_step(before, step) is not none)
  claim if result {
    after_step(before, step) == @attempt and @steps == old @steps + [step]
  } else {
    self == old self
  }

  claim @dipped == old @dipped

  // No step takes back a turn or a hint that was spent.
  claim @attempt.effort.turns >= before.effort.turns
  claim if before.effort.had_hint { @attempt.effort.had_hint }

  // A hint is noted whenever there's one to give, and changes neither the film nor the Undo steps.
  claim if step == :hint {
    @attempt.game == before.game
      and @attempt.after_undo().game == before.after_undo().game
      and (@attempt.effort.had_hint or @attempt.game.outcome() != :playing)
  }

  if not take_step(edit @attempt, step) { return false }
  @steps.push(step)
  true
}

// Carries on from some saved steps. If they end in a match, or couldn't have been played on this
// film, it's a fresh try.
pub fn resume(dipped: Game, steps: [Step]) -> Journal {
  claim result.dipped == dipped
  claim if replayed(dipped, steps) is some(end) and end.game.outcome() != :matched {
    result.steps == steps
  } else {
    result == Journal(dipped)
  }

  var journal = Journal(dipped)
  for at, step in steps {
    invariant journal.dipped == dipped and journal.steps == steps[..at]

    if not journal.add(step) {
      proof one_refusal_spoils_all(dipped, steps, at + 1)
      return Journal(dipped)
    }
  }

  if journal.attempt.game.outcome() == :matched { Journal(dipped) } else { journal }
}

// Leaving an unfinished try and coming back changes nothing: not the film, the Undo steps, the
// turns spent or the hint.
pub proof fn leaving_changes_nothing(journal: Journal) {
  require journal.attempt.game.outcome() != :matched
  claim resume(journal.dipped, journal.steps) == journal
}

fn take_step(edit attempt: Attempt, step: Step) -> Bool {
  match step {
    :turn(side) => attempt.turn(side)
    :undo => attempt.undo()
    // A dip after a match belongs to the next try.
    :dip_again => attempt.game.outcome() != :matched and attempt.dip_again()
    :hint => not attempt.effort.had_hint and attempt.take_hint()
  }
}

// A claim can't call `take_step` itself, since that edits its attempt.
fn after_step(take attempt: Attempt, step: Step) -> Attempt? {
  if take_step(edit attempt, step) { attempt } else { none }
}

// The try that some steps make, or none if one of them is refused.
spec fn replayed(dipped: Game, steps: [Step]) -> Attempt? {
  last = steps.last() else return Attempt(dipped)
  after_step(try replayed(dipped, steps[..steps.size - 1]), last)
}

proof fn one_refusal_spoils_all(dipped: Game, steps: [Step], count: Int) {
  require 0 <= count <= steps.size, replayed(dipped, steps[..count]) is none
  claim replayed(dipped, steps) is none

  if count < steps.size {
    one_refusal_spoils_all(dipped, steps[..steps.size - 1], count)
  }
}
