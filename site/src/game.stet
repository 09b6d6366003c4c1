// One position of play: which turns are allowed from it, and whether it has ended.
import ./film { Film, Thickness, pooled, total }
import ./shape { Side }

pub type Outcome = playing | matched | burst

pub type Game {
  pub readonly dipped: Film,
  pub readonly film: Film,
  pub readonly target: List<Thickness>,
  pub readonly lowest: Side,
  pub readonly turns: Int,
}
  // However it has been turned, the film and each of its pools hold what they were dipped with.
  claim total(@film.patches) == total(@dipped.patches)
  claim every pool: u8 { pooled(@film.patches, pool) == pooled(@dipped.patches, pool) }
  // The wand and its threads stay as they were dipped.
  claim @film.shape == @dipped.shape and @film.patches.size == @dipped.patches.size
  claim every i, patch in @film.patches {
    patch.spot == @dipped.patches[i].spot and patch.pool == @dipped.patches[i].pool
  }
  claim @target.size == @film.patches.size
  claim @turns >= 0 and Int(@lowest) < @film.shape.side_count

pub fn Game.new(take film: Film, take target: List<Thickness>) -> Game {
  require target.size == film.patches.size
  claim result.dipped == film and result.film == film and result.target == target
  claim result.lowest == :a and result.turns == 0

  Game { dipped: film, film, target, lowest: :a, turns: 0 }
}

pub fn Game.outcome(self) -> Outcome {
  spec has_empty_patch = any patch in @film.patches { patch.thickness == 0 }
  spec is_same = every i in 0..@target.size { @film.patches[i].thickness == @target[i] }
  claim (result == :burst) == has_empty_patch
  claim (result == :matched) == (is_same and not has_empty_patch)

  if @film.is_burst() { return :burst }
  if @film.thicknesses() == @target { :matched } else { :playing }
}

pub fn Game.matched_count(self) -> Int {
  claim result == range_list(0, @target.size).count(i => @film.patches[i].thickness == @target[i])

  // A player never sees a full count in a game that goes on, or a short one in a game that's won.
  claim if @outcome() != :burst { (result == @target.size) == (@outcome() == :matched) }

  var count = 0
  for i, patch in @film.patches {
    if patch.thickness == @target[i] { count += 1 }
  }

  count
}

pub fn Game.can_turn(self, side: Side) -> Bool {
  @outcome() == :playing and side != @lowest and @film.shape.has_side(side)
}

// Brings a side to the bottom and drains the film once. Returns false if that isn't allowed.
pub fn Game.turn(edit self, side: Side) -> Bool {
  spec is_another_side = side != old @lowest and Int(side) < (old @film).shape.side_count
  claim result == (is_another_side and old @outcome() == :playing)
  claim if result {
    @film == (old @film).drained(side) and @lowest == side and @turns == old @turns + 1
  } else {
    identical(self, old self)
  }

  claim @target == old @target and @dipped == old @dipped

  if not @can_turn(side) { return false }
  @film = @film.drained(side)
  @lowest = side
  @turns += 1
  true
}

// The warning that the page gives before a turn.
pub fn Game.would_burst(self, side: Side) -> Bool {
  @can_turn(side) and @film.drained(side).is_burst()
}

// Every turn that bursts the film was warned of, and no other turn was.
pub proof fn warnings_are_right(game: Game, side: Side) {
  claim game.would_burst(side) == (game.after(side)?.outcome() == some(:burst))
}

// The game as it would be after a turn, or none if that turn isn't allowed.
pub fn Game.after(self, side: Side) -> Game? {
  claim (result is not none) == @can_turn(side)
  claim if result is some(next) {
    next.film == @film.drained(side)
      and next.lowest == side
      and next.turns == @turns + 1
      and next.target == @target
      and next.dipped == @dipped
  }

  var game = self
  if game.turn(side) { game } else { none }
}
