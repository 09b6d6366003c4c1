// The line of advice beside the wand.
import ./game { Game }
import ./solver { shortest_win }

// No level's par is higher, so a fresh film always gets a useful hint.
const hint_depth = 6

pub fn hint_for(game: Game) -> Text {
  route = shortest_win(game, hint_depth)
    else return "There's no match within {hint_depth} turns of here. Undo a turn, or dip again."
  first = route.first() else return "The film already matches."
  "Turn side {first.letter} down. The match is {route.size.with_noun("turn", "turns")} away."
}

// What to say when no hint has been asked for.
pub fn reminder_for(game: Game, par: Int) -> Text {
  if game.outcome() == :playing and game.turns >= par {
    "There was a shorter way. Liquid doesn't always run back, so you may need to undo."
  } else {
    "Each turn, a patch passes 1 unit downhill, or 2 if it holds 4 or more."
  }
}
