// A film that can be played. Only this file can make one, and it works out the par for itself, so
// no link or saved text can give a wrong one.
import unicode
import ./design { Design, Dipped, Goal, Pool }
import ./frame { Frame }
import ./game { Game }
import ./levels { Level, levels }
import ./verdict { Par, has_par, verdict_on }

pub const longest_name = 24

// One character can carry any number of accents, and a link with a million would fill storage. The
// longest emoji takes 35 bytes.
const most_name_bytes = 100 * longest_name

// Characters are counted as a reader would, so a flag is one. A text field can't hold a line break.
pub type Name = Text
  where it.size <= most_name_bytes
    and unicode.trim(it) == it
    and 1 <= unicode.grapheme_count(it) <= longest_name
    and not it.has('\n')
    and not it.has('\r')

pub type Puzzle {
  pub readonly name: Name,
  pub readonly tip: Text,
  pub readonly design: Design,
  pub readonly par: Par,
  pub readonly id: Text,
  // What its stars and its try are kept under. The 18 use their names, and the rest their ids.
  pub readonly saved_as: Text,
}
  // Wherever it came from, it can be matched in its par, and in no fewer turns.
  claim has_par(@design.game(), @par)
  claim verdict_on(@design) == :par(@par) and @id == @design.id()

// It's none unless the design has a par.
pub fn make_puzzle(take name: Name, take design: Design) -> Puzzle? {
  claim (result is not none) == (verdict_on(design) is :par(_))
  claim if result is some(puzzle) {
    puzzle.name == name and puzzle.design == design and puzzle.saved_as == puzzle.id
  }

  :par(par) = verdict_on(design) else return none
  id = design.id()
  Puzzle { name, tip: "This film was made in the workshop.", design, par, id, saved_as: id }
}

pub fn Puzzle.dip(self) -> Game {
  claim has_par(result, @par)

  @design.game()
}

// The films that come with the game. Their stars were saved by name before there were ids.
pub const originals: List<Puzzle> = levels.map(level => original(level))

fn original(level: Level) -> Puzzle {
  puzzle = make_puzzle(Name(level.name), design_of(level.dip())) else panic("a level has a par")
  if puzzle.par != level.par { panic("a level's par is the fewest turns that win it") }
  Puzzle { ..puzzle, tip: level.tip, saved_as: level.name }
}

fn design_of(game: Game) -> Design {
  patches = game.film.patches
  frame = Frame.all.first_where(it => it.spots() == patches.map(patch => patch.spot))
    else panic("a level is on one of the five wands")
  Design {
    frame,
    pools: patches.map(patch => Pool(Int(patch.pool) - 'a')),
    dip: patches.map(patch => Dipped(patch.thickness)),
    picture: game.target.map(goal => Goal(goal)),
  }
}
