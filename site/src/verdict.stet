// What the workshop says of a draft.
import ./design { Design, Pool }
import ./game { Game }
import ./shape { Side }
import ./solver { shortest_win, wins }

pub const highest_par = 6

pub type Par = Int where 1 <= it <= highest_par

// A pool that holds more liquid than its picture needs, or less.
pub data Imbalance { patches: List<Int>, dipped: Int, needed: Int }

pub type Verdict = unbalanced(Imbalance) | already_matches | out_of_reach | par(Par)

pub fn verdict_on(design: Design) -> Verdict {
  // The limit is written out here, so that a slip in the constant can't change the claim too.
  claim match result {
    :unbalanced(pool) => pool.dipped != pool.needed
    :already_matches => design.game().outcome() == :matched
    :out_of_reach => every sides: List<Side> { sides.size > 6 or not wins(design.game(), sides) }
    :par(turns) => has_par(design.game(), turns)
  }

  if imbalance_in(design) is some(imbalance) { return :unbalanced(imbalance) }
  route = shortest_win(design.game(), highest_par) else return :out_of_reach
  if route.is_empty() { :already_matches } else { :par(route.size) }
}

// Whether a game can be matched in just this many turns, and in no fewer.
pub spec fn has_par(game: Game, par: Int) -> Bool {
  (any sides: List<Side> { sides.size == par and wins(game, sides) })
    and every sides: List<Side> { sides.size >= par or not wins(game, sides) }
}

fn imbalance_in(design: Design) -> Imbalance? {
  claim if result is some(pool) { pool.dipped != pool.needed }

  pools = design.pools_by_threads()
  var members = Map<Pool, List<Int>>()
  for patch, pool in pools { members.get_or_insert(pool, []).push(patch) }

  for _, patches in members {
    dipped = patches.sum(patch => Int(design.dip[patch]))
    needed = patches.sum(patch => Int(design.picture[patch]))
    if dipped != needed { return Imbalance { patches, dipped, needed } }
  }

  none
}

pub fn Verdict.words(self) -> Text {
  match self {
    :unbalanced(pool) => "The marked pool is dipped with {pool.dipped.with_noun("unit", "units")}, but its picture needs {pool.needed}."
    :already_matches => "The dip already matches."
    :out_of_reach => "There's no match within {highest_par} turns."
    :par(turns) => "Par {turns}."
  }
}
