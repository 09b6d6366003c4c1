// Finds a dip for a picture, by running the draining backward from it. That only proposes dips, and
// the verdict decides.
import ./design { Design, Dipped }
import ./film { outflow }
import ./shape { Side }
import ./verdict { Par, has_par, verdict_on }

// The search gives up after this much work. Reaching a position is one unit of it.
const most_work = 400_000
const work_of_a_verdict = 300

data Search {
  design: Design,
  par: Par,
  runs_by_side: List<List<List<Int>>>,
  visited: Set<(List<Int>, Side, Int)> = Set(),
  work: Int = 0,
}

// The design with another dip, which has exactly that par. It may miss one that exists.
pub fn find_dip(design: Design, par: Par) -> Design? {
  claim if result is some(found) { is_answer(found, design, par) }

  runs_by_side = design.frame.shape.sides().map(side => runs_toward(design, side))
  var search = Search { design, par, runs_by_side }
  search.go_back(design.picture.map(goal => Int(goal)), none, par)
}

spec fn is_answer(found: Design, asked: Design, par: Int) -> Bool {
  has_par(found.game(), par)
    and found.frame == asked.frame
    and found.pools == asked.pools
    and found.picture == asked.picture
}

fn Search.go_back(edit self, units: [Int], next_side: Side?, turns: Int) -> Design? {
  claim if result is some(found) { is_answer(found, @design, @par) }
  claim @design == old @design and @par == old @par

  if turns == 0 { return @try_dip(units) }
  for side in @design.frame.shape.sides() {
    // A film is dipped with side A lowest, and each turn brings down another.
    if side == next_side or (turns == 1 and side == :a) { continue }
    for earlier in positions_before(units, @runs_by_side[Int(side)]) {
      @work += 1
      if @work > most_work { return none }
      if not @visited.add((earlier, if turns == 1 { :a } else { side }, turns)) { continue }
      if @go_back(earlier, side, turns - 1) is some(found) { return found }
    }
  }

  none
}

fn Search.try_dip(edit self, units: [Int]) -> Design? {
  dip = units.filter_map(thickness => Dipped.of(thickness))
  if dip.size < units.size { return none }
  @work += work_of_a_verdict
  dipped = Design { ..@design, dip }
  if verdict_on(dipped) == :par(@par) { dipped } else { none }
}

// The lines of patches that liquid runs down when a side is lowest, each from its top.
fn runs_toward(design: Design, side: Side) -> List<List<Int>> {
  slope = design.film().slope(side)
  var runs = List<List<Int>>()
  for top in 0..slope.size {
    if slope.has(top) { continue }
    var run: List<Int> = [top]
    while slope[run[run.size - 1]] is some(below) { run.push(below) }
    runs.push(run)
  }

  runs
}

// Every position, with no empty patch, that one turn would drain into this one.
fn positions_before(units: [Int], runs: [List<Int>]) -> List<List<Int>> {
  choices = runs.map(run => run_before(units, run, 0))
  if choices.any(it => it.is_empty()) { return [] }
  var positions: List<List<Int>> = [units]
  for index, run in runs {
    positions = positions.flat_map(position => choices[index].map(choice => {
      var changed = position
      for at, patch in run { changed[patch] = choice[at] }
      changed
    }))
  }

  positions
}

// What the patches of a run may have held, if `inflow` came into its top.
fn run_before(units: [Int], run: [Int], inflow: Int) -> List<List<Int>> {
  kept = units[run[0]] - inflow
  if run.size == 1 {
    return if kept >= 1 { [[kept]] } else { [] }
  }

  var choices = List<List<Int>>()
  for passed in 1..=2 {
    if kept < 0 or outflow(kept + passed) != passed { continue }
    for rest in run_before(units, run[1..], passed) { choices.push([kept + passed] + rest) }
  }

  choices
}
