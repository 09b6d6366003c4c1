// All that a maker chooses for a film, apart from its name.
import json { Json }
import ./film { Film, Patch, Thickness }
import ./frame { Frame }
import ./game { Game }

// Pools are shown as letters, from "a". There are enough for each patch to have its own.
pub type Pool = Int where 0 <= it < 25
pub type Dipped = Int where 1 <= it <= 9
pub type Goal = Int where 2 <= it <= 4

// Each list has an item for each of the frame's patches.
pub data Design { frame: Frame, pools: List<Pool>, dip: List<Dipped>, picture: List<Goal> }
  where pools.size == frame.patch_count and dip.size == pools.size and picture.size == pools.size

pub Design is Json

// One pool, and all 3s.
pub fn Design.new(frame: Frame) -> Design {
  count = frame.patch_count
  Design {
    frame,
    pools: List.filled(count, Pool(0)),
    dip: List.filled(count, Dipped(3)),
    picture: List.filled(count, Goal(3)),
  }
}

pub fn Design.film(self) -> Film {
  spots = @frame.spots()
  patches = List.filled_by(@pools.size, i => Patch {
    spot: spots[i],
    pool: u8(@pools[i]),
    thickness: @dip[i],
  })

  Film { shape: @frame.shape, patches }
}

pub fn Design.game(self) -> Game {
  claim result.film.shape == @frame.shape and result.target.size == @pools.size
  claim every i, patch in result.film.patches {
    patch.pool == @pools[i] and patch.thickness == @dip[i] and result.target[i] == @picture[i]
  }

  claim result.dipped == result.film and result.lowest == :a and result.turns == 0

  Game(@film(), @picture.map(goal => Thickness(goal)))
}

// The pools that the threads mark off, numbered in the order of their first patches. A maker may
// have used any letters, and may have given one to patches that don't touch.
pub fn Design.pools_by_threads(self) -> List<Pool> {
  film = @film()

  // For each patch, the first that it's known to be joined to.
  var firsts = List.filled_by(@pools.size, patch => patch)
  for side in film.shape.sides() {
    for from, below in film.slope(side) {
      to = below else continue
      (early, late) = (min(firsts[from], firsts[to]), max(firsts[from], firsts[to]))
      firsts = firsts.map(first => if first == late { early } else { first })
    }
  }

  firsts.map(first => Pool(Set.of(firsts[..first]).size))
}

pub fn Design.tidied(self) -> Design { Design { ..self, pools: @pools_by_threads() } }

// Two designs are the same film just when their ids are equal. A player's own film is saved under
// its id, as are its stars and its try.
pub fn Design.id(self) -> Text { @tidied().code() }

// A design as a line of text, such as "square3-aaaaaabbb-333333333-444222333".
pub fn Design.code(self) -> Text {
  "{@frame.name}-{spelled(@pools, 'a')}-{spelled(@dip, '0')}-{spelled(@picture, '0')}"
}

pub fn read_design(code: Str) -> Design? {
  (name, some(layers)) = code.cut('-') else return none
  (pools, some(numbers)) = layers.cut('-') else return none
  (dip, some(picture)) = numbers.cut('-') else return none
  read_layers(try Frame.from_name(name), pools, dip, picture)
}

fn read_layers(frame: Frame, pools: Str, dip: Str, picture: Str) -> Design? {
  claim every design: Design {
    if design.frame == frame
        and spells(pools, design.pools, 'a')
        and spells(dip, design.dip, '0')
        and spells(picture, design.picture, '0') {
      result == design
    }
  }

  count = frame.patch_count
  if pools.size != count or dip.size != count or picture.size != count { return none }
  var design = Design(frame)
  for patch in 0..count {
    invariant design.frame == frame
    invariant every i in 0..patch {
      design.pools[i] == pools[i] - 'a'
        and design.dip[i] == dip[i] - '0'
        and design.picture[i] == picture[i] - '0'
    }

    design.pools[patch] = try Pool.of(Int(pools[patch]) - 'a')
    design.dip[patch] = try Dipped.of(Int(dip[patch]) - '0')
    design.picture[patch] = try Goal.of(Int(picture[patch]) - '0')
  }

  design
}

// A character for each number, counting on from `zero`.
fn spelled(numbers: [Int], zero: u8) -> Text {
  require '0' <= zero <= 'a', numbers.all(number => 0 <= number < 25)
  claim spells(result, numbers, zero)
  claim not result.has('-')

  var text = ""
  for number in numbers { text.push(u8(Int(zero) + number)) }

  text
}

spec fn spells(text: Str, numbers: [Int], zero: u8) -> Bool {
  text.size == numbers.size and every i, number in numbers { text[i] == zero + number }
}

pub proof fn code_reads_back(design: Design) {
  claim read_design(design.code()) == design

  spec pools = spelled(design.pools, 'a')
  spec dip = spelled(design.dip, '0')
  spec picture = spelled(design.picture, '0')
  prove not design.frame.name.has('-') and Frame.from_name(design.frame.name) == design.frame
  prove read_layers(design.frame, pools, dip, picture) == design
}
