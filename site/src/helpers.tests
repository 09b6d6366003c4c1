// Helpers that several test files share.
import random
import ./design { Design, Dipped, Goal, Pool, read_design }
import ./frame { Frame }

const colors: List<(Int, Int, Int)> = [
  (13, 11, 24),     // Black
  (248, 196, 69),   // Gold
  (226, 70, 176),   // Magenta
  (53, 207, 141),   // Green
  (111, 168, 255),  // Blue
  (233, 228, 247),  // Pearl
]

// The thickness that a person would read from a color, or none if it isn't plainly in the key.
pub fn thickness_seen(red: Int, green: Int, blue: Int) -> Int? {
  index = try colors.find_where(
    ((r, g, b)) => (r - red).abs() + (g - green).abs() + (b - blue).abs() < 100
  )
  index + 1
}

// A design of 3 by 3, from its rows.
pub fn sketched(picture: Str, pools: Str = "aaa aaa aaa", dip: Str = "333 333 333") -> Design {
  read_design("square3-{pools}-{dip}-{picture}".replace(" ", "")) else panic("it's a design")
}

pub fn random_design(frame: Frame, seed: Int, pool_count: Int) -> Design {
  var dice = random.new(seed), design = Design(frame)
  for patch in 0..frame.patch_count {
    design.pools[patch] = Pool(dice.below(pool_count))
    design.dip[patch] = Dipped(1 + dice.below(9))
    design.picture[patch] = Goal(2 + dice.below(3))
  }

  design
}
