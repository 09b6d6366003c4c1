// The level that's being played, and all that a player can do to it.
import ./levels { levels }
import ./wand { Wand }

pub var level_index = 0
pub var game = levels[0].dip()

pub live level = levels[@level_index]
pub live wand = Wand(@level.dip().film)
