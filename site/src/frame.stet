// The five wands that a film can be on, and where their patches lie.
import json { Json }
import ./shape { Shape, Spot }
import ./sketch { read_spots }

// Links and saved films know a frame by its name.
pub table Frame | label: Str    | shape: Shape | patch_count: Int | outline: Str {
  square3       | "3 by 3"      | :square      | 9                | "xxx xxx xxx"
  square4       | "4 by 4"      | :square      | 16               | "xxxx xxxx xxxx xxxx"
  square5       | "5 by 5"      | :square      | 25               | "xxxxx xxxxx xxxxx xxxxx xxxxx"
  round7        | "Round of 7"  | :round       | 7                | ".x. x.x .x. x.x .x."
  round19       | "Round of 19" | :round       | 19               | large_round
}

pub Frame is Json

const large_round = "..x.. .x.x. x.x.x .x.x. x.x.x .x.x. x.x.x .x.x. ..x.."

pub fn Frame.spots(self) -> List<Spot> { read_spots(@outline) }

// The patch that an arrow key leads to. It's the nearest one that way, or else the same one.
pub fn Frame.patch_toward(self, from: Int, across: Int, down: Int) -> Int {
  spots = @spots()
  here = spots[from]
  ahead = List.filled_by(spots.size, patch => patch).filter(patch => {
    spots[patch].column == here.column + across
      and (down == 0 or (spots[patch].row - here.row) * down > 0)
  })

  ahead.min_by(patch => (spots[patch].row - here.row).abs()) else from
}

expect Frame.all.all(frame => frame.spots().size == frame.patch_count)
