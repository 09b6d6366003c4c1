// The 18 films that come with the game, in order. sketch.stet explains how they're written.
import ./game { Game }
import ./shape { Shape }
import ./sketch { read_film, read_thicknesses }

// `par` is the fewest turns that win. Stars and tries are saved under `name`, so it can't change.
pub data Level {
  name: Text,
  tip: Text,
  shape: Shape,
  pools: Text,
  start: Text,
  goals: Text,
  par: Int,
}

pub fn Level.dip(self) -> Game {
  Game(read_film(@shape, @pools, @start), read_thicknesses(@goals))
}

pub const levels: List<Level> = [
  Level {
    name: "Sunset",
    tip: "Liquid runs to the lowest side. Turn the wand so that each patch matches its small chip.",
    shape: :square,
    pools: "aaa aaa aaa",
    start: "333 333 333",
    goals: "234 234 234",
    par: 1,
  },
  Level {
    name: "Ribbons",
    tip: "Liquid can't cross a thread, so it pools behind it.",
    shape: :square,
    pools: "aaaaa aaaaa bbbbb bbbbb bbbbb",
    start: "33333 33333 33333 33333 33333",
    goals: "44444 22222 44444 33333 22222",
    par: 1,
  },
  Level {
    name: "Undertow",
    tip: "A patch of 4 or more passes two units, so turning back doesn't undo a turn.",
    shape: :square,
    pools: "aaa aaa aaa",
    start: "333 333 333",
    goals: "222 444 333",
    par: 2,
  },
  Level {
    name: "Dawn",
    tip: "A black patch has one unit left. It lasts as long as something drains into it.",
    shape: :square,
    pools: "aaa aaa aaa",
    start: "223 414 354",
    goals: "232 333 444",
    par: 2,
  },
  Level {
    name: "Jewel",
    tip: "Each pool keeps its own liquid. The narrow one is the easiest to read.",
    shape: :square,
    pools: "aab aab aab",
    start: "343 222 242",
    goals: "232 343 232",
    par: 2,
  },
  Level {
    name: "Sash",
    tip: "A black patch is also safe while a thread holds its liquid back.",
    shape: :square,
    pools: "aaa abb bbb",
    start: "343 235 125",
    goals: "432 343 234",
    par: 3,
  },
  Level {
    name: "Daisy",
    tip: "A round wand has six sides to bring down. Gather the liquid first, and then pour it back.",
    shape: :round,
    pools: ".a. a.a .a. a.a .a.",
    start: ".3. 2.4 .3. 2.3 .2.",
    goals: ".2. 3.3 .4. 2.2 .3.",
    par: 2,
  },
  Level {
    name: "Trefoil",
    tip: "There are three green leaves to fill.",
    shape: :round,
    pools: ".a. a.a .a. a.a .a.",
    start: ".3. 3.3 .2. 3.5 .2.",
    goals: ".2. 4.4 .3. 2.2 .4.",
    par: 3,
  },
  Level {
    name: "Marble",
    tip: "The little pool only drains toward two of the six sides.",
    shape: :round,
    pools: ".a. a.a .a. b.a .b.",
    start: ".3. 4.1 .2. 4.4 .3.",
    goals: ".4. 2.3 .3. 3.2 .4.",
    par: 4,
  },
  Level {
    name: "Sunrise",
    tip: "Bring a gold sun up over a green field.",
    shape: :round,
    pools: "..b.. .b.b. a.b.b .a.b. a.a.b .a.a. a.a.a .a.a. ..a..",
    start: "..3.. .4.4. 5.1.4 .3.2. 4.3.2 .1.4. 3.2.3 .4.4. ..3..",
    goals: "..3.. .3.3. 3.2.3 .3.3. 3.2.3 .2.2. 4.4.4 .4.4. ..4..",
    par: 3,
  },
  Level {
    name: "Bullseye",
    tip: "This film is nearly spent. Start by ruling out the turns that pop it.",
    shape: :round,
    pools: "..b.. .a.b. a.b.b .a.b. a.a.b .a.b. a.a.b .a.a. ..a..",
    start: "..2.. .1.1. 3.5.1 .1.2. 4.3.2 .3.3. 3.1.3 .3.1. ..4..",
    goals: "..2.. .2.2. 2.3.2 .3.3. 2.4.2 .3.3. 2.3.2 .2.2. ..2..",
    par: 3,
  },
  Level {
    name: "Beach Ball",
    tip: "Rocking between two sides can work liquid around a corner.",
    shape: :round,
    pools: "..c.. .c.c. c.c.a .b.a. b.b.a .b.a. b.a.a .b.a. ..a..",
    start: "..4.. .4.2. 3.5.2 .2.4. 2.3.3 .2.3. 5.2.3 .3.2. ..3..",
    goals: "..4.. .3.4. 3.4.4 .3.4. 3.3.4 .3.2. 3.2.2 .2.2. ..2..",
    par: 4,
  },
  Level {
    name: "Window",
    tip: "Rescue the top corners before you do anything else.",
    shape: :square,
    pools: "aaab aabb aabb abbb",
    start: "1231 2332 4552 4443",
    goals: "2332 3443 3443 2332",
    par: 3,
  },
  Level {
    name: "Candy",
    tip: "Every side gets a turn at the bottom. The order is what matters.",
    shape: :square,
    pools: "aaaa aaab abbb bbbb",
    start: "2523 2233 5244 2233",
    goals: "2342 3423 4234 2342",
    par: 4,
  },
  Level {
    name: "Heart",
    tip: "Solve one pool in your head, and see whether the others agree.",
    shape: :square,
    pools: "bbbcc bbbcc aaacc aaddd aaddd",
    start: "33443 22222 43424 21444 55225",
    goals: "23232 33333 33333 43334 44344",
    par: 4,
  },
  Level {
    name: "Pinwheel",
    tip: "Each sail has a pocket that only fills from one direction.",
    shape: :square,
    pools: "cbbb ccba cdaa ddda",
    start: "1251 3442 4325 2343",
    goals: "2342 4333 3334 2432",
    par: 5,
  },
  Level {
    name: "Rose",
    tip: "There's plenty of liquid here, and it moves fast.",
    shape: :round,
    pools: "..a.. .b.a. b.a.a .b.a. b.b.b .c.b. c.c.b .c.b. ..c..",
    start: "..5.. .5.2. 3.2.5 .4.4. 4.1.6 .4.2. 4.3.3 .3.4. ..4..",
    goals: "..4.. .4.4. 4.3.4 .3.3. 4.2.4 .3.3. 4.3.4 .4.4. ..4..",
    par: 5,
  },
  Level {
    name: "Crown",
    tip: "Six turns, and hardly a drop to spare.",
    shape: :square,
    pools: "abbbb aabbb aaacc aaccc acccc",
    start: "45122 13252 21222 42222 54555",
    goals: "33333 23232 22222 33333 44444",
    par: 6,
  },
]
