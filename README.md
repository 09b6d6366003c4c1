# Colors Before the Pop

A puzzle on a 2D canvas. A soap film's color shows its thickness. Turn the wand so that the liquid drains into the pictured arrangement of gold, magenta and green, before any patch runs dry. There are 18 films, on square and round wands.

    stet run --watch    # serves the page, and prints its address
    stet prove          # proves the claims
    stet test           # runs the tests, most of which need Chromium

It's written in Stet, whose pages are experimental. This one has only been tried in Chromium.

## Playing

Drag the wand around, tap a side's letter, press that letter's key, or use the buttons. Holding a drag or pointing at a button previews the turn. A patch that's still wrong wears a small chip of the color that it needs. Undo, Dip again and Hint are there when you're stuck, and `?` lists the keys.

A match earns a star, with one more for using no hint and one for making par. Turns that you take back count against par. Dipping again after a match starts a fresh try. The browser remembers your stars and which film you're on, but not the turns of an unfinished one.

## The rules

- Thickness is held in whole units, and each patch shows its number: 1 is black, 2 gold, 3 magenta, 4 green, 5 blue, and 6 or more pearl.
- A turn brings any other side to the bottom. Then all the patches pass liquid straight down at once: 1 unit, or 2 from a patch of 4 or more.
- Nothing passes a thread or the wire, and the total never changes.
- The film bursts when a patch reaches zero, and only then. There's no clock, and no limit on turns.

The brief leaves open how much a patch passes. With a flat 1 unit, opposite turns would cancel and their order would hardly matter, so here thick film drains faster.

## What's proved

These hold for every film, in calls that return. The claims are in film.stet, game.stet and progress.stet.

- Draining never changes the total, or the total of any pool that the threads mark off, however many turns are taken.
- Each patch loses just what it passes on and gains just what's passed to it. It passes only to the next patch toward the lowest side, and only if that's in its own pool. The table of amounts, and which way each side lies, are only tested.
- A patch with more than one unit can't reach zero in one turn.
- A game has burst exactly when a patch is at zero. Otherwise it's won exactly when every patch matches.
- A turn is taken exactly when the game is still on and it names another of the wand's sides. It drains the film once. A refused turn changes nothing.
- The check behind the "pops" warning is true of exactly the turns that burst the film.
- Recording a result keeps the better one, and takes no star from any film.

## What's only tested

- Each film can be won in its par and no fewer. The solver behind that and the hints agrees with trying every sequence, on two small films.
- Liquid falls straight down the screen, and stops where the threads are laid out.
- The patches have the right colors, including black at one unit. Page tests read colors, threads, chips and arrows back from the canvases.
- The buttons, keys, drags, interrupted touches, Undo, counts, warnings, hints, stars and saving work, and the page fits a small phone.

Tests see that gold, magenta and green carry three different figures, but which figure each one is was checked by eye, as were the animations. Nobody has listened to the sounds.

## The code

It's all in site/src.

| Part | Files |
|-|-|
| Rules | shape, film, game, solver, advice, progress, levels, sketch |
| Geometry, color and motion | point, layout, grip, pose, spectrum, shimmer, words |
| Painting | brush, wand, marks, preview, effects, scene |
| State | play, saved, sounds |
| Views | app, stage, target, panel, controls, turn_buttons, gallery, help, popup, stars, keys |

It uses Stet's look, icons, dialog, shortcuts and extra/undo. It leaves out widgets/tooltips, since a turn's preview is drawn on the film itself, where a tooltip would cover it.
