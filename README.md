# Colors Before the Pop

A puzzle on a 2D canvas. A soap film's color shows its thickness. Turn the wand so that the liquid drains into the pictured arrangement of gold, magenta and green, before any patch runs dry. There are 18 films, on square and round wands, and a workshop in which to make and share your own.

    stet run --watch    # serves the page, and prints its address
    stet prove          # proves the claims
    stet test           # runs the tests, most of which need Chromium
    stet test --scripts # also runs those in test/, which need Python 3 too

It's written in Stet, whose pages are experimental. This one has only been tried in Chromium. The tests that read painted numbers and letters need DejaVu Sans to be the system's font.

## Playing

Drag the wand around, tap a side's letter, press that letter's key, or use the buttons. Holding a drag, or pointing at or tabbing to a button, previews the turn. A patch that's still wrong wears a small chip of the color that it needs. Undo, Dip again and Hint are there when you're stuck, and `?` lists the keys. Opening a dialog cancels a drag, and the second half of a double click on a dialog never turns the wand.

A click or tap on a turn button or a bead takes no turn if it comes within half a second, and within 20 px, of a click or tap that took one. It isn't counted, or taken later. A click comes when it's let go. Keys, drags and quick clicks in different places all count.

A match earns a star, with one more for using no hint and one for making par. "Turns" is the count that decides that star: every turn of the try, with those taken back. Once a hint has been taken, "Hint used" shows beside the counts for the rest of the try. Undo goes back up to 1,000 steps.

### Tries

- Each film keeps its own try: the patches, the lowest side, the Undo steps, the turns spent and whether a hint was used. Reloading, or opening that film again, carries on from there. A popped film stays popped until you undo or dip again.
- Only a match ends a try. While a film matches, dipping again, reloading or opening it again starts a fresh one. Undoing a match carries on the same try, which is kept as any other.
- The gallery marks each film whose unfinished try has spent a turn or a hint as "In progress", for screen readers too.
- The browser also remembers your stars and the film that was last opened, in any tab. Choosing a film makes it that one, even if it's already open. Playing in one tab never loses another film's try, or any star.
- **If two tabs play the same film, only the last change is kept,** with the rest of that tab's try. The other tab goes on showing its own until it opens the film again.
- A saved try that can't be read, or that couldn't have come from playing that film, gives way to a fresh dip. It costs no star and no other film's try.

### Full storage

- If storage is full, play goes on, with a notice that changes couldn't be saved. The tab holds its tries, its stars, its films, the draft, Mute and the film that was last opened.
- Once there's room, it saves them all at your next step of play, or when you save a film, open a link or remove a film. A reload before then loses what wasn't saved.
- If a film that you've just saved or received has no room, the notice shows, even if you dismissed it before. The notice goes when nothing is left unsaved.
- A tab that has had no room follows the same rules as any other. The later change to a try, the draft, Mute or the last film opened is the one that's kept, and stars are merged. Damaged or emptied storage doesn't count as a change.
- If two tabs both hold a change to one thing, both take the later, and whichever finds room first saves it.

### Hints

Every hint costs the star, and each says what to do. It changes neither the film nor the Undo steps, and comes within a second.

- If there's a match within 6 turns, it names the first turn of a shortest way there.
- Otherwise it gives the fewest Undos, up to 6, that bring back a film with a match within 6 turns: "There's no match within 6 turns of here. Undo 2 steps, or dip again."
- If 6 Undos aren't enough, it says "There's no match within 6 turns of here. Dip again."

### Seeing the colors

Every color carries its number. In the gallery's pictures, that's in type of at least 10 px with a contrast of at least 3 to 1, in windows from 320 px wide. The gallery may scroll down, but never sideways.

If the browser's graphics are reset, the wand and the target are back within a second of their being restored, and the try is as it was.

The game isn't meant to be playable by ear. A screen reader gets each patch's number and the warnings of a pop, but those words leave out the threads.

## The workshop

"Make a film" opens the workshop, which works by mouse, finger or keyboard from 320 px wide.

### Drawing

- Choose any of the five wands. Then divide its patches into pools, and set each patch's picture (2 to 4) and dip (1 to 9). A thread runs wherever two pools meet.
- Each of those three layers has a wand of its own. Pick a letter or a number and press patches, or move with the arrow keys and type. Patches that share a letter but aren't joined are separate pools.
- The first draft is 3 by 3, one pool, all 3s, and a new wand starts in the same way. "Edit a copy" makes the open film, as dipped, the draft.
- The draft outlasts reloads. Of two tabs' drafts, the last changed is kept, and both tabs show it.
- Undo takes back changes to the draft, including a new wand, a copy or a found dip. As in play, it goes back up to 1,000 steps. A reload, or a change in another tab, ends its history.

Within a second of each change, the verdict is the first of these that applies:

1. "The marked pool is dipped with 27 units, but its picture needs 26."
2. "The dip already matches."
3. "There's no match within 6 turns."
4. "Par 3.", which gives the fewest turns.

"Find a dip" replaces the dip alone with one that has exactly the par that you pick, from 1 to 6, within 5 seconds. Otherwise it changes nothing, and says "No dip found for par 4." **It may miss a dip that exists.** It finds one for each of the 18 films' own threads, picture and par. The same threads, picture and par always give the same dip. A late result never overwrites a later change.

### Your films

- Saving needs a par, and a name of 1 to 24 characters after trimming. Any text will do, even another film's name. The film opens, and joins "Your films" in the gallery, oldest first. It never changes afterward.
- Characters are counted as a reader would, so a flag or an accented letter is one. A name can't hold a line break, or pile up accents past 2,400 bytes.
- Your films play like the 18, with hints, stars, kept tries and "In progress". Their stars are totaled apart from the 54. "Next film" stays within each list, and the last offers the gallery.
- Two films are the same if their wand, threads, dip and picture are, whatever their names. Saving or receiving one that's already here, even one of the 18, adds nothing. It opens that film, with its name, try and stars, and says "You already have this film."
- With 100 of your films, the page and the gallery each still open within a second.
- Tabs never lose each other's films. A damaged film or draft costs no other film, try or star. If storage is full, making, playing and copying links go on, with the same notice.
- A damaged film is left out of the list. If it's saved or received again, it has its try and its stars back.

### Removing a film

- While one of your films is open, "Remove film" asks "Remove “Mine”?", by mouse, finger or keyboard from 320 px wide. The 18 don't offer it. Keep, or closing the question, changes nothing, and a double click on "Remove film" never answers it.
- Remove says "Film removed." The others keep their order, and their numbers close up. The next of your films opens, or the one before if it was the last, or Sunset if it was the only one. The draft stays as it is.
- Other tabs drop the film too. One that has it open moves on in the same way, and closes any question about it. All of this works while storage is full.
- Links that were sent still work. Saving the film again, or opening its link, adds it at the end, under the name that it comes with this time, and without "You already have this film."
- **A removed film's stars and try are kept,** since no star is ever lost. They're left out of the gallery and its totals, and come back with the film.

### Links

- "Copy link" gives a link to the open film, or shows it if the browser refuses to copy. It holds the film and its name, but no route, try or stars, and needs no server beyond the page's.
- Opening a link saves and opens its film. After that, a reload opens the film that was last opened.
- If a link can't be read, or its film or name couldn't have been saved in the workshop, the page says "This link doesn't hold a film that can be played." and changes nothing.

## What must always hold

- Reloading, or visiting another film, never changes an unfinished try or the stars that it will earn.
- No star that you've earned is ever lost.
- When a hint says to undo some steps, doing so brings you to a film whose hint names a turn, and fewer wouldn't.
- Every film that you can play, wherever it came from, can be matched in its par, and in no fewer turns.
- A link gives your friend exactly your film.
- Making or receiving a film never changes another film, its try or its stars.
- A film that you've removed stays out of your gallery, in every tab, until you save it again or open its link.
- Only the film that the question named is removed.
- Once there's room, your next step of play, save, link or removal saves everything that the tab holds.
- Saving late never overwrites a later change from another tab, loses a star, or brings back a film that you removed.
- One double click takes at most one turn.

## The rules

- Thickness is held in whole units, and each patch shows its number: 1 is black, 2 gold, 3 magenta, 4 green, 5 blue, and 6 or more pearl.
- A turn brings any other side to the bottom. Then all the patches pass liquid straight down at once: 1 unit, or 2 from a patch of 4 or more.
- Nothing passes a thread or the wire, and the total never changes.
- The film bursts when a patch reaches zero, and only then. There's no clock, and no limit on turns.

The brief leaves open how much a patch passes. With a flat 1 unit, opposite turns would cancel and their order would hardly matter, so here thick film drains faster.

## What's proved

These rules are proved for every film. The page around them is only tested: that each control uses the right rule, what's drawn and said, what's kept in storage, and that tabs agree. Nor is it proved that the code always finishes, or never crashes.

**Draining** (shape.stet, film.stet, game.stet)

- Draining never changes the total, or the total of any pool that the threads mark off, however many turns are taken. The threads never move.
- A patch passes 1 unit, or 2 if it holds 4 or more, to the next patch toward the lowest side, if that's in its own pool. Otherwise it passes nothing. Each patch loses just what it passes on and gains just what's passed to it.
- On a fresh dip, side A is at the bottom. Each later side lies a further 90° counterclockwise, or 60° on a round wand.
- Wherever liquid runs down a line of patches, the top one gets thinner and the bottom one gets thicker.
- A patch with more than one unit can't reach zero in one turn.

**The game** (game.stet)

- A game has burst exactly when a patch is at zero. Otherwise it's won exactly when every patch matches.
- A turn is taken exactly when the game is still on and it names another of the wand's sides. It drains the film once. A refused turn changes nothing.
- The check behind the "pops" warning is true of exactly the turns that burst the film.
- The count behind "Matching" is the number of patches that equal their targets. Unless the film has burst, it's full exactly when the game is won.

**The solver** (solver.stet)

- It finds a route, which is a list of turns. Each turn is allowed, the route ends in a match, and no shorter one does. If it finds none, there's none within its limit, which the page sets at 6 turns.
- Taking a route's first turn never pops the film, and the next route is one turn shorter.

**Hints** (advice.stet)

- If there's a match within 6 turns, a hint names the first turn of the solver's route, and its length.
- When a hint says to undo some steps, they're 1 to 6, doing so brings back a film whose hint names a turn, and fewer wouldn't. It says just "Dip again" only when up to 6 Undos wouldn't do.
- Taking a hint changes neither the film nor the Undo steps.

**Undo, Dip again and stars** (attempt.stet, progress.stet)

- Dip again brings back the film as it was dipped, with side A lowest and no turns taken. Undo, straight after a turn or a dip, brings back exactly the game before it. Several Undos in a row are only tested.
- Each turn that's taken counts once against par, and each hint that's given is noted. Within a try, neither Undo nor Dip again takes those back.
- A try is worth three stars if it made par with no hint, two if it did one of those, and otherwise one.
- Recording a match keeps that film's better result, and changes no other film's stars. Merging two tabs' stars keeps each film's better result. That every match is recorded, and that its stars stay saved, is only tested.

**Kept tries** (journal.stet)

A try is saved as the list of its steps, and is brought back by playing them again.

- Playing an unfinished try's steps again gives exactly that try: its film, its Undo steps, its turns and its hint.
- Steps that end in a match, or that include one that play would have refused, give a fresh try. Any others are played in full.
- That the page saves every step, reads back the right film's, and starts afresh at a dip after a match is only tested.

**Changes that had no room** (holding.stet)

- Once a tab has seen that another has saved a change to the same thing, it shows that change, and has nothing left to save over it.
- While storage stays as it was, or is emptied, the tab goes on showing its own change. It holds that until storage has it, or until it hears of another tab's, which it holds instead.
- That a tab looks before each save, hears of every change, and tries again at each step, save, link or removal is only tested.

**The workshop and links** (design.stet, verdict.stet, puzzle.stet, link.stet)

- Every film that can be played can be matched in its par, and in no fewer turns. That covers the 18, and those from the workshop, from storage and from links. No par is ever stored or sent: it's worked out from the film.
- A film starts with the pools, the dip and the picture that were drawn for it. Where each wand's patches lie is only tested.
- When the verdict gives a par, says that the dip matches, or says that there's no match within 6 turns, that's true. That it marks a pool only when that pool's totals differ, and gives the right totals, is only tested.
- A link that the page has made is never refused, and gives exactly the same film, name and par. That it gets through the clipboard and the address bar unchanged is only tested.

**Your films** (library.stet, app.stet)

- Adding a film to the list keeps every film that was there, with its name. That it leaves their tries and stars alone is only tested.
- Each film has an id. Adding one is refused just when the list, or the 18, already has that id. That two films share an id just when their wand, threads, dip and picture are the same is only tested.
- The list stays in order of when its films were saved. That a new film goes last is only tested.
- Taking a film out of the list takes just that one, and keeps the others in order, with their names. The film that's picked to open in its place is the next, or else the one before, or else Sunset.
- "Remove film" removes nothing until a question has been answered with a yes. That it removes the film that the question named, that the film stays out, and that nothing else makes a film disappear are only tested.

## What's checked at run time

- Each dip that "Find a dip" proposes is checked by the verdict. It's proved that one that's given out has exactly the par asked for, with the same wand, pools and picture. That it finds any is only tested.
- The build checks that each of the 18 has the par that levels.stet gives it.

## What's only tested

Many tests compare the game with model.tests, a plain version that shares only the levels and the wands' outlines with it.

- **Levels and hints.** On each of the 18 films, the solver's route is as long as its par, and following the hints on the page wins in that par. On five small films, a hint's count of Undos agrees with the model's.
- **Undo and Dip again.** Generated runs of turns, hints, Undos and dips agree with the model. On four films, so do the page's counts, warnings, buttons, endings, stars and words for screen readers, after each key of a long, partly random session, which has reloads and visits to another film.
- **Saving.** Generated tries that are saved and resumed after each step agree with the model. On the page, tries and stars outlast reloads, other tabs, damage to another try, and storage that was full for a while. The last version's saves load. The gallery marks the films in progress, and no others.
- **Full storage.** After each kind of step, save, link or removal, a reload shows all that a tab held. In written and random sessions of two tabs, while storage fills and empties, the last change to each thing is kept, no star is lost, and the notice goes. Scripts use up the browser's real quota, and freeze a tab that holds changes. A browser has no lock on its storage, so of two changes within a few milliseconds, either may count as the later.
- **The workshop.** On generated drafts, the marked pool, the par, the ids and found dips agree with the model. A dip is found for each of the 18. On the page, each wand's numbers and threads are read back at 320 px, and it's painted by mouse, finger and keys. A search's result gives way to a stroke, an Undo, another tab or a later search.
- **Your films and links.** Films, tries and stars outlast other tabs, a damaged film or draft, and storage that was full for a while. A hundred films are listed in order. A link opens in another browser, is shown if copying is refused, and is itself refused if it's cut short anywhere in its film or its name.
- **Removing.** The question is answered by mouse, finger and keys, and never by a double press, even where Remove appears under the pointer. A removed film stays out through reloads and full storage, and in tabs that are asking about it, that slept, or that had no room to save it. An answer that comes before news of another tab's removal removes nothing else. A film that comes back is last, with its new name, its try and its stars.
- **Colors and threads.** On every film, after one turn, each patch's color and each border between patches is read back from both canvases. Liquid falls straight down the screen, and stops where the threads are laid out. Each picture in the gallery has its film's goals, as colors and as numbers. The numbers' size and contrast are read from the markup, and the gallery fits seven widths from 320 to 1280 px.
- **Numbers.** Figures are read from the pixels, by lightness alone, and ink counts only at a contrast of 3 to 1. That covers patches of 1 to 10 units, targets, chips, a pop's zeros and a preview's "before→after". It's done on a few positions, with both shapes of wand, in a desktop's window. The beads' letters are read in the same way.
- **Controls.** Drags, taps and a preview's arrows work on both shapes of wand. The buttons, keys, interrupted touches and saving work. With a mouse or a finger, neither a double press on a dialog nor a hold that a dialog interrupts takes a turn. In random runs of clicks, taps, drags and keys, on a button and on a bead, just the clicks that the rule names take no turn.
- **Graphics.** A script crashes Chromium's GPU process, and every canvas looks as it did before, on both shapes of wand.
- **Layout.** In 30 windows from 320 by 256 to 1280 by 800, the whole wand fits and leaves room for a finger to scroll. A phone that's held sideways shows the wand, the target and the turns together.

Speeds were measured by hand, in Chromium on a desktop, and no test times them. On the largest wands, a hint or a verdict took under 0.1 s, and the slowest search for a dip took 0.8 s. With 100 films of par 6 on the larger round wand, the page opened in about 0.6 s and the gallery in 0.4 s, and removing one took about 0.1 s. A slow phone may take longer. That a search stops after 4.5 s, and runs on the page if its worker can't be loaded, was also checked by hand.

The animations were checked by eye. Nobody has listened to the sounds.

## The code

It's all in site/src. A player calls each thing in the gallery a *film*, and so do the comments. The types divide that idea up:

| Type | What it is |
|-|-|
| `Film` | The soap alone, at one moment: a wand's patches, each with its pool and its thickness. |
| `Level` | One of the 18 films as it's written in levels.stet, with its name, tip and par. Each is made into a `Puzzle` when the page is built. |
| `Design` | What a maker chooses: the wand, the pools, the dip and the picture. It has no name, and may have no match. The draft is one. |
| `Puzzle` | A film in the gallery, whether it's one of the 18 or your own: a `Design` that has a par, with a name. |
| `Game` | One position of play: a `Film`, its target, the lowest side and the turns since the dip. |
| `Attempt` | A try as it stands: a `Game`, its Undo steps, the turns spent and whether a hint was used. |
| `Journal` | An `Attempt` with the list of steps that made it. Only that list is saved. |

| Part | Files |
|-|-|
| Rules | shape, film, slope, game, solver, advice, progress, attempt, journal, levels, sketch |
| The workshop's rules | frame, design, paint, verdict, finder, puzzle, library, link |
| Geometry, color and motion | point, layout, grip, double_press, pose, spectrum, shimmer, words |
| Painting | brush, wand, marks, preview, effects, scene |
| The rules of saving | item, holding |
| State | play, saved, shelf, draft, keeper, slots, sounds |
| Views | app, stage, target, panel, controls, turn_buttons, gallery, help, popup, stars, keys, workshop, easel, sharing, removal |

A saved film's key is "film/" and its id, which spells out its design. Its stars are kept under that id, and its try under "try/" and that id, where the 18 use their names. Removing a film deletes its "film/" key alone, which needs no room, and other tabs drop a film whose key has gone. It's also announced on a BroadcastChannel, for a tab that has had no room to save that film.

The tries, the draft, Mute and the last film opened are *items*, of which the last change is kept. keeper.stet reads them from storage, and holds each change until it's saved. A change that storage won't show, since it has no room or leaves the text as it was, is announced on another BroadcastChannel. Stet's slots only write them, since a slot that has failed stops hearing other tabs.

It uses Stet's look, icons, dialog, shortcuts, toasts and extra/undo. It leaves out widgets/tooltips, since a turn's preview is drawn on the film itself, where a tooltip would cover it. The workshop leaves out widgets/tabs, so that its three layers show together, and widgets/list_keys, which moves along one line where a wand needs two.
