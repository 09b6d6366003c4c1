# Colors Before the Pop

This is a puzzle that you play in a browser. A soap film is stretched across a wand, and its color shows how thick it is. You turn the wand so that the liquid drains into a pictured arrangement of gold, magenta and green, before any patch runs dry. There are 18 films, on square and round wands, and a workshop in which to make and share your own.

## Running it

    stet run --watch    # serves the page, and prints its address
    stet prove          # proves the claims
    stet test           # runs the tests, most of which need Chromium
    stet test --scripts # also runs those in test/, which need Python 3 too

The page draws on a 2D canvas. It's written in Stet, whose pages are experimental, and has only been tried in Chromium. The tests that read painted numbers and letters need DejaVu Sans to be the system's font.

## An example

Open the page, press "Films" and choose Undertow. Each patch shows its thickness, and the target's rows are 2 2 2, 4 4 4 and 3 3 3. Press the key C, and then A, to bring each of those sides to the bottom. The screen shows:

    At the start    After C         After A
    3 3 3           2 2 2           2 2 2
    3 3 3           3 3 3           4 4 4
    3 3 3           4 4 4           3 3 3
    Matching 3/9    Matching 0/9    Matching 9/9

The first turn drains 1 unit down each column. The second puts the 4s on top, and they pass 2 units each, so turning back doesn't undo the first. The page says "Matched! ★★★ No turn wasted, and no hint."

Now open this link, with your own port if `stet run` printed another:

    http://127.0.0.1:8080/#TmV3.square3-aaaaaaaaa-333333333-444243222

It opens a film called New, as "Your film 1 of 1", with par 3. The keys C, D and B match it.

## How a film drains

- Thickness is held in whole units, and each patch shows its number: 1 is black, 2 gold, 3 magenta, 4 green, 5 blue, and 6 or more pearl.
- A film starts as it was *dipped*, with side A lowest. A turn brings any other side to the bottom. Then all the patches pass liquid straight down at once: 1 unit, or 2 from a patch of 4 or more.
- Threads divide the film into *pools*. Nothing passes a thread or the wire, and the total never changes.
- The film pops when a patch reaches zero, and only then. There's no clock, and no limit on turns.

The brief leaves open how much a patch passes. With a flat 1 unit, opposite turns would cancel and their order would hardly matter, so here thick film drains faster.

## Playing

### Turning

You can drag the wand, tap a side's lettered bead, press that letter's key, or use the buttons. `?` lists the keys. Holding a drag, or pointing at or tabbing to a button, previews the turn. A patch that's still wrong wears a small chip of the color that it needs. Opening a dialog cancels a drag.

A click or tap on a turn button or a bead takes no turn if it comes within half a second, and within 20 px, of one that took a turn. It isn't counted, or taken later. A click comes when it's let go. Keys, drags and quick clicks in different places all count. The wand also ignores a press within half a second and 40 px of one on a dialog.

### Tries and stars

- A match earns a star, with one more for using no hint and one for making *par*, which is the fewest turns that can match. "Turns" counts every turn of the try, even those taken back. After a hint, "Hint used" shows for the rest of the try.
- Undo goes back up to 1,000 steps. Dip again brings back the film as it was dipped, and is a step that can be undone. A popped film stays popped until you do one or the other.
- Each film keeps its own *try*: the patches, the lowest side, the Undo steps, the turns spent and whether a hint was used. Reloading, or opening that film again, carries on from there.
- Only a match ends a try. While a film matches, dipping again, reloading or opening it again starts a fresh one. Undoing a match carries on the same try.
- The gallery marks a film as "In progress", for screen readers too, if its unfinished try has spent a turn or a hint.

### Hints

Every hint costs the star. It changes neither the film nor the Undo steps, and comes within a second.

- If there's a match within 6 turns, it names the first turn of a shortest way there.
- Otherwise it gives the fewest Undos, up to 6, that bring back such a film: "There's no match within 6 turns of here. Undo 2 steps, or dip again."
- If 6 Undos aren't enough, it says "There's no match within 6 turns of here. Dip again."

### Seeing the colors

Every color carries its number. In the gallery, that's in type of at least 10 px with a contrast of at least 3 to 1, in windows from 320 px wide. The gallery may scroll down, but never sideways. If the browser's graphics are reset, the wand and the target are back within a second of their being restored, with the try as it was.

The game isn't meant to be playable by ear. A screen reader gets each patch's number and the warnings of a pop, but not the threads.

## Your own films

Making and removing films work by mouse, finger or keyboard, from 320 px wide.

### The workshop

- "Make a film" opens your *draft*. Choose any of the five wands, divide its patches into pools, and set each patch's picture (2 to 4) and dip (1 to 9). A thread runs wherever two pools meet.
- Each of those three layers has a wand of its own. Pick a letter or a number and press patches, or move with the arrow keys and type. Patches that share a letter but aren't joined are separate pools.
- The first draft is 3 by 3, one pool and all 3s, and a new wand starts in the same way. "Edit a copy" makes the open film, as dipped, the draft.
- Undo takes back up to 1,000 changes, including a new wand, a copy or a found dip. A reload, or a change in another tab, ends its history.

Within a second of each change, the verdict is the first of these that applies:

1. "The marked pool is dipped with 27 units, but its picture needs 26."
2. "The dip already matches."
3. "There's no match within 6 turns."
4. "Par 3."

"Find a dip" replaces the dip alone with one that has exactly the par that you pick, from 1 to 6, within 5 seconds. Otherwise it changes nothing, and says "No dip found for par 4." It may miss a dip that exists, but finds one for each of the 18 films' own threads, picture and par. The same threads, picture and par always give the same dip. A late result never overwrites a later change.

### Adding a film

- Saving needs a par, and a name of 1 to 24 characters after trimming. A flag or an accented letter counts as one. Any text will do, even another film's name, but it can't hold a line break or pass 2,400 bytes.
- "Copy link" gives a link to the open film, or shows it if the browser refuses to copy. The link holds the film and its name, but no route, try or stars, and needs no server beyond the page's. Opening it saves that film, and a later reload doesn't open the link again.
- If a link can't be read, or the workshop couldn't have saved its film or name, the page says "This link doesn't hold a film that can be played." and changes nothing.
- A film that's saved or received opens, joins "Your films" in the gallery, oldest first, and never changes afterward.
- Two films are the same if their wand, threads, dip and picture are, whatever their names. Adding one that's already here, even one of the 18, opens it with its own name, try and stars, and says "You already have this film."
- Your films play like the 18, but their stars are totaled apart from the 54. "Next film" stays within each list, and the last offers the gallery. With 100 of your films, the page and the gallery each still open within a second.

### Removing a film

- While one of your films is open, "Remove film" asks "Remove “Mine”?" The 18 don't offer it. Keep, or closing the question, changes nothing, and a double click on "Remove film" never answers it.
- Remove says "Film removed." The others keep their order, and their numbers close up. The next of your films opens, or else the one before, or else Sunset. The draft stays as it is.
- Its links still work. Saving or receiving it again adds it as a new film, at the end, under the name that it comes with.
- Its stars and its try are kept. They're left out of the gallery and its totals, and come back with the film.

## Saving

The browser remembers your tries, your stars, your films, the draft, Mute and the film that was last opened, which is the one that a reload opens. Choosing a film makes it the last opened, even if it's already open.

### Several tabs

These rules hold whether or not a tab has had room to save.

- The last change to each try, the draft, Mute and the last film opened is the one that's kept. Every tab shows that draft. A try is kept whole, and a tab goes on showing its own until it opens that film again.
- Stars are merged, and no tab loses another's films, or its tries on other films.
- A removed film goes from every tab. One that has it open moves on as above, and closes any question about it.

### Full storage

- Playing, making, copying links and removing all go on, with a notice that changes couldn't be saved. A film that's added with no room brings the notice back if it was dismissed. It goes when nothing is left unsaved.
- The tab holds what had no room, and tries again at each step of play, save, link or removal. Films get any room first, and then stars. A reload loses what's still unsaved.
- If two tabs both hold a change to one thing, both take the later, and whichever finds room first saves it.

### Damage

- Damaged or emptied storage doesn't count as another tab's change.
- A try that can't be read, or couldn't have been played on its film, gives way to a fresh dip.
- A damaged film is left out of the list. If it's added again, it has its try and its stars back.
- A damaged try, film or draft costs no other film, try or star.

## What must always hold

- Reloading, or visiting another film, never changes an unfinished try or the stars that it will earn.
- No star that you've earned is ever lost.
- When a hint says to undo some steps, doing so brings you to a film whose hint names a turn, and fewer wouldn't.
- Every film that you can play, wherever it came from, can be matched in its par, and in no fewer turns.
- A link gives your friend exactly your film.
- Making or receiving a film never changes another film, its try or its stars.
- A film that you've removed stays out of your gallery, in every tab, until you save it again or open its link.
- Only the film that the question named is removed.
- Once there's room, your next step of play, save, link or removal saves everything that the tab holds.
- Saving late never overwrites a later change from another tab, loses a star, or brings back a film that you removed.
- One double click takes at most one turn.

## Known limits

- One damaged entry among the saved stars hides every film's stars, with no notice. Play can't write one.
- In high contrast, the workshop doesn't show which paint is picked, nor its threads in a light theme.
- At 320 px with 24 px type, the page scrolls sideways.
- A second toast can cover "Edit a copy" and "Copy link".
- Another tab's change can make the browser drop a page that's waiting behind Back, with whatever it held unsaved.
- A browser has no lock on its storage, so of two tabs' changes within a few milliseconds, either may count as the later.

## What's proved

These rules are proved for every film. It isn't proved that the code always finishes, or never crashes.

- **Draining** (shape, film, game). Each patch passes just what the rules above say, toward the lowest side and within its pool, and gains just what's passed to it. No pool's total ever changes, and the threads never move. Each side lies 90° counterclockwise of the last, or 60° on a round wand. Where liquid runs down a line of patches, the top gets thinner and the bottom thicker. A patch of more than 1 unit can't empty in one turn.
- **The game** (game). It has popped just when a patch is at zero, and is otherwise won just when every patch matches. A turn drains the film once, and is taken just when the game is on and it names another of the wand's sides. A refused turn changes nothing. The check behind the "pops" warning and the count behind "Matching" are exact.
- **The solver and hints** (solver, advice). The solver's route is a shortest way to a match, and if it finds none, there's none within its limit. Taking its first turn never pops the film, and leaves a route that's one shorter. Each kind of hint is given just as described above, and changes neither the film nor the Undo steps.
- **Undo and stars** (attempt, progress). Dip again brings back the film as it was dipped. Undo, straight after a turn or a dip, brings back exactly the game before. Each turn counts once, each hint is noted, and neither Undo nor Dip again takes those back. A try's stars are as described above. Recording a match keeps that film's better result and changes no other's, and merging two tabs' stars keeps each film's better result.
- **Kept tries** (journal). Playing an unfinished try's steps again gives exactly that try. Steps that end in a match, or include one that play would refuse, give a fresh try.
- **Changes that had no room** (holding). Once a tab has seen another's saved change to the same thing, it shows that, and has nothing left to save over it. While storage stays as it was, or is emptied, it holds its own change until that's saved, or until it hears of another tab's, which it holds instead.
- **Pars and links** (design, verdict, puzzle, link). Every film that can be played can be matched in its par, and in no fewer turns, and starts with the pools, dip and picture that were drawn. When the verdict gives a par, says that the dip matches, or says that there's no match within 6 turns, that's true. A link that the page has made is never refused, and gives the same film, name and par.
- **Your films** (library, app). Adding a film keeps all the others, in order of when they were saved, and is refused just when its id is already here. Taking one out takes just that one, and picks the film to open as described above. "Remove film" removes nothing until a question has been answered with a yes.

Two more rules rest on checks. On every call, the verdict checks each dip that "Find a dip" proposes, so one that's given out has exactly the par asked for, with the same wand, pools and picture. The build checks each of the 18 films' pars.

## What's only tested

The page around those rules is only tested: that each control uses the right rule, what's drawn and said, what's stored, and that tabs agree. Many tests compare it with model.tests, a plain version of the game that shares only the levels and the wands' outlines with it.

| These are only tested | In these .tests files |
|-|-|
| The page agrees with the model through a long session, and so do several Undos in a row. Hints win each of the 18 in its par. | play, attempt, journal, advice |
| Drags, taps, keys and buttons take the right turns, and dialogs cancel a drag. | stage, keys, controls, wand_guard |
| Just the clicks that the rules name are ignored. | double_click |
| Colors, threads, chips and numbers are read back from the canvases, with the numbers in a few positions. The gallery's pictures are read from the markup. | scene, wand, marks, preview, gallery |
| The page fits windows from 320 by 256 to 1280 by 800. | windows |
| Every step and match is saved and read back for the right film. Old saves load, and damage costs no more than is said above. | tries, saved_stars, last_opened, saved |
| Tabs hear of each other's changes, and look before they save. | other_tabs, news |
| A tab with no room tries again when it should, and the last change is kept. | full_storage, full_storage_sessions |
| Patches lie where they should, a marked pool has the right totals, and dips are found. Two films share an id just when they're the same. | workshop, verdict, finder, draft, design |
| A new film goes last, and leaves other tries and stars alone. A link gets through the clipboard and the address bar. | shelf, library, sharing, link |
| Only the film that the question named is removed, and it stays out. | removal, other_tabs, full_storage |

The scripts in test/ use up the browser's real quota, empty and block its storage, freeze a tab, interrupt a drag and reset the graphics.

Speeds were measured by hand, on a desktop. A hint or a verdict took under 0.1 s, and the slowest search for a dip took 0.8 s. With 100 large films, the page opened in about 0.6 s and the gallery in 0.4 s. It was also checked by hand that a search stops after 4.5 s, and runs on the page if its worker can't be loaded. The animations were checked by eye, and nobody has listened to the sounds.

## The code

It's all in site/src, and no file imports another in a circle. A player calls each thing in the gallery a *film*, and so do the comments. The types divide that idea up:

| Type | What it is |
|-|-|
| `Film` | The soap alone, at one moment: a wand's patches, each with its pool and its thickness. |
| `Level` | One of the 18 films as it's written in levels.stet. Each is made into a `Puzzle` when the page is built. |
| `Design` | What a maker chooses: the wand, pools, dip and picture. It has no name, and may have no match. |
| `Puzzle` | Any film in the gallery: a `Design` that has a par, with a name. |
| `Game` | One position of play: a `Film`, its target, the lowest side and the turns since the dip. |
| `Attempt` | A try as it stands: a `Game`, its Undo steps, the turns spent and whether a hint was used. |
| `Journal` | An `Attempt` with the list of steps that made it. Only that list is saved. |

| Part | Files |
|-|-|
| Rules of play | shape, film, slope, game, solver, advice, progress, attempt, journal, levels, sketch |
| Rules of making | frame, design, paint, verdict, finder, puzzle, library, link |
| Geometry and painting | point, layout, grip, pose, spectrum, shimmer, words, brush, wand, marks, preview, effects, scene |
| Saving, from the bottom up | storage_keys, item, holding, news, keeper, saved_stars, shelf, saved, slots |
| The page's state, from the bottom up | draft, play, hand, double_press, wand_guard, motion, sounds, moves, other_tabs, own_films |
| Views | app, stage, target, panel, controls, turn_buttons, gallery, help, popup, stars, keys, workshop, easel, sharing, removal |
| The tests' helpers | playing, making, collecting, pointer, screen, reading, model, agreement, helpers |

A change reaches storage, and then another tab, in four steps:

1. It's held in one of three places. `keeper` has the *items*, of which the last change is kept, and `saved` gives each its type. `saved_stars` has the stars, and `shelf` has your films.
2. `slots` writes whatever those three hold unsaved, under the keys in `storage_keys`.
3. If storage won't show other tabs the change, as when it has no room, `news` tells them.
4. In each other tab, `other_tabs` hears of it, and passes it down to the same three places.

The page uses Stet's look, icons, dialog, shortcuts, toasts and extra/undo. It leaves out widgets/tooltips, since a tooltip would cover a turn's preview. The workshop leaves out widgets/tabs, so that its three layers show together, and widgets/list_keys, which moves along one line where a wand needs two.
