# Reviews

## 2027-01-08, at bdd5aa6

Two bugs were seen, both with two tabs. Neither is in removing a film.

### What was tried

All of it was on the built page, in Chromium. "Full" means that localStorage was really filled to its quota, with a key of the reviewer's own. "Make room" means deleting that key, and waiting a second.

- About 1,100 random steps in three tabs, on random films of all five wands, against a model written for the review: turns, hints, Undo, dips, links, removals and reloads. Pars, counts, hints, stars and lists all agreed.
- Removing from two tabs at once, by double click, with Enter held, at 320 px, with storage full or blocked, and with another tab frozen or in the back/forward cache. Only the named film went, and it stayed out.
- Malformed links, a link in a background tab, keys pressed behind dialogs, and 18 odd names (emoji, right to left, invisible, markup) through a save, a reload and a link.
- 300 films, and a try of 20,000 steps. The page and the gallery each opened within a second.

### Bugs, worst first

**1. Once a tab has failed to save, it misses other tabs' later changes, even after there's room, and can erase them.** Each case starts in a fresh browser, with tabs A and B open. Without the full storage, each gives the right answer.

- *The draft is lost.* With storage full, press "Edit a copy" on Sunset in A. Make room. In B, open Dawn and press "Edit a copy". Then press Undo in A's workshop.
  - Right: both tabs show Dawn's draft, and A's Undo is disabled. README.md says that "the last changed is kept, and both tabs show it", and that a change in another tab ends Undo's history.
  - Seen: A goes on showing Sunset's draft, with Undo enabled. Undo turns the draft in both tabs into the first one, of all 3s. B gives no warning, its Undo is disabled, and a reload doesn't bring its draft back.
- *A try goes back to an older one.* Open Sash in A. With storage full, turn B. Make room. In tab B, open Sash, turn C, undo, turn C, undo, and take a hint. In A, open Dawn and then Sash.
  - Right: side A lowest, Turns 2 and "Hint used". README.md says that a tab shows its own try only "until it opens the film again".
  - Seen: side B lowest, Turns 1 and no hint. An Undo there replaces B's try, so after a reload B has Turns 1 and no hint too.
- *Stars are missing, and the last film is forgotten.* With storage full, open Sash in A. Make room. In tab B, match Sunset by turning B. In A, open Daisy, turn B, look at the gallery, and reload.
  - Right: "You have 3 of 54 stars.", and the reload opens Daisy.
  - Seen: "You have 0 of 54 stars.", and A still says that changes couldn't be saved. The reload opens Sunset. The stars do show after it.

**2. Choosing the film that's already open doesn't make it the last opened.** Open Sash in tab A, and then Crown in tab B. Choose Sash in A's gallery, and reload A.

- Right: Sash, since README.md says that the browser remembers "the film that was last opened, in any tab".
- Seen: Crown, even if B has been closed, or a turn has been taken on Sash since. Nothing is lost.

### For the owner to decide

- **Making room doesn't save a film that had none, and nor does saving it again.** With storage full, save a new film, and dismiss the notice. Remove your other films, and save the new one again, or open its link. The page says "You already have this film.", with no notice, and after a reload the film is gone. README.md allows this, since only a step of play saves it. But removing films and saving again is just what a player would do.
- **One damaged entry costs every film's stars.** With `{"best":{"Sunset":3,"Dawn":4},"current_level":"Sash"}` under the key "progress", the gallery says "You have 0 of 54 stars.", with no notice. The old text is kept under "progress.unread", but the page never reads it. Play can't write such an entry, but "No star that you've earned is ever lost" has no exception for damage.
- **"Find a dip" can miss,** as README.md says. It missed on 1 of 50 random films, each asked for its own par: `square5-bcabbcaacacbbbcccaccabcba-2323423333333222343343244-2324323333324223243343244`, at par 6. The other 49 dips had the right par.
- **A second toast covers "Copy link"** in a window of 1280 by 813, as when two films are removed in a row.

## 2027-01-08, second review, at b0c0af1

One new bug was seen, and it loses no data. The code hasn't changed since the review above, so its two bugs are still open.

### What was tried

All of it was on the built page, in Chromium, and away from removals and full storage, which the review above covered. It all held, apart from what's listed below.

- **The workshop.** 800 random steps on all five wands, by mouse, keys, and a finger at 320 px, against a model written for the review. Layers, verdicts, marks and Undo agreed. One tap was dropped, when the script scrolled and tapped nearly the same spot within 0.1 s. Taps that fast on neighboring patches all counted.
- **"Find a dip".** About 200 searches, many on plain pictures, and also offline and pressed 30 times in a row. Each dip had the right par, and each search ended within a second.
- **The draft, stars and Mute,** in a tab that was frozen or in the back/forward cache while another changed them. Also damaged drafts, site data cleared during play, a tab closed straight after a match, and clocks from 1969 to the year 10000.
- **Controls.** Held Enter, Space and arrows, Ctrl, Alt and Meta with a side's letter, keys after the focused button has gone, double presses with and without reduced motion, and a drag out of the window.
- **Links.** Under a subfolder, with a query, on plain HTTP, and through Back and Forward.
- **Limits.** Undo stops at exactly 1,000 steps, in play and in the workshop. With 100 films picked to be slow to solve, the page and the gallery each opened within 0.5 s.
- **Display.** Light mode, high contrast, large type, the widest name on a phone, and a reset of the browser's graphics.

### Bugs, worst first

**1. After the browser's graphics are reset, the target goes black and stays so.** A player can meet a reset when a graphics driver restarts, or a phone takes back its graphics memory. Here it was forced.

- Input: start Chromium with canvases on the GPU. Without one, use `--use-gl=angle --use-angle=swiftshader --enable-unsafe-swiftshader --ignore-gpu-blocklist --enable-gpu-rasterization`. Open Sunset, send the DevTools command `Browser.crashGpuProcess`, and wait 8 s.
- Right: "Match this" shows its gold, magenta and green again, with 2, 3 and 4, once the browser has restored the canvas. SPEC.md says that the goal is "a pictured arrangement of gold, magenta and green", and that each color carries a number.
- Seen: the wand comes back in full, but every patch of the target is nearly black, which is the color for 1 unit. Its numbers are dark on dark, and can hardly be read. A turn, Dip again and choosing the same film in the gallery don't mend it. A reload does, and so does opening another film. Crown does the same.

### For the owner to decide

- **A double click on a turn takes two turns.** On Undertow, a double click on "B down" turns B and then C, for Turns 2. So does one on B's bead, if the clicks are 0.25 s apart. Undo doesn't give the turn back, so a slip costs that try its star for par. A held key and a double click on a dialog are both guarded against, but a fast player may want these to count.
- **In high contrast (`forced-colors: active`), the workshop doesn't show which letter or number is picked.** In a light theme its threads can't be seen either, though the pools' letters can. Press "Edit a copy" on Crown to see both.
- **"Find a dip" misses on a plain design,** as README.md allows. On 5 by 5, with a pool for each row and a picture of all 3s, it finds none for par 3, 4, 5 or 6, though each has one. With every row dipped 1 1 5 1 7, the workshop shows "Par 3." and "No dip found for par 3." together.
- **At 320 px with the browser's type set to 24 px, the page and the help scroll sideways.** Mute, Hint and Copy link run past the edge. At 390 px they fit.
