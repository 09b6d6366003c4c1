# Reviews

## 2027-01-08, at bdd5aa6

Two bugs were seen, both with two tabs. Neither is in removing a film.

### What was tried

All of it was on the built page, in Chromium. "Full" means that localStorage was really filled to its quota, with a key of the reviewer's own. "Make room" means deleting that key, and waiting a second.

- About 1,100 random steps in three tabs, on random films of all five wands, against a model written for the review: turns, hints, Undo, dips, links, removals and reloads. Pars, counts, hints, stars and lists all agreed.
- Removing from two tabs at once, by double click, with Enter held, at 320 px, with storage full or blocked, and with another tab frozen or in the back/forward cache. Only the named film went, and it stayed out.
- Malformed links, a link in a background tab, keys pressed behind dialogs, and 18 odd names (emoji, right to left, invisible, markup) through a save, a reload and a link.
- 300 films, and a try of 20,000 steps. The page and the gallery each opened within a second.

### Bugs, worst first

**1. Once a tab has failed to save, it misses other tabs' later changes, even after there's room, and can erase them.** Each case starts in a fresh browser, with tabs A and B open. Without the full storage, each gives the right answer.

- *The draft is lost.* With storage full, press "Edit a copy" on Sunset in A. Make room. In B, open Dawn and press "Edit a copy". Then press Undo in A's workshop.
  - Right: both tabs show Dawn's draft, and A's Undo is disabled. README.md says that "the last changed is kept, and both tabs show it", and that a change in another tab ends Undo's history.
  - Seen: A goes on showing Sunset's draft, with Undo enabled. Undo turns the draft in both tabs into the first one, of all 3s. B gives no warning, its Undo is disabled, and a reload doesn't bring its draft back.
- *A try goes back to an older one.* Open Sash in A. With storage full, turn B. Make room. In tab B, open Sash, turn C, undo, turn C, undo, and take a hint. In A, open Dawn and then Sash.
  - Right: side A lowest, Turns 2 and "Hint used". README.md says that a tab shows its own try only "until it opens the film again".
  - Seen: side B lowest, Turns 1 and no hint. An Undo there replaces B's try, so after a reload B has Turns 1 and no hint too.
- *Stars are missing, and the last film is forgotten.* With storage full, open Sash in A. Make room. In tab B, match Sunset by turning B. In A, open Daisy, turn B, look at the gallery, and reload.
  - Right: "You have 3 of 54 stars.", and the reload opens Daisy.
  - Seen: "You have 0 of 54 stars.", and A still says that changes couldn't be saved. The reload opens Sunset. The stars do show after it.

**2. Choosing the film that's already open doesn't make it the last opened.** Open Sash in tab A, and then Crown in tab B. Choose Sash in A's gallery, and reload A.

- Right: Sash, since README.md says that the browser remembers "the film that was last opened, in any tab".
- Seen: Crown, even if B has been closed, or a turn has been taken on Sash since. Nothing is lost.

### For the owner to decide

- **Making room doesn't save a film that had none, and nor does saving it again.** With storage full, save a new film, and dismiss the notice. Remove your other films, and save the new one again, or open its link. The page says "You already have this film.", with no notice, and after a reload the film is gone. README.md allows this, since only a step of play saves it. But removing films and saving again is just what a player would do.
- **One damaged entry costs every film's stars.** With `{"best":{"Sunset":3,"Dawn":4},"current_level":"Sash"}` under the key "progress", the gallery says "You have 0 of 54 stars.", with no notice. The old text is kept under "progress.unread", but the page never reads it. Play can't write such an entry, but "No star that you've earned is ever lost" has no exception for damage.
- **"Find a dip" can miss,** as README.md says. It missed on 1 of 50 random films, each asked for its own par: `square5-bcabbcaacacbbbcccaccabcba-2323423333333222343343244-2324323333324223243343244`, at par 6. The other 49 dips had the right par.
- **A second toast covers "Copy link"** in a window of 1280 by 813, as when two films are removed in a row.
