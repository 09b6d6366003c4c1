// A tab that has had no room follows the same rules as any other.
import random
import test_tabs { BrowserTab, becomes_true }
import ./making { draw, shown_in, undo_in_workshop }
import ./playing {
  choose_film, film_open, name_shown, open_slow_game, press_keys, shows_notice, star_total,
}

with test_tabs

test "a draft that had no room gives way to another tab's later one, and so does its Undo" {
  set_time_limit(5m)
  (first, second) = (open_slow_game(), open_slow_game())
  first.set_storage_full(true)
  first.click("Edit a copy")
  expect shows_notice(first)
  first.set_storage_full(false)
  choose_film(second, "Dawn")
  second.click("Edit a copy")
  for tab in [first, second] { expect shown_in(tab, "dip") == "223414354" }
  expect first.is_disabled(undo_in_workshop) and not shows_notice(first)
}

test "a try that had no room gives way to another tab's later one" {
  set_time_limit(5m)
  first = open_slow_game()
  choose_film(first, "Sash")
  second = open_slow_game()
  first.set_storage_full(true)
  first.press("b")
  first.set_storage_full(false)
  press_keys(second, "czczh")
  for film in ["Dawn", "Sash"] { choose_film(first, film) }
  for _ in 0..2 {
    expect film_open(first) == "Sash A 2" and first.is_visible("Hint used")
    first.reload()
  }
}

test "a tab that had no room for the film it opened has others' stars, and loses its notice" {
  set_time_limit(5m)
  (first, second) = (open_slow_game(), open_slow_game())
  first.set_storage_full(true)
  choose_film(first, "Sash")
  expect shows_notice(first)
  first.set_storage_full(false)
  second.press("b")
  choose_film(first, "Daisy")
  first.press("b")
  expect star_total(first) == "You have 3 of 54 stars." and not shows_notice(first)
  first.reload()
  expect film_open(first) == "Daisy B 1"
}

test "if neither tab has room, both hold the later draft, and either can save it" {
  set_time_limit(5m)
  (first, second) = (open_slow_game(), open_slow_game())
  for tab in [first, second] { tab.set_storage_full(true) }
  first.click("Edit a copy")
  choose_film(second, "Dawn")
  second.click("Edit a copy")
  expect becomes_true(5s, () => shown_in(first, "dip") == "223414354")
  expect first.is_disabled(undo_in_workshop) and shows_notice(first)
  second.close()
  first.set_storage_full(false)
  first.press("escape")
  first.press("c")
  first.reload()
  first.click("Make a film")
  expect shown_in(first, "dip") == "223414354"
}

test "a held try gives way to a change that went unheard, but not to damage or an emptied key" {
  set_time_limit(5m)
  (text, kept): (Text?, Text) = each(
    (`[{"turn":"d"},"undo"]`, "Sunset A 1"),
    (`[{"turn":"d`, "Sunset C 2"),
    (none, "Sunset C 2"),
  )
  tab = open_slow_game()
  tab.press("d")
  tab.set_storage_full(true)
  tab.press("c")
  choose_film(tab, "Sash")
  tab.set_storage_full(false)
  tab.store(:local, "try/Sunset", text, is_heard: false)
  tab.press("c")
  tab.reload()
  choose_film(tab, "Sunset")
  expect film_open(tab) == kept
}

test "the notice stays until the last thing that's held is saved or gives way" {
  set_time_limit(120s)
  tab = open_slow_game()
  tab.set_storage_full(true)
  for their_try in [`["hint"]`, `[{"turn":"d"}]`] {
    tab.click("Mute")
    press_keys(tab, "cz")
    tab.store(:local, "try/Sunset", their_try)
    expect shows_notice(tab)
    tab.click("Unmute")
    expect not shows_notice(tab)
  }
}

// In a script, "full" and "room" are about storage. Any other word is a tab's number and then what
// it does: d draws, u undoes that, m presses Mute, p plays a step, w wins a film that's new, and s
// and t open Sash and Undertow.
test "whichever tab had no room, and whenever, the last change to each thing is the one kept" {
  set_time_limit(5m)
  play_out(
    each(
      // The later change has room.
      "full 1wdmpt room 2wdmmps 1p 2tp",
      // Neither has room, and either is the first to save.
      "full 1wdmpt 2wdmmps room 1p 2tp",
      "full 1dmpt 2dmmpt room 2p 1p",
      // The later change leaves storage as it was.
      "1d full 1dmt room 2dumms 1p",
      // Nobody else changes what's held, though they save other things.
      "full 1wdmpt room 2w 1p",
      "2w full 1dt room 2mp 1p",
    )
  )
}

test "so it is in random sessions" {
  set_time_limit(5m)
  var dice = random.new(each(0..4))
  words = List.filled_by(16, index => {
    if index % 4 == 0 {
      return if index == 0 or dice.below(2) == 0 { "full" } else { "room" }
    }

    "{1 + dice.below(2)}{Char("ddummppst"[dice.below(9)])}"
  })

  play_out("{words.join(" ")} room 1p 2p")
}

// What a tab showed just after it changed something.
data Change { shown: Text, tab: Int, is_saved: Bool }

data Session {
  tabs: List<BrowserTab>,
  is_full: Bool = false,
  wins: Int = 0,
  last_changes: Map<Text, Change> = Map(),
}

// By a script's end, each tab that holds anything has taken a step with room.
fn play_out(script: Str) {
  first = open_slow_game()
  choose_film(first, "Sash")
  var session = Session { tabs: [first, open_slow_game()] }
  for word in script.words() {
    if word == "full" or word == "room" {
      session.is_full = word == "full"
      for tab in session.tabs { tab.set_storage_full(session.is_full) }
    } else {
      for letter in word[1..].bytes { session.act(word[0] - '1', letter) }
    }
  }

  expect session.last_changes.all((_, change) => change.is_saved)
  expect not session.tabs.any(tab => shows_notice(tab))
  session.tabs.push(open_slow_game())
  session.check(2, "last opened", name_shown(session.tabs[2]))
  for number in 0..3 { session.check_all(number) }
}

fn Session.act(edit self, number: Int, letter: u8) {
  tab = copy @tabs[number]
  match letter {
    'd' | 'u' => @change_draft(number, is_undo: letter == 'u')
    'm' => {
      @check(number, "sound", sound_shown(tab))
      tab.press_in(sound_shown(tab), "enter")
      @note(number, "sound", sound_shown(tab))
    }
    'p' => {
      tab.press(if tab.is_enabled("Undo") { "z" } else { "c" })
      @note(number, name_shown(tab), film_open(tab))
      @note_step(number)
    }
    'w' => {
      (film, key) = [("Sunset", "b"), ("Ribbons", "c")][@wins]
      @open(number, film)
      tab.press(key)
      @wins += 1
      @note_step(number)
      @open(number, "Sash")
    }
    else => @open(number, if letter == 's' { "Sash" } else { "Undertow" })
  }
}

fn Session.change_draft(edit self, number: Int, is_undo: Bool) {
  tab = copy @tabs[number]
  tab.press_in("Make a film", "enter")
  before = shown_in(tab, "dip")
  @check(number, "draft", before)

  // No Undo can erase a draft that another tab has saved since.
  if @last_changes.get("draft") is some(last) and last.is_saved and last.tab != number {
    expect tab.is_disabled(undo_in_workshop)
  }

  if not is_undo {
    // Each tab paints a patch of its own, so that their drafts differ.
    draw(tab, "dip", "{before[..number]}{(before[number] - '0') % 9 + 1}")
  } else if tab.is_enabled(undo_in_workshop) {
    tab.press_in(undo_in_workshop, "enter")
  }

  if shown_in(tab, "dip") != before { @note(number, "draft", shown_in(tab, "dip")) }
  tab.press("escape")
}

fn Session.open(edit self, number: Int, film: Str) {
  choose_film(@tabs[number], film)
  @check(number, film, film_open(@tabs[number]))
  @note(number, "last opened", film)
}

fn Session.note(edit self, number: Int, thing: Str, shown: Str) {
  @last_changes[thing] = Change { shown, tab: number, is_saved: not @is_full }
}

fn Session.note_step(edit self, number: Int) {
  for _, edit change in @last_changes {
    if change.tab == number and not @is_full { change.is_saved = true }
  }
}

// A tab has to show the last change to a thing, unless another tab has yet to save that.
fn Session.check(self, number: Int, thing: Str, shown: Str) {
  last = @last_changes.get(thing) else return
  if last.is_saved or last.tab == number { expect (thing, shown) == (thing, last.shown[..]) }
}

fn Session.check_all(edit self, number: Int) {
  tab = copy @tabs[number]
  @check(number, "sound", sound_shown(tab))
  expect star_total(tab) == "You have {3 * @wins} of 54 stars."
  for film in ["Sash", "Undertow"] { @open(number, film) }
  tab.click("Make a film")
  @check(number, "draft", shown_in(tab, "dip"))
}

fn sound_shown(tab: BrowserTab) -> Text {
  if tab.is_visible("Mute") { "Mute" } else { "Unmute" }
}
