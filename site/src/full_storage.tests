// What a tab holds while storage is full, and what becomes of it once there's room.
// full_storage_sessions.tests has longer sessions of two tabs, which it compares with a model.
import test_tabs { BrowserTab, becomes_true, css, open_blank_tab, role, wait }
import ./collecting {
  copy_link, film_removed, id_of_one, id_of_two, is_asking, label_text, link_to_mine, listed,
  open_question, open_with_three_films, own_films, remove_film,
}
import ./making {
  draft_shown, draw, make_film, save_as, search_for, shown_in, undo_in_workshop, verdict_shown,
}
import ./playing {
  choose_film, film_open, full_notice, open_game, open_slow_game, press_keys, shows_notice,
  star_total, try_on, turn,
}

with test_tabs

const link_to_old = "/#T2xk.square3-aaaaaaaaa-333333333-444333222"
const link_to_new = "/#TmV3.square3-aaaaaaaaa-333333333-444243222"
const link_to_spare = "/#U3BhcmU.square3-aaaaaaaaa-333333333-243243243"

fn dismiss_notice(tab: BrowserTab) {
  wait(600ms)
  tab.click(css("#notices button"))
  expect not shows_notice(tab)
}

fn open_with_no_room_for_new() -> BrowserTab {
  tab = open_slow_game()
  make_film(tab, "Old", "444 333 222")
  make_film(tab, "Spare", "243 243 243")
  tab.click("Make a film")
  draw(tab, "picture", "444 243 222")
  tab.set_storage_full(true)
  save_as(tab, "New")
  dismiss_notice(tab)
  tab
}

test "removing films to make room saves a film that had none" {
  set_time_limit(5m)
  tab = open_with_no_room_for_new()
  remove_film(tab, "Old")
  tab.set_storage_full(false)
  remove_film(tab, "Spare")
  tab.reload()
  expect own_films(tab) == ["New, 0 stars"]
}

test "saving a film again brings back the notice, or saves it if there's room" {
  set_time_limit(5m)
  tab = open_with_no_room_for_new()
  make_film(tab, "New", "444 243 222")
  expect shows_notice(tab)
  tab.set_storage_full(false)
  make_film(tab, "New", "444 243 222")
  tab.reload()
  expect own_films(tab) == ["Old, 0 stars", "Spare, 0 stars", "New, 0 stars"]
}

type Occasion = turn | undo | dip | hint_again | save | save_again | link | link_again | removal

fn Occasion.happen(self, tab: BrowserTab) {
  match self {
    :turn => tab.press("d")
    :undo => tab.press("z")
    :dip => tab.press("r")
    :hint_again => tab.press("h")
    :save => make_film(tab, "Spare", "243 243 243")
    :save_again => make_film(tab, "New", "444 243 222")
    :link => tab.visit(link_to_spare)
    :link_again => tab.visit(link_to_new)
    :removal => {
      open_question(tab)
      tab.click("Remove")
    }
  }
}

// All that a tab shows of what's kept. It has to be the same after a reload.
fn all_shown(tab: BrowserTab) -> List<Text> {
  var shown: List<Text> = [film_open(tab), "{tab.is_visible("Unmute")}"]
  tab.click("Films")
  shown.extend(tab.texts(css(".films button")))
  tab.press("escape")
  tab.click("Make a film")
  shown.push(draft_shown(tab))
  tab.press("escape")
  shown
}

test "once there's room, any step of play, save, link or removal saves all that the tab holds" {
  set_time_limit(5m)
  occasion = Occasion.all[each(0..Occasion.all.size)]
  tab = open_slow_game()
  tab.visit(link_to_old)

  // It comes to hold stars, Mute, a film, the draft, two tries and the film that was last opened.
  tab.set_storage_full(true)
  choose_film(tab, "Sunset")
  for key in ["b", "z"] { tab.press(key) }
  tab.click("Mute")
  make_film(tab, "New", "444 243 222")
  tab.visit(link_to_old)
  for key in ["h", "b"] { tab.press(key) }

  tab.set_storage_full(false)
  occasion.happen(tab)
  expect not shows_notice(tab)
  before = all_shown(tab)
  tab.reload()
  expect all_shown(tab) == before
}

test "a film that's saved or received with no room always brings the notice back" {
  set_time_limit(5m)
  tab = open_slow_game()
  tab.set_storage_full(true)
  for occasion in [Occasion.link_again, :link_again, :save_again, :save, :save, :link] {
    occasion.happen(tab)
    expect shows_notice(tab)
    dismiss_notice(tab)
  }
}

test "while storage is full, play goes on with a notice, and a try is saved once there's room" {
  set_time_limit(120s)
  tab = open_game()
  tab.set_storage_full(true)
  expect not shows_notice(tab)
  tab.press("c")
  expect tab.has_text(role(:alert), full_notice)
  choose_film(tab, "Sash")
  expect try_on(tab, "Sunset") == "Sunset C 1"
  choose_film(tab, "Sash")
  tab.set_storage_full(false)
  tab.press("c")
  tab.reload()
  expect ["Sunset", "Sash"].map(film => try_on(tab, film)) == ["Sunset C 1", "Sash C 1"]
}

test "while storage is full, making and playing go on, and all is saved once there's room" {
  set_time_limit(5m)
  tab = open_slow_game()
  tab.set_storage_full(true)
  make_film(tab, "One", "444 243 222")
  expect tab.has_text(role(:alert), full_notice)
  make_film(tab, "Two", "222 344 343")
  for key in ["c", "d", "b", "a"] { tab.press(key) }
  expect own_films(tab) == ["One, 0 stars", "Two, 3 stars"]
  tab.set_storage_full(false)
  tab.press("z")
  tab.reload()
  expect own_films(tab) == ["One, 0 stars", "Two, 3 stars, in progress"]
  tab.click("Make a film")
  expect draft_shown(tab) == "aaaaaaaaa 333333333 222344343"
}

test "while storage is full, a link can be opened, edited, given a dip, saved and copied" {
  set_time_limit(120s)
  tab = open_blank_tab()
  tab.set_storage_full(true)
  tab.visit(link_to_mine)
  expect tab.has_text(role(:alert), full_notice)
  expect copy_link(tab) == link_to_mine
  tab.click("Edit a copy")
  expect search_for(tab, 2) == "" and verdict_shown(tab) == "Par 2."
  save_as(tab, "Mine")
  expect copy_link(tab).ends_with("-444243222") and copy_link(tab) != link_to_mine
}

test "a film can be removed while storage is full" {
  set_time_limit(5m)
  tab = open_with_three_films()
  tab.set_storage_full(true)
  remove_film(tab, "One")
  expect tab.is_visible(film_removed) and film_open(tab) == "Two A 0"
  tab.reload()
  expect listed(tab) == ["1. Two", "2. Three"]
}

test "a removed film that had no room isn't saved once there's room" {
  set_time_limit(5m)
  tab = open_slow_game()
  tab.set_storage_full(true)
  make_film(tab, "One", "444 243 222")
  remove_film(tab, "One")
  tab.set_storage_full(false)
  tab.press("c")
  tab.reload()
  expect film_open(tab) == "Sunset C 1" and listed(tab).is_empty()
}

// A tab that has had no room follows the same rules as any other.

test "a draft that had no room gives way to another tab's later one, and so does its Undo" {
  set_time_limit(5m)
  (first, second) = (open_slow_game(), open_slow_game())
  first.set_storage_full(true)
  first.click("Edit a copy")
  expect shows_notice(first)
  first.set_storage_full(false)
  choose_film(second, "Dawn")
  second.click("Edit a copy")
  for tab in [first, second] { expect shown_in(tab, "dip") == "223414354" }
  expect first.is_disabled(undo_in_workshop) and not shows_notice(first)
}

test "a try that had no room gives way to another tab's later one" {
  set_time_limit(5m)
  first = open_slow_game()
  choose_film(first, "Sash")
  second = open_slow_game()
  first.set_storage_full(true)
  first.press("b")
  first.set_storage_full(false)
  press_keys(second, "czczh")
  for film in ["Dawn", "Sash"] { choose_film(first, film) }
  for _ in 0..2 {
    expect film_open(first) == "Sash A 2" and first.is_visible("Hint used")
    first.reload()
  }
}

test "a save that's tried again doesn't replace another tab's later change" {
  set_time_limit(5m)
  (first, second) = (open_game(), open_game())
  first.set_storage_full(true)
  first.press("c")
  first.set_storage_full(false)
  turn(second, "DA")
  choose_film(first, "Sash")
  first.press("c")
  expect try_on(open_game(), "Sunset") == "Sunset A 2"
}

test "a held try gives way to a change that went unheard, but not to damage or an emptied key" {
  set_time_limit(5m)
  (text, kept): (Text?, Text) = each(
    (`[{"turn":"d"},"undo"]`, "Sunset A 1"),
    (`[{"turn":"d`, "Sunset C 2"),
    (none, "Sunset C 2"),
  )
  tab = open_slow_game()
  tab.press("d")
  tab.set_storage_full(true)
  tab.press("c")
  choose_film(tab, "Sash")
  tab.set_storage_full(false)
  tab.store(:local, "try/Sunset", text, is_heard: false)
  tab.press("c")
  tab.reload()
  choose_film(tab, "Sunset")
  expect film_open(tab) == kept
}

test "if neither tab has room, both hold the later draft, and either can save it" {
  set_time_limit(5m)
  (first, second) = (open_slow_game(), open_slow_game())
  for tab in [first, second] { tab.set_storage_full(true) }
  first.click("Edit a copy")
  choose_film(second, "Dawn")
  second.click("Edit a copy")
  expect becomes_true(5s, () => shown_in(first, "dip") == "223414354")
  expect first.is_disabled(undo_in_workshop) and shows_notice(first)
  second.close()
  first.set_storage_full(false)
  first.press("escape")
  first.press("c")
  first.reload()
  first.click("Make a film")
  expect shown_in(first, "dip") == "223414354"
}

test "a tab that had no room for the film it opened has others' stars, and loses its notice" {
  set_time_limit(5m)
  (first, second) = (open_slow_game(), open_slow_game())
  first.set_storage_full(true)
  choose_film(first, "Sash")
  expect shows_notice(first)
  first.set_storage_full(false)
  second.press("b")
  choose_film(first, "Daisy")
  first.press("b")
  expect star_total(first) == "You have 3 of 54 stars." and not shows_notice(first)
  first.reload()
  expect film_open(first) == "Daisy B 1"
}

test "the notice stays until the last thing that's held is saved or gives way" {
  set_time_limit(120s)
  tab = open_slow_game()
  tab.set_storage_full(true)
  for their_try in [`["hint"]`, `[{"turn":"d"}]`] {
    tab.click("Mute")
    press_keys(tab, "cz")
    tab.store(:local, "try/Sunset", their_try)
    expect shows_notice(tab)
    tab.click("Unmute")
    expect not shows_notice(tab)
  }
}

test "stars that had no room are saved at the next step, even if another tab has saved since" {
  set_time_limit(5m)
  (first, second) = (open_game(), open_game())
  first.set_storage_full(true)
  first.press("b")
  first.set_storage_full(false)
  if each(true, false) {
    choose_film(second, "Ribbons")
    second.press("c")
    first.press("z")
    first.reload()
    expect star_total(first) == "You have 6 of 54 stars."
  } else {
    first.press("z")
    first.reload()
    expect star_total(first) == "You have 3 of 54 stars."
  }
}

test "a film that had no room doesn't rename the same film that another tab has saved since" {
  set_time_limit(120s)
  tab = open_slow_game()
  tab.set_storage_full(true)
  make_film(tab, "Mine", "444 243 222")
  tab.set_storage_full(false)
  tab.store(:local, "film/{id_of_one}", label_text("Theirs"), is_heard: each(true, false))
  tab.press("c")
  tab.reload()
  expect own_films(tab) == ["Theirs, 0 stars, in progress"]
}

test "a film that had no room in two tabs goes from both, and neither saves it later" {
  set_time_limit(5m)
  (first, second) = (open_slow_game(), open_slow_game())
  for tab in [first, second] {
    tab.set_storage_full(true)
    make_film(tab, "One", "444 243 222")
    make_film(tab, "Two", "222 344 343")
  }

  open_question(second)
  remove_film(first, "Two")
  expect becomes_true(5s, () => film_open(second) == "One A 0") and not is_asking(second)
  for tab in [first, second] { tab.set_storage_full(false) }
  for tab in [second, first] {
    tab.press("c")
    tab.reload()
    expect listed(tab) == ["1. One"]
  }
}

test "a film that had no room here isn't saved after another tab has saved and removed it" {
  set_time_limit(5m)
  tab = open_slow_game()
  tab.set_storage_full(true)
  make_film(tab, "Two", "222 344 343")
  tab.set_storage_full(false)
  tab.store(:local, "film/{id_of_two}", `{"name":"Two","saved_at":"2030-01-01T00:00:00.000Z"}`)
  tab.store(:local, "film/{id_of_two}", none)
  tab.press("c")
  tab.reload()
  expect film_open(tab) == "Sunset C 1" and listed(tab).is_empty()
}
