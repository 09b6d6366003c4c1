// What a tab holds while storage is full, and what becomes of it once there's room.
import test_tabs { BrowserTab, css, wait }
import ./collecting { open_question, own_films, remove_film }
import ./making { draft_shown, draw, make_film, save_as }
import ./playing { choose_film, film_open, open_slow_game, shows_notice }

with test_tabs

const link_to_old = "/#T2xk.square3-aaaaaaaaa-333333333-444333222"
const link_to_new = "/#TmV3.square3-aaaaaaaaa-333333333-444243222"
const link_to_spare = "/#U3BhcmU.square3-aaaaaaaaa-333333333-243243243"

fn dismiss_notice(tab: BrowserTab) {
  wait(600ms)
  tab.click(css("#notices button"))
  expect not shows_notice(tab)
}

fn open_with_no_room_for_new() -> BrowserTab {
  tab = open_slow_game()
  make_film(tab, "Old", "444 333 222")
  make_film(tab, "Spare", "243 243 243")
  tab.click("Make a film")
  draw(tab, "picture", "444 243 222")
  tab.set_storage_full(true)
  save_as(tab, "New")
  dismiss_notice(tab)
  tab
}

test "removing films to make room saves a film that had none" {
  set_time_limit(5m)
  tab = open_with_no_room_for_new()
  remove_film(tab, "Old")
  tab.set_storage_full(false)
  remove_film(tab, "Spare")
  tab.reload()
  expect own_films(tab) == ["New, 0 stars"]
}

test "saving a film again brings back the notice, or saves it if there's room" {
  set_time_limit(5m)
  tab = open_with_no_room_for_new()
  make_film(tab, "New", "444 243 222")
  expect shows_notice(tab)
  tab.set_storage_full(false)
  make_film(tab, "New", "444 243 222")
  tab.reload()
  expect own_films(tab) == ["Old, 0 stars", "Spare, 0 stars", "New, 0 stars"]
}

type Occasion = turn | undo | dip | hint_again | save | save_again | link | link_again | removal

fn Occasion.happen(self, tab: BrowserTab) {
  match self {
    :turn => tab.press("d")
    :undo => tab.press("z")
    :dip => tab.press("r")
    :hint_again => tab.press("h")
    :save => make_film(tab, "Spare", "243 243 243")
    :save_again => make_film(tab, "New", "444 243 222")
    :link => tab.visit(link_to_spare)
    :link_again => tab.visit(link_to_new)
    :removal => {
      open_question(tab)
      tab.click("Remove")
    }
  }
}

// All that a tab shows of what's kept. It has to be the same after a reload.
fn all_shown(tab: BrowserTab) -> List<Text> {
  var shown: List<Text> = [film_open(tab), "{tab.is_visible("Unmute")}"]
  tab.click("Films")
  shown.extend(tab.texts(css(".films button")))
  tab.press("escape")
  tab.click("Make a film")
  shown.push(draft_shown(tab))
  tab.press("escape")
  shown
}

test "once there's room, any step of play, save, link or removal saves all that the tab holds" {
  set_time_limit(5m)
  occasion = Occasion.all[each(0..Occasion.all.size)]
  tab = open_slow_game()
  tab.visit(link_to_old)

  // It comes to hold stars, Mute, a film, the draft, two tries and the film that was last opened.
  tab.set_storage_full(true)
  choose_film(tab, "Sunset")
  for key in ["b", "z"] { tab.press(key) }
  tab.click("Mute")
  make_film(tab, "New", "444 243 222")
  tab.visit(link_to_old)
  for key in ["h", "b"] { tab.press(key) }

  tab.set_storage_full(false)
  occasion.happen(tab)
  expect not shows_notice(tab)
  before = all_shown(tab)
  tab.reload()
  expect all_shown(tab) == before
}

test "a film that's saved or received with no room always brings the notice back" {
  set_time_limit(5m)
  tab = open_slow_game()
  tab.set_storage_full(true)
  for occasion in [Occasion.link_again, :link_again, :save_again, :save, :save, :link] {
    occasion.happen(tab)
    expect shows_notice(tab)
    dismiss_notice(tab)
  }
}
