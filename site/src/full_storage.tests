// What a tab holds while storage is full, and what becomes of it once there's room.
import test_tabs { BrowserTab, css, wait }
import ./making { draw, make_film, open_slow_game, own_films, remove_film, save_as }

with test_tabs

fn shows_notice(tab: BrowserTab) -> Bool {
  tab.has_text(css("body"), "Your changes couldn't be saved on this device.")
}

fn dismiss_notice(tab: BrowserTab) {
  wait(600ms)
  tab.click(css("#notices button"))
  expect not shows_notice(tab)
}

fn open_with_no_room_for_new() -> BrowserTab {
  tab = open_slow_game()
  make_film(tab, "Old", "444 333 222")
  make_film(tab, "Spare", "243 243 243")
  tab.click("Make a film")
  draw(tab, "picture", "444 243 222")
  tab.set_storage_full(true)
  save_as(tab, "New")
  dismiss_notice(tab)
  tab
}

test "removing films to make room saves a film that had none" {
  set_time_limit(5m)
  tab = open_with_no_room_for_new()
  remove_film(tab, "Old")
  tab.set_storage_full(false)
  remove_film(tab, "Spare")
  tab.reload()
  expect own_films(tab) == ["New, 0 stars"]
}

test "saving a film again brings back the notice, or saves it if there's room" {
  set_time_limit(5m)
  tab = open_with_no_room_for_new()
  make_film(tab, "New", "444 243 222")
  expect shows_notice(tab)
  tab.set_storage_full(false)
  make_film(tab, "New", "444 243 222")
  tab.reload()
  expect own_films(tab) == ["Old, 0 stars", "Spare, 0 stars", "New, 0 stars"]
}
