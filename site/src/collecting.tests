// Helpers for page tests, which list, send and remove the player's own films.
import test_tabs { BrowserTab, css, open_blank_tab, wait }
import ./making { make_film }
import ./playing { choose_film, open_slow_game }

pub const already_here = "You already have this film."
pub const id_of_one = "square3-aaaaaaaaa-333333333-444243222"
pub const id_of_two = "square3-aaaaaaaaa-333333333-222344343"
pub const id_of_three = "square3-aaaaaaaaa-333333333-444333222"
pub const link_to_mine = "/#TWluZQ.{id_of_one}"
pub const question_about_two = "Remove “Two”?"
pub const film_removed = "Film removed."

pub fn open_with_three_films() -> BrowserTab {
  tab = open_slow_game()
  make_film(tab, "One", "444 243 222")
  make_film(tab, "Two", "222 344 343")
  make_film(tab, "Three", "444 333 222")
  tab
}

// What's stored under a film's key.
pub fn label_text(name: Str) -> Text {
  `{"name":"` + name + `","saved_at":"2027-01-01T00:00:00.000Z"}`
}

// The names in "Your films", as in "1. One".
pub fn listed(tab: BrowserTab) -> List<Text> {
  tab.click("Films")
  names = tab.texts(css("#own .name"))
  tab.click("Close")
  names
}

// What a screen reader calls each of "Your films".
pub fn own_films(tab: BrowserTab) -> List<Text> {
  tab.click("Films")
  count = tab.count(css("#own button"))
  names = List.filled_by(count, index => tab.name_of(own_film(index)))
  tab.click("Close")
  names
}

pub fn own_film(index: Int) -> Text { css("#own button:nth-of-type({index + 1})") }

// The link, from its path on.
pub fn copy_link(tab: BrowserTab) -> Text {
  tab.click("Copy link")
  link = tab.copied() else panic("a link was copied")
  expect link.starts_with("http") and tab.is_visible("Link copied.")
  "/{link.cut_last('/').1 else ""}"
}

pub fn open_as_friend(link: Str) -> BrowserTab {
  tab = open_blank_tab(browser: "friend")
  tab.visit(link)
  tab.set_frame_rate(1)
  tab
}

// A press on the question just after it opens would be half of a double click.
pub fn open_question(tab: BrowserTab) {
  tab.click("Remove film")
  wait(600ms)
}

pub fn remove_film(tab: BrowserTab, name: Str) {
  choose_film(tab, name)
  open_question(tab)
  tab.click("Remove")
}

pub fn is_asking(tab: BrowserTab) -> Bool { tab.count(css("dialog.confirm")) > 0 }
