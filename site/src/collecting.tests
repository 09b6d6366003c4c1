// Helpers for page tests, which list, send and remove the player's own films.
import test_tabs { BrowserTab, css, open_blank_tab, wait }
import ./playing { choose_film }

pub const already_here = "You already have this film."

// What a screen reader calls each of "Your films".
pub fn own_films(tab: BrowserTab) -> List<Text> {
  tab.click("Films")
  count = tab.count(css("#own button"))
  names = List.filled_by(count, index => tab.name_of(own_film(index)))
  tab.click("Close")
  names
}

pub fn own_film(index: Int) -> Text { css("#own button:nth-of-type({index + 1})") }

// The link, from its path on.
pub fn copy_link(tab: BrowserTab) -> Text {
  tab.click("Copy link")
  link = tab.copied() else panic("a link was copied")
  expect link.starts_with("http") and tab.is_visible("Link copied.")
  "/{link.cut_last('/').1 else ""}"
}

pub fn open_as_friend(link: Str) -> BrowserTab {
  tab = open_blank_tab(browser: "friend")
  tab.visit(link)
  tab.set_frame_rate(1)
  tab
}

// A press on the question just after it opens would be half of a double click.
pub fn open_question(tab: BrowserTab) {
  tab.click("Remove film")
  wait(600ms)
}

pub fn remove_film(tab: BrowserTab, name: Str) {
  choose_film(tab, name)
  open_question(tab)
  tab.click("Remove")
}
