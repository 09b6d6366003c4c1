// Helpers for page tests, which use the workshop as a maker would.
import test_tabs { BrowserTab, css, open_blank_tab, wait }
import ./screen { choose_film, open_game, turns_taken }

// These tests seldom look at the wand, and its frames take most of a test's time.
pub fn open_slow_game() -> BrowserTab {
  tab = open_game()
  tab.set_frame_rate(1)
  tab
}

pub fn open_workshop() -> BrowserTab {
  tab = open_slow_game()
  tab.click("Make a film")
  tab
}

pub fn patch_of(layer: Str, patch: Int) -> Text {
  css("#{layer} .patches button:nth-of-type({patch + 1})")
}

// What each patch of a layer shows: a letter in "pools", and a number in "picture" or "dip".
pub fn shown_in(tab: BrowserTab, layer: Str) -> Text {
  tab.texts(css("#{layer} .patches {if layer == "pools" { "small" } else { "b" }}")).join("")
}

// Types over each patch that differs from some rows, such as "444 243 222".
pub fn draw(tab: BrowserTab, layer: Str, rows: Str) {
  shown = shown_in(tab, layer)
  for patch, symbol in rows.replace(" ", "").bytes {
    if shown[patch] != symbol { tab.press_in(patch_of(layer, patch), "{Char(symbol)}") }
  }
}

// The whole draft, as in "aaaaaaaaa 333333333 444243222".
pub fn draft_shown(tab: BrowserTab) -> Text {
  ["pools", "dip", "picture"].map(layer => shown_in(tab, layer)).join(" ")
}

pub fn verdict_shown(tab: BrowserTab) -> Text { tab.texts(css(".verdict p"))[0] }

pub fn start_search(tab: BrowserTab, par: Int) {
  tab.type("Par to find", "{par}")
  tab.click("Find a dip")
}

// Returns what the search says when it has ended.
pub fn search_for(tab: BrowserTab, par: Int) -> Text {
  start_search(tab, par)
  wait(100ms)
  tab.texts(css("#search")).join("")
}

pub fn save_as(tab: BrowserTab, name: Str) {
  tab.type("Name", name)
  tab.click("Save")
}

pub fn make_film(tab: BrowserTab, name: Str, picture: Str) {
  tab.click("Make a film")
  draw(tab, "picture", picture)
  save_as(tab, name)
}

// The open film's name, its lowest side and the turns spent, as in "Sash C 1".
pub fn film_open(tab: BrowserTab) -> Text {
  side = tab.name_of(css("#film")).words().list()[4]
  "{tab.texts(css(".heading h2"))[0]} {side} {turns_taken(tab)}"
}

// What a screen reader calls each of "Your films".
pub fn own_films(tab: BrowserTab) -> List<Text> {
  tab.click("Films")
  count = tab.count(css("#own button"))
  names = List.filled_by(count, index => tab.name_of(own_film(index)))
  tab.click("Close")
  names
}

pub fn own_film(index: Int) -> Text { css("#own button:nth-of-type({index + 1})") }

pub fn ending(tab: BrowserTab) -> Text {
  wait(6s)
  tab.texts(css(".ending p")).join("")
}

// The link, from its path on.
pub fn copy_link(tab: BrowserTab) -> Text {
  tab.click("Copy link")
  link = tab.copied() else panic("a link was copied")
  expect link.starts_with("http") and tab.is_visible("Link copied.")
  "/{link.cut_last('/').1 else ""}"
}

pub fn open_as_friend(link: Str) -> BrowserTab {
  tab = open_blank_tab(browser: "friend")
  tab.visit(link)
  tab.set_frame_rate(1)
  tab
}

// A press on the question just after it opens would be half of a double click.
pub fn open_question(tab: BrowserTab) {
  tab.click("Remove film")
  wait(600ms)
}

pub fn remove_film(tab: BrowserTab, name: Str) {
  choose_film(tab, name)
  open_question(tab)
  tab.click("Remove")
}
