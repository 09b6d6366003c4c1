import json
import test_tabs { BrowserTab, css, wait }
import ./helpers { sketched }
import ./making {
  draft_shown, draw, open_workshop, search_for, shown_in, start_search, undo_in_workshop,
  verdict_shown,
}
import ./playing { choose_film }

with test_tabs

fn open_copy_of(name: Str) -> BrowserTab {
  tab = open_workshop()
  tab.click("Close")
  choose_film(tab, name)
  tab.click("Edit a copy")
  tab
}

test "a found dip has the par that was picked, changes nothing else, and can be undone" {
  set_time_limit(120s)
  tab = open_copy_of("Daisy")
  expect verdict_shown(tab) == "Par 2."
  expect search_for(tab, 5) == "" and verdict_shown(tab) == "Par 5."
  expect shown_in(tab, "pools") == "aaaaaaa" and shown_in(tab, "picture") == "2334223"
  tab.click(undo_in_workshop)
  expect shown_in(tab, "dip") == "3243232" and verdict_shown(tab) == "Par 2."
}

test "a dip is found for Crown's par" {
  set_time_limit(120s)
  tab = open_copy_of("Crown")
  draw(tab, "dip", "9")
  expect search_for(tab, 6) == "" and verdict_shown(tab) == "Par 6."
}

test "if no dip is found, it says so until the next change, and the draft is as it was" {
  set_time_limit(120s)
  tab = open_workshop()
  draw(tab, "pools", "abc def ghi")
  expect search_for(tab, 4) == "No dip found for par 4."
  expect draft_shown(tab) == "abcdefghi 333333333 333333333"
  tab.click(undo_in_workshop)
  expect shown_in(tab, "pools") == "abcdefgha" and not tab.has_text(css("dialog"), "No dip")
}

test "a late result never overwrites a later change, even one that's been taken back" {
  set_time_limit(5m)
  tab = open_workshop()
  draw(tab, "picture", "444 243 222")
  for change in ["stroke", "undo", "stroke and undo", "tab", "unheard tab"] {
    start_search(tab, 5)
    expect tab.is_visible("Searching…")
    if change.starts_with("stroke") { draw(tab, "dip", "7") }
    if change.ends_with("undo") { tab.click(undo_in_workshop) }
    if change.ends_with("tab") {
      picture = if change == "tab" { "222 344 343" } else { "342 443 232" }
      tab.store(:local, "draft", json.encode(sketched(picture)), is_heard: change == "tab")
    }

    kept = tab.stored(:local, "draft")
    wait(6s)
    expect tab.stored(:local, "draft") == kept and not tab.is_visible("Searching…")
  }

  expect draft_shown(tab) == "aaaaaaaaa 333333333 342443232"
}

test "of two searches, the later one's par is kept" {
  set_time_limit(120s)
  tab = open_workshop()
  start_search(tab, 5)
  expect search_for(tab, 2) == ""
  wait(6s)
  expect verdict_shown(tab) == "Par 2."
  tab.click(undo_in_workshop)
  expect tab.is_disabled(undo_in_workshop)
}
