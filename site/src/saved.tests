import test_tabs
import time
import ./playing { open_game, open_slow_game, turn }

with test_tabs

test "everything is stored under the key and in the form that it always was" {
  set_time_limit(120s)
  id = "square3-aaaaaaaaa-333333333-444243222"
  tab = open_slow_game()
  turn(tab, "B")
  tab.visit("/#TmV3.{id}")
  for key in ["h", "c", "r", "z"] { tab.press(key) }
  tab.click("Mute")
  tab.click("Edit a copy")

  expect tab.stored_keys(:local).sorted()
    == ["draft", "film/{id}", "muted", "progress", "try/Sunset", "try/{id}"]
  expect tab.stored(:local, "progress") == `{"best":{"Sunset":3},"current_level":"` + id + `"}`
  expect tab.stored(:local, "try/Sunset") == `[{"turn":"b"}]`
  expect tab.stored(:local, "try/{id}") == `["hint",{"turn":"c"},"dip_again","undo"]`
  expect tab.stored(:local, "muted") == "true"
  expect tab.stored(:local, "draft")
    == `{"frame":"square3","pools":[0,0,0,0,0,0,0,0,0],`
      + `"dip":[3,3,3,3,3,3,3,3,3],"picture":[4,4,4,2,4,3,2,2,2]}`
  label = tab.stored(:local, "film/{id}") else panic("the film is saved")
  saved_at = label.strip_prefix(`{"name":"New","saved_at":"`)?.strip_suffix(`"}`)
  expect saved_at is some(moment) and time.parse(moment) is not none
}

test "the sound stays off after a reload" {
  tab = open_game()
  tab.click("Mute")
  tab.reload()
  tab.click("Unmute")
  expect tab.is_visible("Mute")
}
