// What "How to play" explains.
import test_tabs { css, role }
import ./playing { open_game, open_slow_game }

with test_tabs

test "the help explains tries, and what they cost" {
  tab = open_game()
  tab.click("How to play")
  for words in ["Each film keeps your try", "every turn of a try", "how many steps to undo"] {
    expect tab.has_text(css("dialog"), words)
  }
}

test "the help explains the workshop and links" {
  tab = open_game()
  tab.click("How to play")
  for words in ["Make a film", "Edit a copy", "Find a dip", "Your films", "Copy link"] {
    expect tab.has_text(css("dialog"), words)
  }
}

test "the help explains removing" {
  tab = open_slow_game()
  tab.click("How to play")
  expect tab.has_text(role(:dialog), "press “Remove film” to take it out of the gallery")
}
