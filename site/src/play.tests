import random
import test_tabs { BrowserTab, css, role, wait }
import ./levels { levels }
import ./model { Board, Cell, Model }
import ./playing { choose_film, open_game }

with test_tabs

// After each key, all that the page says has to agree with the model. Each session first plays
// into a pop and back, then wanders, and at last wins and wanders on from there. Besides the keys,
// "!" reloads the page, and ">" visits another film and comes back.
test "a long session of keys agrees with the model" {
  set_time_limit(5m)
  (index, popping, winning) =
    each((1, "bab", "c"), (3, "ba", "bd"), (8, "e", "bdbe"), (10, "e", "bce"))
  tab = open_game()
  tab.resize(360, 800)
  tab.set_reduced_motion(true)
  choose_film(tab, levels[index].name)
  var session = Session { tab, model: Model(levels[index]) }
  session.press(popping)
  expect session.model.board.has_popped()
  session.press("!hrzz" + random_keys(index, 25) + "!>r" + winning)
  expect session.model.board.is_won()
  session.press("hz" + random_keys(index + 100, 15) + ">!")
  tab.press("g")
  expect tab.is_visible("You have {session.best} of 54 stars.")
}

fn random_keys(seed: Int, count: Int) -> Text {
  keys = ["a", "b", "c", "d", "e", "f", "z", "z", "z", "r", "h"]
  var dice = random.new(seed)
  List.filled_by(count, _ => keys[dice.below(keys.size)]).join("")
}

data Session { tab: BrowserTab, model: Model, best: Int = 0, shows_hint: Bool = false }

fn Session.press(edit self, keys: Str) {
  for key in keys.bytes {
    match key {
      '!' => @tab.reload()
      '>' => for name in ["Sunset", @model.level.name] { choose_film(@tab, name) }
      else => @tab.press("{Char(key)}")
    }

    @follow(key)
    wait(250ms)
    expect_film_and_counts(@tab, @model)
    expect_controls(@tab, @model)
    expect @tab.is_visible(css(".hint")) == @shows_hint
  }
}

fn Session.follow(edit self, key: u8) {
  match key {
    'z' => @model.undo()
    'r' | '!' | '>' if @model.board.is_won() => @model = Model(@model.level)
    '!' | '>' => {}
    'r' if @model.board.turns > 0 => @model.dip_again()
    'h' if not @model.board.is_over() => @model.take_hint()
    'a'..='f' if @model.board.allows(key - 'a') => @model.turn(key - 'a')
    else => return
  }

  @shows_hint = key == 'h'
  if @model.board.is_won() { @best = max(@best, @model.stars()) }
}

fn expect_film_and_counts(tab: BrowserTab, model: Model) {
  board = model.board
  (film, target) = (columns(board, cell => cell.units), columns(board, cell => cell.goal))
  expect tab.name_of(css("#film"))
    == "The film, with side {letter(board.lowest)} lowest. Its columns are {film}."
  expect tab.name_of(css("#target")) == "The target. Its columns are {target}."
  expect tab.texts(css(".counts dd"))
    == ["{board.matching()}/{board.cells.size}", "{model.turns_spent}", "{model.level.par}"]
  expect tab.is_visible("Hint used") == model.had_hint
}

fn expect_controls(tab: BrowserTab, model: Model) {
  board = model.board
  expect ["Undo", "Dip again", "Hint"].map(tool => tab.is_disabled(tool))
    == [model.earlier.is_empty(), board.turns == 0, board.is_over()]
  expect tab.texts(role(:alert)).join("") == announcement(model)
  for side in 0..board.sides {
    if not board.allows(side) { continue }
    warning = if board.after(side).has_popped() { ", which pops the film" } else { "" }
    expect tab.is_enabled("Turn {letter(side)} down{warning}")
  }
}

fn announcement(model: Model) -> Text {
  if model.board.has_popped() { return "Pop! A patch drained to zero." }
  if not model.board.is_won() { return "" }
  earned = ["★☆☆", "★★☆", "★★★"][model.stars() - 1]
  wasted = model.turns_spent - model.level.par
  turns = if wasted == 0 { "No turn" } else { wasted.with_noun("turn", "turns") }
  "Matched! {earned} {turns} wasted, {if model.had_hint { "with a hint" } else { "and no hint" }}."
}

fn letter(side: Int) -> Str { "ABCDEF"[side..side + 1] }

// A number for each patch, a column at a time from the left, and each column from its top.
fn columns(board: Board, number: fn(Cell) -> Int) -> Text {
  var by_column = Map<Int, List<Text>>()
  for cell in board.cells.sorted_by(cell => (hundredths(cell.x), hundredths(cell.y))) {
    by_column.get_or_insert(hundredths(cell.x), []).push("{number(cell)}")
  }

  by_column.values().map(column => column.join(" ")).join(", ")
}

fn hundredths(length: F64) -> Int { (length * 100.0).round().to_int_clamped() }
