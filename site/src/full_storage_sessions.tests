// Two tabs act in turn while storage fills and empties. Whichever had no room, and whenever, the
// last change to each thing is the one that's kept, no star is lost, and the notice goes.
import random
import test_tabs { BrowserTab }
import ./making { draw, shown_in, undo_in_workshop }
import ./playing { choose_film, film_open, name_shown, open_slow_game, shows_notice, star_total }

with test_tabs

type Event = fill_storage | make_room | first(List<Deed>) | second(List<Deed>)

// `draw` and `undo_drawing` change the draft. `step` takes a turn or undoes one. `win` matches a
// film that hasn't been matched yet, and then opens Sash.
type Deed = draw | undo_drawing | toggle_sound | step | win | open(Text)

test "a later change that has room replaces one that had none" {
  set_time_limit(5m)
  play_out([
    :fill_storage,
    :first([:win, :draw, :toggle_sound, :step, :open("Undertow")]),
    :make_room,
    :second([:win, :draw, :toggle_sound, :toggle_sound, :step, :open("Sash")]),
    :first([:step]),
    :second([:open("Undertow"), :step]),
  ])
}

test "if neither change had room, the later is kept when the earlier tab saves first" {
  set_time_limit(5m)
  play_out([
    :fill_storage,
    :first([:win, :draw, :toggle_sound, :step, :open("Undertow")]),
    :second([:win, :draw, :toggle_sound, :toggle_sound, :step, :open("Sash")]),
    :make_room,
    :first([:step]),
    :second([:open("Undertow"), :step]),
  ])
}

test "if neither change had room, the later is kept when the later tab saves first" {
  set_time_limit(5m)
  play_out([
    :fill_storage,
    :first([:draw, :toggle_sound, :step, :open("Undertow")]),
    :second([:draw, :toggle_sound, :toggle_sound, :step, :open("Undertow")]),
    :make_room,
    :second([:step]),
    :first([:step]),
  ])
}

test "a later change that leaves storage as it was still replaces one that had no room" {
  set_time_limit(5m)
  play_out([
    :first([:draw]),
    :fill_storage,
    :first([:draw, :toggle_sound, :open("Undertow")]),
    :make_room,
    :second([:draw, :undo_drawing, :toggle_sound, :toggle_sound, :open("Sash")]),
    :first([:step]),
  ])
}

test "what had no room outlasts another tab's win" {
  set_time_limit(5m)
  play_out([
    :fill_storage,
    :first([:win, :draw, :toggle_sound, :step, :open("Undertow")]),
    :make_room,
    :second([:win]),
    :first([:step]),
  ])
}

test "what had no room outlasts another tab's changes to other things" {
  set_time_limit(5m)
  play_out([
    :second([:win]),
    :fill_storage,
    :first([:draw, :open("Undertow")]),
    :make_room,
    :second([:toggle_sound, :step]),
    :first([:step]),
  ])
}

const random_deeds: List<Deed> = [
  :draw, :draw, :undo_drawing, :toggle_sound, :toggle_sound, :step, :step, :open("Sash"),
  :open("Undertow"),
]

test "as two tabs act at random and storage fills and empties, each thing's last change is kept" {
  set_time_limit(5m)
  var dice = random.new(each(0..4))
  events: List<Event> = List.filled_by(16, index => {
    if index % 4 == 0 {
      return if index == 0 or dice.below(2) == 0 { :fill_storage } else { :make_room }
    }

    is_first = dice.below(2) == 0
    deed = random_deeds[dice.below(random_deeds.size)]
    if is_first { :first([deed]) } else { :second([deed]) }
  })

  play_out(events + [:make_room, :first([:step]), :second([:step])])
}

// What a tab showed just after it changed something.
data Change { shown: Text, tab: Int, is_saved: Bool }

data Session {
  tabs: List<BrowserTab>,
  is_full: Bool = false,
  wins: Int = 0,
  last_changes: Map<Text, Change> = Map(),
}

// Both tabs begin on Sash. By the end, each that holds anything has to have taken a step with room.
fn play_out(events: [Event]) {
  first = open_slow_game()
  choose_film(first, "Sash")
  var session = Session { tabs: [first, open_slow_game()] }
  for event in events {
    match event {
      :fill_storage | :make_room => {
        session.is_full = event == :fill_storage
        for tab in session.tabs { tab.set_storage_full(session.is_full) }
      }
      :first(deeds) => for deed in deeds { session.act(0, deed) }
      :second(deeds) => for deed in deeds { session.act(1, deed) }
    }
  }

  expect session.last_changes.all((_, change) => change.is_saved)
  expect not session.tabs.any(tab => shows_notice(tab))
  session.tabs.push(open_slow_game())
  session.check(2, "last opened", name_shown(session.tabs[2]))
  for number in 0..3 { session.check_all(number) }
}

fn Session.act(edit self, number: Int, deed: Deed) {
  tab = copy @tabs[number]
  match deed {
    :draw | :undo_drawing => @change_draft(number, is_undo: deed == :undo_drawing)
    :toggle_sound => {
      @check(number, "sound", sound_shown(tab))
      tab.press_in(sound_shown(tab), "enter")
      @note(number, "sound", sound_shown(tab))
    }
    :step => {
      tab.press(if tab.is_enabled("Undo") { "z" } else { "c" })
      @note(number, name_shown(tab), film_open(tab))
      @note_step(number)
    }
    :win => {
      (film, key) = [("Sunset", "b"), ("Ribbons", "c")][@wins]
      @open(number, film)
      tab.press(key)
      @wins += 1
      @note_step(number)
      @open(number, "Sash")
    }
    :open(film) => @open(number, film)
  }
}

fn Session.change_draft(edit self, number: Int, is_undo: Bool) {
  tab = copy @tabs[number]
  tab.press_in("Make a film", "enter")
  before = shown_in(tab, "dip")
  @check(number, "draft", before)

  // No Undo can erase a draft that another tab has saved since.
  if @last_changes.get("draft") is some(last) and last.is_saved and last.tab != number {
    expect tab.is_disabled(undo_in_workshop)
  }

  if not is_undo {
    // Each tab paints a patch of its own, so that their drafts differ.
    draw(tab, "dip", "{before[..number]}{(before[number] - '0') % 9 + 1}")
  } else if tab.is_enabled(undo_in_workshop) {
    tab.press_in(undo_in_workshop, "enter")
  }

  if shown_in(tab, "dip") != before { @note(number, "draft", shown_in(tab, "dip")) }
  tab.press("escape")
}

fn Session.open(edit self, number: Int, film: Str) {
  choose_film(@tabs[number], film)
  @check(number, film, film_open(@tabs[number]))
  @note(number, "last opened", film)
}

fn Session.note(edit self, number: Int, thing: Str, shown: Str) {
  @last_changes[thing] = Change { shown, tab: number, is_saved: not @is_full }
}

fn Session.note_step(edit self, number: Int) {
  for _, edit change in @last_changes {
    if change.tab == number and not @is_full { change.is_saved = true }
  }
}

// A tab has to show the last change to a thing, unless another tab has yet to save that.
fn Session.check(self, number: Int, thing: Str, shown: Str) {
  last = @last_changes.get(thing) else return
  if last.is_saved or last.tab == number { expect (thing, shown) == (thing, last.shown[..]) }
}

fn Session.check_all(edit self, number: Int) {
  tab = copy @tabs[number]
  @check(number, "sound", sound_shown(tab))
  expect star_total(tab) == "You have {3 * @wins} of 54 stars."
  for film in ["Sash", "Undertow"] { @open(number, film) }
  tab.click("Make a film")
  @check(number, "draft", shown_in(tab, "dip"))
}

fn sound_shown(tab: BrowserTab) -> Text {
  if tab.is_visible("Mute") { "Mute" } else { "Unmute" }
}
