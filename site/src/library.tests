import ./helpers { sketched }
import ./puzzle { Name, make_puzzle }

fn film(name: Name, picture: Str, saved_at: Moment) -> OwnFilm {
  OwnFilm { puzzle: make_puzzle(name, sketched(picture)) else panic("it has a par"), saved_at }
}

test "films are listed oldest first, and a new one is last even if the clock has gone back" {
  var library = Library()
  expect library.add(film("Second", "444 243 222", Moment.from_ms(20)))
  expect library.add(film("First", "222 344 343", Moment.from_ms(10)))
  expect library.add(film("Third", "342 443 232", library.time_for_new_film(Moment.epoch())))
  expect not library.add(film("Again", "444 243 222", Moment.epoch()))
  expect library.own_puzzles().map(puzzle => "{puzzle.name}") == ["First", "Second", "Third"]
}

test "a removed film gives way to the next, or the one before, or Sunset, and the rest close up" {
  var library = Library()
  for place, picture in ["444 243 222", "222 344 343", "444 333 222", "342 443 232"] {
    expect library.add(film(Name("{place + 1}"), picture, Moment.epoch()))
  }

  for (place, opened, left) in [(1, "3", "134"), (2, "3", "13"), (0, "3", "3"), (0, "Sunset", "")] {
    id = copy library.own[place].puzzle.id
    expect library.in_place_of(id).name == opened
    library.remove(id)
    expect library.own_puzzles().map(puzzle => "{puzzle.name}").join("") == left
  }
}
