import ./helpers { sketched }
import ./puzzle { Name, make_puzzle }

fn film(name: Name, picture: Str, saved_at: Moment) -> OwnFilm {
  OwnFilm { puzzle: make_puzzle(name, sketched(picture)) else panic("it has a par"), saved_at }
}

test "films are listed oldest first, and a new one is last even if the clock has gone back" {
  var library = Library()
  expect library.add(film("Second", "444 243 222", Moment.from_ms(20)))
  expect library.add(film("First", "222 344 343", Moment.from_ms(10)))
  expect library.add(film("Third", "342 443 232", library.time_for_new_film(Moment.epoch())))
  expect not library.add(film("Again", "444 243 222", Moment.epoch()))
  expect library.own_puzzles().map(puzzle => "{puzzle.name}") == ["First", "Second", "Third"]
}
