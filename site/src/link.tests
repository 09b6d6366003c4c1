import unicode
import ./helpers { sketched }
import ./puzzle { originals }

fn mine(name: Name) -> Puzzle {
  make_puzzle(name, sketched("444 243 222")) else panic("it has a par")
}

test "a link is written as it always was, since people keep them" {
  expect fragment_for(mine("Zoë?")) == "Wm_Dqz8.square3-aaaaaaaaa-333333333-444243222"
}

test "any name comes through, in characters that no address has to escape" (text: Text) {
  name = Name.of(unicode.trim(unicode.first_graphemes(text, 24))) else return
  fragment = fragment_for(mine(name))
  expect read_fragment(fragment) == mine(name)
  expect fragment.bytes.all(byte => byte is 'a'..='z' | 'A'..='Z' | '0'..='9' | '-' | '_' | '.')
}

test "each of the 18 comes through, and its link is refused if it's cut short anywhere" {
  puzzle = originals[each(0..originals.size)]
  fragment = fragment_for(puzzle)
  arrival = read_fragment(fragment) else panic("it can be read")
  expect arrival.name == puzzle.name and arrival.design == puzzle.design
  for size in 0..fragment.size { expect read_fragment(fragment[..size]) is none }
}

test "a link is refused if the workshop couldn't have saved its name" {
  name = each(
    concat([""]),
    concat([" a"]),
    concat(["a\nb"]),
    List.filled(25, u8('a')),
    List.filled(1, u8(255)),
  )
  expect read_fragment("{codec.base64_url(name)}.{mine("Mine").id}") is none
}
