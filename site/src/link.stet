// A film as the part of a link that follows its "#", which a browser never sends to a server.
import codec
import ./design { read_design }
import ./puzzle { Name, Puzzle, make_puzzle }

// The name comes first. A design has a fixed length, so a link that's cut short never reads as
// another film, or as the same one by a shorter name.
pub fn fragment_for(puzzle: Puzzle) -> Text {
  "{codec.base64_with(puzzle.name, codec.base64_url_safe)}.{puzzle.design.code()}"
}

// It's none unless the workshop could have saved this film, by this name.
pub fn read_fragment(fragment: Str) -> Puzzle? {
  (encoded_name, some(code)) = fragment.cut('.') else return none
  bytes = try codec.from_base64_exact(encoded_name, codec.base64_url_safe)
  make_puzzle(try Name.of(try bytes.utf8()), try read_design(code))
}
