// A film as the part of a link that follows its "#", which a browser never sends to a server.
import codec
import ./design { Design, code_reads_back, read_design }
import ./puzzle { Name, Puzzle, make_puzzle }

// The name comes first. A design has a fixed length, so a link that's cut short never reads as
// another film, or as the same one by a shorter name.
pub fn fragment_for(puzzle: Puzzle) -> Text {
  "{codec.base64_with(puzzle.name, codec.base64_url_safe)}.{puzzle.design.code()}"
}

// It's none unless the workshop could have saved this film, by this name.
pub fn read_fragment(fragment: Str) -> Puzzle? {
  (name, design) = try contents_of(fragment)
  make_puzzle(name, design)
}

fn contents_of(fragment: Str) -> (Name, Design)? {
  (encoded_name, some(code)) = fragment.cut('.') else return none
  bytes = try codec.from_base64_exact(encoded_name, codec.base64_url_safe)
  (try Name.of(try bytes.utf8()), try read_design(code))
}

// A link is never refused, and gives a friend exactly the film that it was made from.
pub proof fn link_gives_the_same_film(puzzle: Puzzle) {
  claim if read_fragment(fragment_for(puzzle)) returns arrival {
    arrival is some(it)
      and it.name == puzzle.name
      and it.design == puzzle.design
      and it.par == puzzle.par
  }

  contents_read_back(puzzle)
}

proof fn contents_read_back(puzzle: Puzzle) {
  claim contents_of(fragment_for(puzzle)) == some((puzzle.name, puzzle.design))

  code_reads_back(puzzle.design)
  prove not codec.base64_with(puzzle.name, codec.base64_url_safe).has('.')
}
