// Helpers that several test files share.

const colors: List<(Int, Int, Int)> = [
  (13, 11, 24),     // Black
  (248, 196, 69),   // Gold
  (226, 70, 176),   // Magenta
  (53, 207, 141),   // Green
  (111, 168, 255),  // Blue
  (233, 228, 247),  // Pearl
]

// The thickness that a person would read from a color, or none if it isn't plainly in the key.
pub fn thickness_seen(red: Int, green: Int, blue: Int) -> Int? {
  index = try colors.find_where(
    ((r, g, b)) => (r - red).abs() + (g - green).abs() + (b - blue).abs() < 100
  )
  index + 1
}
