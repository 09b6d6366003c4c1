// Puts the pictures into words, for people who use a screen reader.
import ./film { Thickness }
import ./layout { Layout, angle_for }
import ./shape { Side }

// Liquid falls down the columns, so those are what's read out: from the left, each from its top.
pub fn columns_in_words(layout: Layout, lowest: Side, thicknesses: [Thickness]) -> Text {
  var patches = List<(Int, Int, Thickness)>()
  for index, center in layout.centers {
    point = center.turned(angle_for(layout.shape, lowest)).times(2.0 / layout.pitch)
    patches.push(
      (point.x.round().to_int_clamped(), point.y.round().to_int_clamped(), thicknesses[index])
    )
  }

  var columns = Map<Int, List<Text>>()
  for (x, _, thickness) in patches.sorted() { columns.get_or_insert(x, []).push("{thickness}") }

  columns.values().map(column => column.join(" ")).join(", ")
}
