// Finds the swatches that are really the same color.
import ./palette { Swatch }

// Groups and their members are in the palette's order.
pub fn groups(swatches: [Swatch]) -> List<List<Swatch>> {
  // A group is all the swatches of one color, and no others.
  claim every group in result {
    group.size > 1 and group == swatches.filter(swatch => swatch.color == group[0].color)
  }

  // No duplicate is missed.
  claim every swatch in swatches {
    if swatches.count(other => other.color == swatch.color) > 1 {
      any group in result { group.has(swatch) }
    }
  }

  // No color is listed twice.
  claim every at, group in result {
    every earlier in result[..at] { earlier[0].color != group[0].color }
  }

  swatches.group_by(swatch => swatch.color).values().filter(group => group.size > 1)
}
