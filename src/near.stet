// Finds the colors that are almost the same as an earlier one.
import ./color { Color }
import ./palette { Swatch }

pub type Reach = Int where 1 <= it <= 32

pub data Pair { swatch: Swatch, earlier: Swatch }

// Pairs each color with the nearest earlier one that's within the limit, in the palette's order.
pub fn pairs(swatches: [Swatch], limit: Reach) -> List<Pair> {
  firsts = first_of_each_color(swatches)
  nearest = find_nearest(firsts.map(swatch => swatch.color), limit)

  var found = List<Pair>()
  for at, swatch in firsts {
    if nearest[at] is some(other) { found.push(Pair { swatch, earlier: firsts[other] }) }
  }

  found
}

fn first_of_each_color(swatches: [Swatch]) -> List<Swatch> {
  var seen = Set<Color>(), firsts = List<Swatch>()
  for swatch in swatches {
    if seen.add(swatch.color) { firsts.push(swatch) }
  }

  firsts
}

// Looks close by first, and twice as far each time. Colors that are still looking are too far apart
// to crowd a cell, so even a palette of tightly packed colors doesn't compare every pair.
fn find_nearest(colors: [Color], limit: Reach) -> List<Int?> {
  var nearest: List<Int?> = List.filled(colors.size, none), reach: Reach = 1
  loop {
    grid = Grid(colors, reach)
    for at in 0..colors.size {
      if nearest[at] is none { nearest[at] = grid.nearest_before(at) }
    }

    if reach == limit { return nearest }
    reach = min(2 * reach, limit)
  }
}

// A cell is twice as wide as the reach, so what's within reach of a color is in just two cells
// along each channel.
type Cell = (Int, Int, Int, Int)
type Grid { colors: [Color], reach: Reach, positions: Map<Cell, List<Int>> }

fn Grid.new(colors: [Color], reach: Reach) -> Grid {
  positions = List.filled_by(colors.size, at => at).group_by(at => cell_of(colors[at], reach))
  Grid { colors, reach, positions }
}

fn Grid.nearest_before(self, at: Int) -> Int? {
  color = @colors[at]
  candidates = cells_around(color, @reach).flat_map(cell => @positions.get(cell) else [])
  in_reach = candidates.filter(other => other < at and color.distance(@colors[other]) <= @reach)
  in_reach.min_by(other => (color.distance(@colors[other]), other))
}

fn cell_of(color: Color, reach: Reach) -> Cell {
  (
    band(color.red, reach),
    band(color.green, reach),
    band(color.blue, reach),
    band(color.alpha, reach),
  )
}

fn cells_around(color: Color, reach: Reach) -> List<Cell> {
  var cells = List<Cell>()
  for red in bands_around(color.red, reach) {
    for green in bands_around(color.green, reach) {
      for blue in bands_around(color.blue, reach) {
        for alpha in bands_around(color.alpha, reach) { cells.push((red, green, blue, alpha)) }
      }
    }
  }

  cells
}

fn band(level: Int, reach: Reach) -> Int { level.floor_div(2 * reach) }

fn bands_around(level: u8, reach: Reach) -> [Int; 2] {
  [band(level - reach, reach), band(level + reach, reach)]
}
