// Finds the colors that are almost the same as an earlier one.
part proofs/near

import ./color { Color }
import ./palette { Swatch }

pub type Reach = Int where 1 <= it <= 32

pub data Pair { swatch: Swatch, earlier: Swatch }

// Pairs each color with the nearest earlier one that's within the limit, in the palette's order.
pub fn pairs(swatches: [Swatch], limit: Reach) -> List<Pair> {
  spec distinct = first_of_each_color(swatches)
  spec colors = distinct.map(swatch => swatch.color)

  // The colors that have an earlier one within the limit are listed, once each, and no others are.
  claim result.map(pair => pair.swatch)
    == range_list(0, colors.size).filter(at => has_near(colors, at, limit)).map(at => distinct[at])

  // Each is paired with the nearest.
  claim every pair in result {
    any at, swatch in distinct {
      swatch == pair.swatch and any other, earlier in distinct {
        earlier == pair.earlier and is_nearest(colors, at, other)
      }
    }
  }

  // A copy is never passed off as near, and nor is a color that's further than was asked.
  claim every pair in result { 1 <= pair.swatch.color.distance(pair.earlier.color) <= limit }

  firsts = first_of_each_color(swatches)
  nearest = find_nearest(firsts.map(swatch => swatch.color), limit)

  var found = List<Pair>()
  for at, swatch in firsts {
    if nearest[at] is some(other) { found.push(Pair { swatch, earlier: firsts[other] }) }
  }

  found
}

fn first_of_each_color(swatches: [Swatch]) -> List<Swatch> {
  claim result
    == range_list(0, swatches.size).filter(at => is_first(swatches, at)).map(at => swatches[at])
  claim every at, swatch in result {
    every earlier in result[..at] { earlier.color != swatch.color }
  }

  var seen = Set<Color>(), firsts = List<Swatch>()
  for done, swatch in swatches {
    invariant every color: Color {
      seen.has(color) == any earlier in swatches[..done] { earlier.color == color }
    }

    invariant firsts
      == range_list(0, done).filter(at => is_first(swatches, at)).map(at => swatches[at])

    if seen.add(swatch.color) { firsts.push(swatch) }
  }

  firsts
}

// Looks close by first, and twice as far each time. Colors that are still looking are too far apart
// to crowd a cell, so even a palette of tightly packed colors doesn't compare every pair.
fn find_nearest(colors: [Color], limit: Reach) -> List<Int?> {
  claim result.size == colors.size
  claim every at, found in result { is_answer(found, colors, at, limit) }

  var nearest: List<Int?> = List.filled(colors.size, none), reach: Reach = 1
  loop {
    invariant reach <= limit and nearest.size == colors.size
    invariant every at, found in nearest { found is none or is_answer(found, colors, at, limit) }

    grid = Grid(colors, reach)
    for at in 0..colors.size {
      invariant nearest.size == colors.size

      if nearest[at] is none { nearest[at] = grid.nearest_before(at) }
    }

    if reach == limit { return nearest }
    reach = min(2 * reach, limit)
  }
}

// A cell is twice as wide as the reach, so what's within reach of a color is in just two cells
// along each channel.
type Cell = (Int, Int, Int, Int)

type Grid { colors: [Color], reach: Reach, positions: Map<Cell, List<Int>> }
  claim every at, color in @colors {
    @positions.get(cell_of(color, @reach)) is some(members) and members.has(at)
  }

  claim every _, members in @positions {
    every at in members { 0 <= at < @colors.size }
  }

fn Grid.new(colors: [Color], reach: Reach) -> Grid {
  positions = List.filled_by(colors.size, at => at).group_by(at => cell_of(colors[at], reach))
  Grid { colors, reach, positions }
}

fn Grid.nearest_before(self, at: Int) -> Int? {
  require 0 <= at < @colors.size

  claim is_answer(result, @colors, at, @reach)

  color = @colors[at]
  in_reach = @around(color).filter(other => other < at and color.distance(@colors[other]) <= @reach)
  in_reach.min_by(other => (color.distance(@colors[other]), other))
}

// Returns the position of every color that's within reach, and of some that aren't.
fn Grid.around(self, color: Color) -> List<Int> {
  claim every at in result { 0 <= at < @colors.size }
  claim every at, other in @colors {
    if color.distance(other) <= @reach { result.has(at) }
  }

  cells = cells_around(color, @reach)
  var found = List<Int>()
  for done, cell in cells {
    invariant every at, other in @colors {
      if cells[..done].has(cell_of(other, @reach)) { found.has(at) }
    }

    if @positions.get(cell) is some(members) { found.extend(members) }
  }

  found
}

fn cell_of(color: Color, reach: Reach) -> Cell {
  (
    band(color.red, reach),
    band(color.green, reach),
    band(color.blue, reach),
    band(color.alpha, reach),
  )
}

fn cells_around(color: Color, reach: Reach) -> List<Cell> {
  claim every other: Color {
    if color.distance(other) <= reach { result.has(cell_of(other, reach)) }
  } by {
    is_in_a_band_around(color.red, other.red, reach)
    is_in_a_band_around(color.green, other.green, reach)
    is_in_a_band_around(color.blue, other.blue, reach)
    is_in_a_band_around(color.alpha, other.alpha, reach)
  }

  combinations(
    bands_around(color.red, reach),
    bands_around(color.green, reach),
    bands_around(color.blue, reach),
    bands_around(color.alpha, reach),
  )
}

fn combinations(reds: [Int; 2], greens: [Int; 2], blues: [Int; 2], alphas: [Int; 2]) -> List<Cell> {
  claim every cell: Cell {
    if reds.has(cell.0) and greens.has(cell.1) and blues.has(cell.2) and alphas.has(cell.3) {
      result.has(cell)
    }
  }

  List.filled_by(16, at => (reds[at / 8], greens[at / 4 % 2], blues[at / 2 % 2], alphas[at % 2]))
}

fn band(level: Int, reach: Reach) -> Int { level.floor_div(2 * reach) }

fn bands_around(level: u8, reach: Reach) -> [Int; 2] {
  [band(level - reach, reach), band(level + reach, reach)]
}

spec fn is_first(swatches: [Swatch], at: Int) -> Bool {
  swatches.get(at) is some(swatch)
    and every earlier in swatches[..at] { earlier.color != swatch.color }
}

spec fn has_near(colors: [Color], at: Int, reach: Int) -> Bool {
  0 <= at < colors.size and any other in 0..at { colors[at].distance(colors[other]) <= reach }
}

// Whether no color before `at` is nearer to it than `other`, or as near and earlier.
spec fn is_nearest(colors: [Color], at: Int, other: Int) -> Bool {
  if not (0 <= other < at < colors.size) { return false }

  gap = colors[at].distance(colors[other])
  every rival in 0..at {
    if rival < other {
      colors[at].distance(colors[rival]) > gap
    } else {
      colors[at].distance(colors[rival]) >= gap
    }
  }
}

spec fn is_answer(found: Int?, colors: [Color], at: Int, reach: Int) -> Bool {
  if found is some(other) {
    is_nearest(colors, at, other) and colors[at].distance(colors[other]) <= reach
  } else {
    not has_near(colors, at, reach)
  }
}
