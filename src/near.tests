fn swatches_of(colors: [Color]) -> List<Swatch> {
  List.filled_by(colors.size, at => Swatch { line_number: at + 1, name: none, color: colors[at] })
}

fn paired_lines(colors: [Color], limit: Reach) -> List<(Int, Int)> {
  pairs(swatches_of(colors), limit).map(pair => (pair.swatch.line_number, pair.earlier.line_number))
}

// Compares every pair, and shares nothing with the real search.
fn slowly_paired_lines(colors: [[u8; 4]], limit: Int) -> List<(Int, Int)> {
  var found = List<(Int, Int)>()
  for at, color in colors {
    if colors[..at].has(color) { continue }

    for gap in 1..=limit {
      earliest = colors[..at].find_where(other => {
        [0, 1, 2, 3].all(channel => -gap <= Int(color[channel]) - other[channel] <= gap)
      })

      if earliest is some(other) {
        found.push((at + 1, other + 1))
        break
      }
    }
  }

  found
}

fn color_of(channels: [u8; 4]) -> Color {
  Color(channels[0], channels[1], channels[2], channels[3])
}

test "a color is near at the limit and not past it, at every level of every channel" {
  limit = each(1..=32)
  channel = each(0..4)
  for level in 0..256 {
    for gap in [-limit - 1, -limit, limit, limit + 1] {
      var first: [u8; 4] = [0, 255, 128, 7], second = copy first
      first[channel] = u8(level)
      second[channel] = u8.of(level + gap) else continue
      expect paired_lines([color_of(first), color_of(second)], limit)
        == if gap.abs() == limit { [(2, 1)] } else { [] }
    }
  }
}

test "the nearest wins, and the earliest on a tie" {
  expect paired_lines([Color(14, 0, 0), Color(10, 0, 0), Color(12, 0, 0), Color(11, 0, 0)], 2)
    == [(3, 1), (4, 2)]
}

test "a copy gets no row, and is never named" {
  expect paired_lines([Color(0, 0, 0), Color(0, 0, 0), Color(1, 0, 0), Color(1, 0, 0)], 32)
    == [(3, 1)]
  expect paired_lines([], 32).is_empty()
}

// The colors are drawn close together, so that there are ties and copies.
test "the search agrees with comparing every pair" (
  corner: [u8; 4],
  offsets: List<[u8; 4]>,
  spread: Reach,
  limit: Reach,
) {
  var colors = List<[u8; 4]>()
  for offset in offsets {
    var color = copy corner
    for channel in 0..4 {
      color[channel] = color[channel] +% offset[channel] % u8(2 * spread)
    }

    colors.push(color)
  }

  expect paired_lines(colors.map(color_of), limit) == slowly_paired_lines(colors, limit)
}
