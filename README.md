# swatch

Reads a shared palette of hex, RGB, HSL and mixed colors. It describes each color in words, groups
the duplicates, shows what translucent colors become over a background, and rewrites the palette in
one notation, with only as many digits as each color needs.

    stet build -o tmp/swatch
    tmp/swatch canyon.palette --over 'night sky'
    tmp/swatch canyon.palette --to hsl --palette-only > tmp/canyon-hsl.palette
    tmp/swatch canyon.palette --link --near 2

Given canyon.palette:

    // Canyon at dusk
    ochre     = #CC8833  // the walls
    clay      = rgb(80% 53% 20%)
    sandstone = hsl(33.3 60% 50%)
    dusk      = mix(ochre, night sky 25%)
    night sky = #124
    haze      = rgba(255, 255, 255, 0.50)
    flare     = rgb(300 120 0 / 80%)

the first run prints:

    swatch: line 8: warning: red 300 is outside 0 to 255, clamped to 255
    Colors
      ochre      #c83       medium orange, opaque
      clay       #cc8733    medium orange, opaque
      sandstone  #c83       medium orange, opaque
      dusk       #aa2b40    medium red, opaque
      night sky  #124       very dark blue, opaque
      haze       #ffffff80  white, half transparent
      flare      #ff7800cc  medium orange, mostly opaque

    Duplicates
      #c83  ochre, sandstone

    Over #124 (very dark blue)
      haze   #ffffff80  ->  #8891a2  medium grayish blue
      flare  #ff7800cc  ->  #cf670e  medium orange

    Palette in hex
    // Canyon at dusk
    ochre     = #c83  // the walls
    clay      = #cc8733
    sandstone = #c83
    dusk      = #aa2b40
    night sky = #124
    haze      = #ffffff80
    flare     = #ff7800cc

| Option | Meaning |
|-|-|
| `FILE` | The palette, which is never changed. Without one, or with `-`, it reads standard input. |
| `--to NAME` | The notation to write: `hex` (the default, and always the shortest), `rgb` or `hsl`. |
| `--over COLOR` | The background: any opaque color, name or mix. It's `#fff` by default. |
| `--near N` | Also list the colors that are within N levels of an earlier one. N is from 1 to 32. |
| `--link` | Keep names and mixes in the rewrite, and set copies of a color to one name. |
| `--names` | In the rewrite, write CSS's name for a color where that's shorter. |
| `--palette-only` | Print just the rewritten palette. |

Warnings and errors go to standard error. The exit code is 0 even if values were clamped, 1 for
mistakes in the palette (nothing is rewritten), 2 for a wrong option or unreadable input, and 3 if
output or a warning was lost. If a warning can't be written, nothing is printed after it. If the
output's reader goes away, as `head` does, the code is 141.

## Palettes
A line is `name = color`, `name: color` or a color alone, and `//` starts a comment. A name may have
several words, its case doesn't matter, and it can be used before the line that defines it.

| Color | Examples |
|-|-|
| Hex | `#c83`, `#c838`, `#cc8833`, `#cc883380` |
| RGB | `rgb(204 136 51)`, `rgb(80% 53% 20% / 50%)`, `rgba(204, 136, 51, 0.5)` |
| HSL | `hsl(30 60% 50%)`, `hsl(30deg 60% 50% / .5)`, `hsla(30, 60%, 50%, 0.5)` |
| A name | `ochre`, or one of CSS's, such as `white` |
| A mix of two of those | `mix(ochre, clay)`, `mix(ochre 75%, #124)`, `mix(ochre 75%, white 25%)` |

Colors mix in HSL. To mix a mix, give it a name.

## Cleaning up a palette
A plain rewrite flattens every name and mix. With `--link` they stay, so you can still change one
swatch and have the rest follow. Where several lines spell out the same color, the first that has a
name keeps it, and the others are set to that name. The third run above ends with:

    Palette in hex
    // Canyon at dusk
    ochre     = #c83  // the walls
    clay      = #cc8733
    sandstone = ochre
    dusk      = mix(ochre, night sky 25%)
    night sky = #124
    haze      = #ffffff80
    flare     = #ff7800cc

A color that was traded as whole percentages often comes back a level or two off. `--near N` lists
each color whose four channels are all within N levels of an earlier one, and names the nearest.
These are only reported, and never merged. In that run, this comes after Duplicates:

    Near duplicates (within 2)
      clay  #cc8733  1 from ochre, #c83

## Writing names
With `--names`, the rewritten palette has CSS's name for a color wherever that has fewer characters.
All four channels have to match, and on a tie the notation stays. The rest of the report is the same.

| Typed | `--names` | `--names --to rgb` |
|-|-|-|
| `#FFD700` | `gold` | `gold` |
| `#ffd70080` | `#ffd70080` | `rgb(255 215 0 / .5)` |
| `blue` | `#00f` | `blue` |
| `cyan` | `#0ff` | `aqua` |

With `--link` too, it applies wherever a literal would be written, so `mix(#000080, #fff 25%)`
becomes `mix(navy, #fff 25%)`. A name that your palette defines means your swatch, so `--names` never
uses it: `gold = #ffd700` stays as it is, and so does `#f00` if you have a swatch named `red`.

## What's proved and what's tested
**Proved,** for calls that return, with where each proof stops:
- **Writing.** The hex digits written for a color read back to its four channels, and no shorter
  ones do. The number chosen for an alpha rounds back to it, and has one, two or no decimal places
  whenever a number that short would do. Printing a number with no spare zero is only tested.
- **HSL.** By CSS's formula, the hue, saturation and lightness worked out for a color give exactly
  its channels. Going the other way, each channel is the nearest level to CSS's, and a half rounds up.
  That's for the numbers as they're kept, to six decimal places.
- **Mixing.** A mix's hue lies on the shorter arc between the hues of its two eight-bit colors, and
  divides it by the shares. Mixed with a gray, a color keeps its hue. Saturation, lightness and alpha
  are weighted means, and the mix's channels are those values rounded once. Mixing never panics. The
  way between opposite hues is only tested.
- **A mix adds no tint.** If one color has more red than green and the other has no less, the mix
  has no less either. The same goes for any two channels, and for a gray mixed with a color in which
  they're equal.
- **Clamping.** A channel, percentage, alpha or share is recorded as clamped exactly when it's out of
  range as written, however many digits it has. No color is printed until each recorded clamp, in the
  palette or the background, has had a warning written to standard error. That each place in a color
  is read with the right range, and the warning's words and line number, are only tested.
- **Reading a palette.** It's refused exactly when a mistake is recorded. Otherwise each line with
  more than a comment is one swatch, with the name on that line and the color that the line says,
  given the other swatches. A name stands for the one swatch that has it, and for CSS's color only
  if none does. The background is resolved in the same way, and that fails only if its text gives no
  color. Finding the ends of lines, a line's grammar, which spellings are the same name, finding
  cycles, and that a good palette is accepted, are only tested.
- **Rewriting.** A plain rewrite has each line that was read, in order, with that line's own color.
  That the filter for control characters leaves names and comments alone is only tested.
- **Linking.** The value chosen for a line is the keeper's name if the line is another copy of the
  keeper's literal, and is otherwise the line's own expression. The keeper is the first named line
  that's set to that literal. How names and mixes are spelled, and that the linked palette is made of
  those values, are only tested.
- **Names.** A color is written in its notation unless `--names` is given and a shorter name was
  found, and then it's written as that name. No swatch is set to a longer text with `--names`, linked
  or not. Finding every name, choosing between two, and that a whole linked line is no longer, are
  only tested.
- **Duplicates.** A group is all the swatches of one color and no others. No duplicate is missed,
  and no color has two groups.
- **Near duplicates.** Each distinct color is found once, at its first swatch, exactly if an earlier
  one is within N. It's paired with the nearest, or the earliest of those on a tie. Printing the
  pairs as rows is only tested.
- **Backgrounds.** Each channel over a background is the nearest level to the exact blend.

**Checked on every call:** each literal that's written is parsed again, and the program stops before
it prints the result unless that gives the same four channels with nothing clamped. For `rgb()` and
`hsl()`, it's this check that makes a rewrite faithful. A linked palette is parsed again as a whole,
and the program stops unless that gives no error or warning, and the same names and channels.
`--names` parses a name before it uses it, and passes it over unless it's CSS's name for the same
four channels and no swatch has it.

**Only tested,** besides the above: that an `hsl()` has the fewest digits, that a huge hue
keeps its angle, that linking twice changes nothing, the words, what goes into each section of the
report, and that nothing else panics.

| Check | What it does |
|-|-|
| src/rewriting.tests | Rewrites drawn palettes, and ones with a stray character at each position. |
| src/linking.tests | Links drawn palettes, and ones with a stray character, with and without `--names`, then reads them back and links them again. |
| src/words.tests | Pins each edge between two words. |
| test/reference.py | Compares the whole report on 10,000 random colors and mixes with test/model.py, in each notation and over four backgrounds. |
| test/cleanup.py | Compares `--link` in each notation, and `--near` at each N, with a slow model on 2,000 crowded swatches. |
| test/names.py | Compares `--names` with a slow model on all 149 names, in each notation, linked or not, in palettes that define none, some or all of them. |
| test/large.sh | Runs long chains and cycles, and `--link`, `--near` and `--names` on 100,000 swatches or more. |
| test/damaged.py | Damages good lines in every small way. A separate grammar says which have to be refused, and what color the rest have. |
| slow/every_color.stet | Checks that the `hsl()` of all 16.7 million opaque colors reads back, and that no other with up to three decimal places in all has fewer digits. It takes several minutes, and `stet test` doesn't run it. |
