# swatch

Reads a shared palette of hex, RGB, HSL and mixed colors. It describes each color in words, groups
the duplicates, shows what translucent colors become over a background, and rewrites the palette in
one notation, with only as many digits as each color needs.

    stet build -o tmp/swatch
    tmp/swatch canyon.palette --over 'night sky'
    tmp/swatch canyon.palette --to hsl --palette-only > tmp/canyon-hsl.palette
    tmp/swatch canyon.palette --link --near 2

Given canyon.palette:

    // Canyon at dusk
    ochre     = #CC8833  // the walls
    clay      = rgb(80% 53% 20%)
    sandstone = hsl(33.3 60% 50%)
    dusk      = mix(ochre, night sky 25%)
    night sky = #124
    haze      = rgba(255, 255, 255, 0.50)
    flare     = rgb(300 120 0 / 80%)

the first run prints:

    swatch: line 8: warning: red 300 is outside 0 to 255, clamped to 255
    Colors
      ochre      #c83       medium orange, opaque
      clay       #cc8733    medium orange, opaque
      sandstone  #c83       medium orange, opaque
      dusk       #aa2b40    medium red, opaque
      night sky  #124       very dark blue, opaque
      haze       #ffffff80  white, half transparent
      flare      #ff7800cc  medium orange, mostly opaque

    Duplicates
      #c83  ochre, sandstone

    Over #124 (very dark blue)
      haze   #ffffff80  ->  #8891a2  medium grayish blue
      flare  #ff7800cc  ->  #cf670e  medium orange

    Palette in hex
    // Canyon at dusk
    ochre     = #c83  // the walls
    clay      = #cc8733
    sandstone = #c83
    dusk      = #aa2b40
    night sky = #124
    haze      = #ffffff80
    flare     = #ff7800cc

| Option | Meaning |
|-|-|
| `FILE` | The palette, which is never changed. Without one, or with `-`, it reads standard input. |
| `--to NAME` | The notation to write: `hex` (the default, and always the shortest), `rgb` or `hsl`. |
| `--over COLOR` | The background: any opaque color, name or mix. It's `#fff` by default. |
| `--near N` | Also list the colors that are within N levels of an earlier one. N is from 1 to 32. |
| `--link` | Keep names and mixes in the rewrite, and set copies of a color to one name. |
| `--names` | In the rewrite, write CSS's name for a color where that's shorter. |
| `--palette-only` | Print just the rewritten palette. |

Warnings and errors go to standard error. The exit code is 0 even if values were clamped, 1 for
mistakes in the palette (nothing is rewritten), 2 for a wrong option or unreadable input, and 3 if
output or a warning was lost. If a warning can't be written, nothing is printed after it. If the
output's reader goes away, as `head` does, the code is 141.

## Palettes
A line is `name = color`, `name: color` or a color alone, and `//` starts a comment. A name may have
several words, its case doesn't matter, and it can be used before the line that defines it.

| Color | Examples |
|-|-|
| Hex | `#c83`, `#c838`, `#cc8833`, `#cc883380` |
| RGB | `rgb(204 136 51)`, `rgb(80% 53% 20% / 50%)`, `rgba(204, 136, 51, 0.5)` |
| HSL | `hsl(30 60% 50%)`, `hsl(30deg 60% 50% / .5)`, `hsla(30, 60%, 50%, 0.5)` |
| A name | `ochre`, or one of CSS's, such as `white` |
| A mix of two of those | `mix(ochre, clay)`, `mix(ochre 75%, #124)`, `mix(ochre 75%, white 25%)` |

Some tools give amounts from 0 to 1, as in `rgb(0.8, 0.53, 0.2)` or `hsl(30, 0.6, 0.5)`. Write those as
percentages. A color is refused if its red, green and blue, or its saturation and lightness, are all
plain numbers from 0 to 1, and at least one has a decimal point. `rgb(1 0 0)` has none, so it's
accepted, and is nearly black.

Colors mix in HSL. To mix a mix, give it a name.

A color is *nearly gray* if its red, green and blue are all within 5 levels of each other. When just
one part of a mix is, it contributes no hue, unless its share is 100%. So `mix(snow, blue)` is a light
blue. Ivory's channels are 15 levels apart, so it still has a hue, and turns a mix toward yellow.

Two names are *alike* if they match once case, accents and everything but letters and digits are
ignored. Using one of CSS's names is an error if a swatch on another line has a name that's alike, as
with `lightblue` beside `light blue = #123`. That goes for a mix's parts and the background too.
`sky blue = skyblue` is fine, and so is any name that the palette defines. Other misspellings aren't
caught: beside `golde = #c90` or `gold2 = #c90`, `gold` is CSS's.

## Cleaning up a palette
A plain rewrite flattens every name and mix. With `--link` they stay, so you can still change one
swatch and have the rest follow. Where several lines spell out the same color, the first that has a
name keeps it, and the others are set to that name. The third run above ends with:

    Palette in hex
    // Canyon at dusk
    ochre     = #c83  // the walls
    clay      = #cc8733
    sandstone = ochre
    dusk      = mix(ochre, night sky 25%)
    night sky = #124
    haze      = #ffffff80
    flare     = #ff7800cc

A color that was traded as whole percentages often comes back a level or two off. `--near N` lists
each color whose four channels are all within N levels of an earlier one, and names the nearest.
These are only reported, and never merged. In that run, this comes after Duplicates:

    Near duplicates (within 2)
      clay  #cc8733  1 from ochre, #c83

## Writing names
With `--names`, the rewritten palette has CSS's name for a color wherever that has fewer characters.
All four channels have to match, and on a tie the notation stays. The rest of the report is the same.

| Typed | `--names` | `--names --to rgb` |
|-|-|-|
| `#FFD700` | `gold` | `gold` |
| `#ffd70080` | `#ffd70080` | `rgb(255 215 0 / .5)` |
| `blue` | `#00f` | `blue` |
| `cyan` | `#0ff` | `aqua` |

With `--link` too, it applies wherever a literal would be written, so `mix(#000080, #fff 25%)`
becomes `mix(navy, #fff 25%)`. A name that your palette defines means your swatch, so `--names` never
uses it: `gold = #ffd700` stays as it is, and so does `#f00` if you have a swatch named `red`.
The same goes for a name that's alike to any swatch's.

## What's proved and what's tested
**Proved.** These rules hold for any palette, unless the program stops with a panic. They share two
gaps, which are only tested:
- **What your text means.** That's where lines and comments start and end, which spellings are the
  same name or alike, CSS's table of names, which value each number in `rgb()`, `hsl()` or `mix()`
  sets, and that amounts from 0 to 1 are refused.
- **What's printed.** That's whether each option takes effect, whether colors come out in the
  notation that you chose, and the report's rows and the messages' words.

The rules are:
- **Writing.** A color's hex digits read back to its four channels, and no shorter ones do. An
  alpha's number reads back to the same level, and has the fewest decimal places whenever two or
  fewer would do. That the rest have three, and that no spare zero is printed, are only tested.
- **HSL.** Converting a color to HSL loses nothing, before the numbers are shortened for writing.
  Converting from HSL, with numbers kept to six decimal places, gives each channel the nearest level
  to CSS's formula. A half rounds up.
- **Mixing.** A mix's hue lies on the shorter way between its two colors, and divides it by the
  shares. That goes by their eight-bit channels, whose hues may differ from those you typed. But a
  color keeps its hue if it's mixed with a gray. So does one that isn't nearly gray, if it's mixed
  with less than 100% of one that is. Saturation, lightness and alpha are weighted means. The result
  is rounded once, at the end, and mixing never panics. The way between opposite hues is only tested.
- **A mix adds no tint.** If one color has more red than green, and the other has at least as much
  red as green, the mix has at least as much red as green. The same goes for any two channels.
  Where a color keeps its hue, as above, two equal channels stay equal.
- **Clamping.** A channel, percentage, alpha or share is clamped exactly when it's out of range as
  written, however many digits it has. No color is printed until each clamp, in the palette or the
  background, has had a warning. That each number is given the right range, and that a repeated
  clamp is reported on each of its lines, are only tested.
- **Reading a palette.** A palette is refused exactly when a mistake is found. Otherwise each line
  with more than a comment is one swatch, with that line's name and color. A name stands for the one
  swatch that has it, and for CSS's color only if none does and no other line's name is alike. The
  same goes for names in the background. That cycles are found, that a good palette is accepted, and
  which swatch an error names, are only tested.
- **Rewriting.** A plain rewrite has every line, in order, each with its own color. That names and
  comments come through unchanged, apart from control characters, is only tested.
- **Linking.** Where several lines spell out the same color, the value chosen for the copies is the
  name of the first one that has a name. That the other lines keep their names and mixes, and that
  the chosen values end up in the rewrite, are only tested.
- **Names.** With `--names`, no swatch is set to a longer text, linked or not. In a plain rewrite, a
  name that's found for a color is used exactly when it's shorter. Finding every name, choosing
  between two, where `--link` writes them, and that a whole linked line is no longer, are only
  tested.
- **Duplicates.** A group is all the swatches of one color and no others. No duplicate is missed,
  and no color has two groups.
- **Near duplicates.** Each distinct color is found once, at its first swatch, exactly if an earlier
  one is within N. It's paired with the nearest, or the earliest of those on a tie.
- **Backgrounds.** Each channel over a background is the nearest level to the exact blend.

**Checked on every call,** by this program's own reader:
- Each hex, `rgb()` or `hsl()` color that's written is read again. The program stops before it
  prints the result unless that gives the same four channels with nothing clamped. For `rgb()` and
  `hsl()`, it's this check that makes a rewrite faithful.
- A linked palette is read again as a whole. The program stops unless that gives the same names and
  channels, with no error or warning.
- `--names` uses a name only if it reads as CSS's name for the same four channels, and no swatch has
  it or one that's alike.

**Only tested,** besides the above: that an `hsl()` has the fewest digits, that a huge hue keeps its
angle, that a plain rewrite reads back as a whole, that linking twice changes nothing, the words for
a color, and that nothing else panics.

| Check | What it does |
|-|-|
| src/rewriting.tests | Rewrites drawn palettes, and ones with a stray character at each position. |
| src/linking.tests | Links drawn palettes, and ones with a stray character, with and without `--names`, then reads them back and links them again. Tries every three-line palette of some names that are alike. |
| src/palette.tests | Puts each of Unicode's signs, spaces and accented Latin letters in a name that's alike to one of CSS's. |
| src/command/ | Runs the whole command. It compares each direction mark with a zero-width space, at each position in a palette. |
| src/words.tests | Pins each edge between two words. |
| test/reference.py | Compares the whole report on 10,000 random colors and mixes with test/model.py, in each notation and over four backgrounds. |
| test/cleanup.py | Compares `--link` in each notation, and `--near` at each N, with a slow model on 2,000 crowded swatches. |
| test/names.py | Compares `--names` with a slow model on all 149 names, in each notation, linked or not, in palettes whose names match or are alike to none, some or all of them. |
| test/large.sh | Runs long chains and cycles, and `--link`, `--near` and `--names` on 100,000 swatches or more. |
| test/damaged.py | Damages good lines in every small way. A separate grammar says which have to be refused, and what color the rest have. |
| slow/every_color.stet | Checks that the `hsl()` of all 16.7 million opaque colors reads back, and that no other with up to three decimal places in all has fewer digits. It takes several minutes, and `stet test` doesn't run it. |
