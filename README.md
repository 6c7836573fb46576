# swatch

swatch is a command for artists who share a palette of colors, written in hex, RGB or HSL, or as
mixes of each other. It describes each color in words, groups the duplicates, and shows what
translucent colors become over a background. Then it rewrites the palette in one notation, with only
as many digits as each color needs.

Build it, and run it on the sample palette:

    stet build -o tmp/swatch
    tmp/swatch canyon.palette --over 'night sky'
    tmp/swatch canyon.palette --to hsl --palette-only > tmp/canyon-hsl.palette
    tmp/swatch canyon.palette --link --near 2

Given canyon.palette:

    // Canyon at dusk
    ochre     = #CC8833  // the walls
    clay      = rgb(80% 53% 20%)
    sandstone = hsl(33.3 60% 50%)
    dusk      = mix(ochre, night sky 25%)
    night sky = #124
    haze      = rgba(255, 255, 255, 0.50)
    flare     = rgb(300 120 0 / 80%)

the first run prints:

    swatch: line 8: warning: red 300 is outside 0 to 255, clamped to 255
    Colors
      ochre      #c83       medium orange, opaque
      clay       #cc8733    medium orange, opaque
      sandstone  #c83       medium orange, opaque
      dusk       #aa2b40    medium red, opaque
      night sky  #124       very dark blue, opaque
      haze       #ffffff80  white, half transparent
      flare      #ff7800cc  medium orange, mostly opaque

    Duplicates
      #c83  ochre, sandstone

    Over #124 (very dark blue)
      haze   #ffffff80  ->  #8891a2  medium grayish blue
      flare  #ff7800cc  ->  #cf670e  medium orange

    Palette in hex
    // Canyon at dusk
    ochre     = #c83  // the walls
    clay      = #cc8733
    sandstone = #c83
    dusk      = #aa2b40
    night sky = #124
    haze      = #ffffff80
    flare     = #ff7800cc

| Option | Meaning |
|-|-|
| `FILE` | The palette, which is never changed. Without one, or with `-`, it reads standard input. |
| `--to NAME` | The notation to write: `hex` (the default, and always the shortest), `rgb` or `hsl`. |
| `--over COLOR` | The background: any opaque color, name or mix. It's `#fff` by default. |
| `--near N` | Also list the colors that are within N levels of an earlier one. N is from 1 to 32. |
| `--link` | Keep names and mixes in the rewrite, and set copies of a color to one name. |
| `--names` | In the rewrite, write CSS's name for a color where that's shorter. |
| `--palette-only` | Print just the rewritten palette. |

Warnings and errors go to standard error. The exit code is 0 even if values were clamped, 1 for
mistakes in the palette (nothing is rewritten), 2 for a wrong option or unreadable input, and 3 if
output or a warning was lost. If a warning can't be written, nothing is printed after it. If the
output's reader goes away, as `head` does, the code is 141.

## Palettes
A line is `name = color`, `name: color` or a color alone, and `//` starts a comment. A name may have
several words, its case doesn't matter, and it can be used before the line that defines it.

| Color | Examples |
|-|-|
| Hex | `#c83`, `#c838`, `#cc8833`, `#cc883380` |
| RGB | `rgb(204 136 51)`, `rgb(80% 53% 20% / 50%)`, `rgba(204, 136, 51, 0.5)` |
| HSL | `hsl(30 60% 50%)`, `hsl(30deg 60% 50% / .5)`, `hsla(30, 60%, 50%, 0.5)` |
| A name | `ochre`, or one of CSS's, such as `white` |
| A mix of two of those | `mix(ochre, clay)`, `mix(ochre 75%, #124)`, `mix(ochre 75%, white 25%)` |

Some tools give amounts from 0 to 1, as in `rgb(0.8, 0.53, 0.2)` or `hsl(30, 0.6, 0.5)`. Write those as
percentages. A color is refused if its red, green and blue, or its saturation and lightness, are all
plain numbers from 0 to 1, and at least one has a decimal point. `rgb(1 0 0)` has none, so it's
accepted, and is nearly black.

Colors mix in HSL. To mix a mix, give it a name.

A color is *nearly gray* if its red, green and blue are all within 5 levels of each other. When just
one part of a mix is, it contributes no hue, unless its share is 100%. So `mix(snow, blue)` is a light
blue. Ivory's channels are 15 levels apart, so it still has a hue, and turns a mix toward yellow.

Two names are *alike* if they match once case, accents and everything but letters and digits are
ignored. Using one of CSS's names is an error if a swatch on another line has a name that's alike, as
with `lightblue` beside `light blue = #123`. That goes for a mix's parts and the background too.
`sky blue = skyblue` is fine, and so is any name that the palette defines. Other misspellings aren't
caught: beside `golde = #c90` or `gold2 = #c90`, `gold` is CSS's.

## Cleaning up a palette
A plain rewrite flattens every name and mix. With `--link` they stay, so you can still change one
swatch and have the rest follow. Where several lines spell out the same color, the first that has a
name keeps it, and the others are set to that name. The third run above ends with:

    Palette in hex
    // Canyon at dusk
    ochre     = #c83  // the walls
    clay      = #cc8733
    sandstone = ochre
    dusk      = mix(ochre, night sky 25%)
    night sky = #124
    haze      = #ffffff80
    flare     = #ff7800cc

A color that was traded as whole percentages often comes back a level or two off. `--near N` lists
each color whose four channels are all within N levels of an earlier one, and names the nearest, or
the earliest of those on a tie. Each distinct color counts once, at its first swatch. Near colors are
only reported, and never merged. In that run, this comes after Duplicates:

    Near duplicates (within 2)
      clay  #cc8733  1 from ochre, #c83

## Writing names
With `--names`, the rewritten palette has CSS's name for a color wherever that has fewer characters.
All four channels have to match, and on a tie the notation stays. The rest of the report is the same.

| Typed | `--names` | `--names --to rgb` |
|-|-|-|
| `#FFD700` | `gold` | `gold` |
| `#ffd70080` | `#ffd70080` | `rgb(255 215 0 / .5)` |
| `blue` | `#00f` | `blue` |
| `cyan` | `#0ff` | `aqua` |

With `--link` too, it applies wherever a literal would be written, so `mix(#000080, #fff 25%)`
becomes `mix(navy, #fff 25%)`. A name that your palette defines means your swatch, so `--names` never
uses it: `gold = #ffd700` stays as it is, and so does `#f00` if you have a swatch named `red`.
The same goes for a name that's alike to any swatch's.

## What's proved and what's tested
### Proved
These hold for every palette, unless the program stops with a panic. They're about the colors that
the program works out. Most of reading your text and printing the answer is only tested.
- **Reading.** A palette is refused exactly when a mistake is found. Otherwise each line with more
  than a comment is one swatch, with that line's name and color.
- **Names.** In a line or the background, a name means the one swatch that has it. It gets CSS's color
  only if no swatch has it and no other line's name is alike.
- **Clamping.** A channel, percentage, alpha or share is clamped exactly when it's out of range, however
  many digits it has. No color is printed until each clamp has had a warning.
- **HSL.** Converting to HSL loses nothing, before the numbers are shortened. Converting from HSL, with
  numbers kept to six decimal places, gives the nearest levels to CSS's formula. A half rounds up.
- **Mixing.** A mix's hue lies on the shorter way between its parts, and divides it by their shares.
  That goes by their eight-bit channels, whose hues may differ from those you typed. Where a gray or
  nearly gray part contributes no hue, the mix has the other's. Saturation, lightness and alpha are
  weighted means, and the result is rounded once. Mixing never panics.
- **A mix adds no tint.** If one part has more red than green, and the other has at least as much red
  as green, then the mix has at least as much too. That goes for any two channels. Where only one part
  gives a hue, channels that are equal in that part stay equal.
- **Writing.** A color's hex digits read back to it, and no shorter ones do. An alpha's number reads
  back too, and has the fewest decimal places whenever two or fewer would do.
- **Rewriting.** A plain rewrite has every line, in order, each with its own color.
- **`--link`.** Where several lines spell out one color, it chooses the first name among them for all
  the other lines.
- **`--names`.** It never sets a swatch to a longer text. In a plain rewrite, a name that it finds is
  used exactly when it's shorter.
- **Duplicates.** Each color with duplicates gets one group, which is all of its swatches and no others.
  `--near` finds a color exactly when an earlier one is within N, and pairs it as described above.
- **Backgrounds.** Each channel over a background is the nearest level to the exact blend.

### Checked on every run
The program reads its own answers back with its own reader.
- It stops unless each color that it writes has the same four channels, with nothing clamped. For
  `rgb()` and `hsl()`, this check is what makes a rewrite faithful.
- It stops unless a linked palette has the same names and channels, with no error or warning.
- `--names` uses a name only if it reads as the same color and no swatch's name is the same or alike.

### Only tested
These rules have tests, but no proof.
- **Your text.** Lines and comments start and end in the right places. The right spellings count as the
  same name or alike, and CSS's names have CSS's colors. Each number sets the right value and is given
  the right range. A huge hue keeps its angle.
- **Mistakes.** A good palette is accepted. Cycles and amounts from 0 to 1 are refused. An error names
  the right swatch, and a repeated clamp is reported on each of its lines.
- **Mixing.** Exactly opposite hues mix the way that doesn't cross 0°.
- **Digits.** An `hsl()` has the fewest digits. An alpha has at most three places, and no number has a
  spare zero.
- **Rewriting.** Names and comments come through unchanged, apart from control characters. A plain
  rewrite reads back as a whole.
- **`--link`.** The names that it chooses are written, and the other lines keep their names and mixes.
  Linking twice changes nothing.
- **`--names`.** It finds every name, and chooses rightly between two. With `--link`, it writes them in
  the right places, and makes no whole line longer.
- **What's printed.** Each option takes effect, and colors come out in the notation that you chose. The
  report's rows, the words for a color and the messages are right.
- **Panics.** The rest of the program doesn't panic.

`stet prove` checks the proofs, and `stet test --scripts` runs the tests. Those in src/command/ run the
whole command. The scripts in test/ compare it with slow models, and feed it damaged lines and palettes
of 100,000 swatches or more. slow/every_color.stet takes several minutes, so it's run by hand. It
checks that each opaque color's `hsl()` reads back, and that no other with up to three decimal places
in all has fewer digits.
