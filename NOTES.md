# Notes

## Rules that must always hold
1. Every rewritten color reads back to the same red, green, blue and alpha. So does a whole rewritten
   palette, with any options: it has the same names, and gives no error or warning.
2. A rewritten color has no more digits than it needs. A linked mix's share isn't shortened.
3. A mix takes the shorter way around the hue circle, and gray contributes no hue. Nor does a nearly
   gray color shift the hue of one that isn't, apart from rounding to eight bits or a share of 100%.
4. No value is clamped without a warning.
5. Colors are grouped if they're really the same, and never otherwise.
6. Over a background, a translucent color shows as the nearest eight-bit blend of the two.
7. A line that can't be read or resolved is never dropped or guessed at.
8. Linking a linked palette again, in the same notation, changes nothing, unless only the second
   run has `--names`.
9. With `--near N`, every color within N of a different, earlier color is listed, and no other is.
10. `--names` changes only the rewritten palette, and makes none of its lines longer.

## Other rules
### Lines
- A palette is UTF-8. A line may end with LF, CR LF, CR, a vertical tab, U+0085, U+2028 or U+2029.
- Byte-order marks at the start of any line are ignored, so files from Windows can be joined.
- A rewrite ends its lines with LF, drops byte-order marks from their starts, and writes a form feed
  as a space. In comments, it replaces direction overrides, embeddings and isolates, and any other
  control character but a tab.
- An indented name may begin with a byte-order mark. If a linked line would start with that mark, it's
  dropped, unless that would change the indent. Then a space goes first.

### Numbers
- Every swatch is rounded to eight bits before it's mixed or compared, and a half rounds up.
- A number is kept to six decimal places. Later digits count toward whether it's in range, by making
  the sixth odd. So a value just short of half a level may round up: an alpha of `.0019607` is
  level 1, where exact arithmetic gives 0.
- Exponents aren't read, and a hue's only unit is degrees (`30`, `30deg` or `30°`).
- A hue is an angle, so 400° is 40°, and is neither clamped nor reported.
- An alpha may follow a comma only where CSS allows it: with commas throughout, and no mix of
  percentages and plain amounts before it. So the decimal comma in `hsl(30 60% 50,5%)` is an error.
  Any other comma separates two numbers, as in `rgb(20,5, 136, 0)` and `hsl(30,5 60%)`.

### Names
- A name can't hold a control character, a direction override, embedding or isolate, or any of
  `# % = : , / ( )`. It can't be defined twice.
- Invisible characters don't count in a name, and any run of spaces, of any kind, is one space.
  A name needs more than those, so a line with only a no-break space is an error.
- The direction marks U+200E, U+200F and U+061C are invisible characters, like U+200B. They're kept in
  names and comments, and wherever the report or an error quotes them.
- A swatch's name hides CSS's even on its own line, so `red = red` is an error.
- In deciding whether names are alike, a letter counts as the plain ones that a search would find it
  by, so `ø`, `ı`, `æ` and a full-width `ｇ` are `o`, `i`, `ae` and `g`. A digit is 0 to 9 in any script,
  so `gold²` is alike to `gold`. If several swatches are alike to a name, the error names the first.

### Mixing
- A mix's shares are clamped first, and then checked for adding up to 100%.
- The shorter way is between the hues as they're stored, in eight bits, so duplicates always mix
  alike. That rounding can carry nearly opposite hues past 180°:
  `mix(hsl(184 20% 50%), hsl(3 20% 50%))` is yellow-green, where the typed hues would give violet.
- Exactly opposite hues mix the way that doesn't cross 0°, whichever is written first, so red and
  cyan give yellow-green.
- Black and white are grays. A gray's or a nearly gray color's saturation does count in a mix.
- In a mix, opacity weighs saturation and lightness but not hue, as in CSS.

### Writing colors
- A rewrite reads back by CSS's rule, in exact arithmetic. Some shortest `hsl()` forms land exactly on
  half a level, as `hsl(30 60% 50%)` does, and a program that uses floats may read those one lower.
- An `hsl()` has the fewest digits that read back, even where they describe the color less well. So
  ivory is `hsl(60 99% 97%)` though its saturation is 100%, and `#000100` is `hsl(99 9% .2%)`.
- Being shorter never changes a number's form. A hue is from 0 to 360, so it's `359.8` and not `-.2`,
  an alpha is `.004` and not `.4%`, and `rgb()` has whole levels.
- `--names` writes CSS's names in lower case. `transparent` is only `#0000`.
- Of two names for one color, `--names` uses the first in the alphabet, or the second if the first is
  alike to a swatch's. A swatch's own name counts here, so `sky blue = skyblue` gets a literal.

### Linking
- `--link` changes only the rewritten palette, and only what each line is set to.
- A name is spelled as the report spells that swatch, or in lower case if it's CSS's.
- A mix keeps its parts in order, and a literal part (hex, RGB or HSL) is never set to a swatch's name.
  The share is the second part's, after clamping, and is left out at 50%. It's written as it's kept,
  to six places and with no spare zero, so `10.0000001%` becomes `10.000001%`.
- The *keeper* is the line that a color's copies are set to. If no copy has a name, there's no keeper,
  and all stay literal. A line that's set to a name or a mix is never a keeper, and is never pointed
  at one.
- Keepers are chosen from the lines as they were typed. One that `--names` sets to CSS's name is no
  keeper in a later run.

### The report
- Two colors are the same only if all four channels agree, even if both are fully transparent. So
  `#f000` and `#00f0` aren't grouped.
- The distance between two colors is the largest difference in any of their four channels.
- For `--near N`, N is a whole number. A color gets a row if an earlier one is within N, whether or not
  that one has a row.
- The words for a color come from its HSL and alpha, by the tables in src/words.stet. Only true
  grays are "gray", "black" or "white", and a color below 20% saturation is "grayish".
- A name wider than 80 columns is printed whole, but other rows don't line up with it.
- A background is blended in sRGB levels, as in a browser, and not in linear light.
