# Notes

## Open questions
None.

## Rules that must always hold
1. A rewritten color reads back to the same red, green, blue and alpha.
2. A rewritten color has no more digits than it needs. A linked mix's share isn't shortened.
3. A mix takes the shorter way around the hue circle, and gray contributes no hue.
4. No value is clamped without my being told.
5. Colors are grouped if they're really the same, and never otherwise.
6. Over a background, a translucent color shows as the nearest eight-bit blend of the two.
7. A line that can't be read or resolved is never dropped or guessed at.
8. A linked palette reads back without an error or a warning, and every swatch has the same name and
   four channels as before.
9. Linking a linked palette again, in the same notation, changes nothing, unless only the second
   run has `--names`.
10. With `--near N`, every color within N of a different, earlier color is listed, and no other is.
11. No line of the rewritten palette is longer with `--names` than without it.
12. `--names` changes only the rewritten palette, and no answer changes without it.
13. A nearly gray color, mixed with a color that isn't, never shifts that color's hue, apart from
    rounding to eight bits or a share of 100%.
14. Every rewritten palette, with any options, reads back to the same names and colors, with no error.

## Other rules
### Reading
- Every swatch is rounded to eight bits before it's mixed or compared, and a half rounds up.
- A number is kept to six decimal places. Later digits count toward whether it's in range, by making
  the sixth odd. So a value just short of half a level may round up: an alpha of `.0019607` is
  level 1, where exact arithmetic gives 0.
- Exponents aren't read, and a hue's only unit is degrees (`30`, `30deg` or `30°`).
- A hue is an angle, so 400° is 40°, and is neither clamped nor reported.
- An alpha may follow a comma only where CSS allows it: with commas throughout, and no mix of
  percentages and plain amounts before it. So a decimal comma, as in `hsl(30 60% 50,5%)`, is an error.
- A name can't hold a control character, a direction override, embedding or isolate, or any of
  `# % = : , / ( )`. It can't be defined twice.
- Invisible characters don't count in a name, and any run of spaces, of any kind, is one space.
  A name needs more than those, so a line with only a no-break space is an error.
- The direction marks U+200E, U+200F and U+061C are invisible characters, like U+200B. They're kept in
  names and comments, and wherever the report or an error quotes them.
- A palette's own name hides CSS's everywhere, so `red = red` is an error.
- In deciding whether names are alike, a letter counts as the plain ones that a search would find it
  by, so `ø`, `ı`, `æ` and a full-width `ｇ` are `o`, `i`, `ae` and `g`. A digit is 0 to 9 in any script,
  so `gold²` is alike to `gold`. If several swatches are alike to a name, the error names the first.
- A palette is UTF-8. A line may end with LF, CR LF, CR, a vertical tab, U+0085, U+2028 or U+2029.
- Byte-order marks at the start of any line are ignored, so files from Windows can be joined.

### Mixing
- A mix's shares are clamped first, and then checked for adding up to 100%.
- The shorter way is between the hues as they're stored, in eight bits, so duplicates always mix
  alike. That rounding can carry nearly opposite hues past 180°:
  `mix(hsl(184 20% 50%), hsl(3 20% 50%))` is yellow-green, where the typed hues would give violet.
- Exactly opposite hues mix the way that doesn't cross 0°, whichever is written first, so red and
  cyan give yellow-green.
- Black and white are grays. A gray's or a nearly gray color's saturation does count in a mix.
- In a mix, opacity weighs saturation and lightness but not hue, as in CSS.

### Rewriting
- A rewrite reads back by CSS's rule, in exact arithmetic. Some shortest `hsl()` forms land exactly on
  half a level, as `hsl(30 60% 50%)` does, and a program that uses floats may read those one lower.
- An `hsl()` has the fewest digits that read back, even where they describe the color less well. So
  ivory is `hsl(60 99% 97%)` though its saturation is 100%, and `#000100` is `hsl(99 9% .2%)`.
- Being shorter never changes a number's form. A hue is from 0 to 360, so it's `359.8` and not `-.2`,
  an alpha is `.004` and not `.4%`, and `rgb()` has whole levels.
- A rewrite ends its lines with LF, drops byte-order marks from their starts, and writes a form feed
  as a space. In comments, it replaces direction overrides, embeddings and isolates, and any other
  control character but a tab.

### Linking
- `--link` changes only the rewritten palette, and only what each line is set to.
- A name stays a name. It's spelled as the report spells that swatch, or in lower case if it's CSS's.
- A mix stays a mix, with its parts in order, and a literal part (hex, RGB or HSL) stays literal,
  unless `--names` gives it CSS's name.
  The share is the second part's, after clamping, and is left out at 50%. It's written as it's kept,
  to six places and with no spare zero, so `10.0000001%` becomes `10.000001%`.
- Of the lines that are set to literals with the same four channels, the first with a name is the
  keeper, and all the others are set to its name. If none has a name, all stay literal. A line
  that's set to a name or a mix is never a keeper, and is never pointed at one.
- An indented name may begin with a byte-order mark. If a linked line would start with that mark, it's
  dropped, unless that would change the indent. Then a space goes first.

### With `--names`
- A color is written as CSS's name, in lower case, if all four channels match and the name has fewer
  characters than the notation. On a tie the notation stays. `transparent` is only `#0000`.
- A name that's alike to a swatch's, on any line, is never used, even if that swatch has the very
  color. So beside `gold = #ffd700`, `lamp = #ffd700` stays, and `sky blue = skyblue` gets a literal.
- Of two names for one color, the first in the alphabet is used, or the second if the first is alike
  to a swatch's.
- With `--link`, it applies wherever a literal would be written, including a mix's part. Keepers are
  chosen from the lines as they were typed. One that becomes a name is no keeper in a later run.

### The report
- Two colors are the same only if all four channels agree, even if both are fully transparent. So
  `#f000` and `#00f0` aren't grouped.
- The distance between two colors is the largest difference in any of their four channels.
- For `--near N`, N is a whole number from 1 to 32. Each distinct color counts once, at its first
  swatch. It gets a row if an earlier one is within N, whether or not that one has a row. The row
  names the nearest, or the earliest of those on a tie. Near colors are never merged.
- The words for a color come from its HSL and alpha, by the tables in src/words.stet. Only true
  grays are "gray", "black" or "white", and a color below 20% saturation is "grayish".
- A name wider than 80 columns is printed whole, but other rows don't line up with it.
- A background is blended in sRGB levels, as in a browser, and not in linear light.
