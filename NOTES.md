# Notes

## Open questions
- **Is a mix's shorter way between the hues as typed, or as stored?** As stored, in eight bits, so
  that duplicates always mix alike. That rounding can carry nearly opposite hues past 180°:
  `mix(hsl(184 20% 50%), hsl(3 20% 50%))` is yellow-green, where the typed hues would give violet.
  At 10% saturation and lightness, it happens to hues that were typed 168° apart.
- **Does a rewrite have to read back in other programs too?** It reads back by CSS's rule, in exact
  arithmetic, where half a level rounds up. Some shortest `hsl()` forms land exactly on a half, as
  the spec's `hsl(30 60% 50%)` does, and a program that uses floats may read those one level lower
  (4,351 of the 16.7 million colors, in Python's colorsys). Avoiding that would cost a digit.
- **Should "shortest" win even where the numbers describe the color less well?** It does: an `hsl()`
  has the fewest digits that read back. So ivory is `hsl(60 99% 97%)` though its saturation is 100%,
  and at the extreme `#000100` is `hsl(99 9% .2%)`. Counting only decimal places would give the more
  familiar numbers, and cost 0.6% of colors a digit or more.
- **Should "shortest" change a number's form?** It doesn't. A hue is from 0 to 360, so it's `359.8`
  and not `-.2`, and an alpha is `.004` and not `.4%`.
- **Are two fully transparent colors the same?** Only if all four channels agree, so `#f000` and
  `#00f0` aren't grouped. They mix differently, and a rewrite has to keep their channels.
- **Which way do exactly opposite hues mix?** Neither way is shorter. The mix takes the one that
  doesn't cross 0°, whichever color is written first, so red and cyan give yellow-green.
- **Should a number's seventh decimal place count?** Only toward whether it's in range. So a value
  just short of half a level may round up: an alpha of `.0019607` is level 1, where exact arithmetic
  gives 0. Counting every place would need numbers of unlimited size.
- **Is a hue of 400° out of range?** No. It's the angle 40°, so it's neither clamped nor reported.

## Rules that must always hold
1. A rewritten color reads back to the same red, green, blue and alpha.
2. A rewritten color has no more digits than it needs.
3. A mix takes the shorter way around the hue circle, and gray contributes no hue.
4. No value is clamped without my being told.
5. Colors are grouped if they're really the same, and never otherwise.
6. Over a background, a translucent color shows as the nearest eight-bit blend of the two.
7. A line that can't be read or resolved is never dropped or guessed at.

## Other rules
- Every swatch is rounded to eight bits before it's mixed or compared, and a half rounds up.
- Exponents aren't read, and a hue's only unit is degrees (`30`, `30deg` or `30°`).
- An alpha may follow a comma only where CSS allows it: with commas throughout, and no mix of
  percentages and plain amounts before it. So a decimal comma, as in `hsl(30 60% 50,5%)`, is an error.
 clamped first, and then checked for adding up to 100%.
- Black and white are grays. A gray's saturation of 0 does count in a mix.
- In a mix, opacity weighs saturation and lightness but not hue, as in CSS.
- A name can't hold a control character or any of `# % = : , / ( )`, and can't be defined twice.
- Invisible characters don't count in a name, and any run of spaces, of any kind, is one space.
  A name needs more than those, so a line with only a no-break space is an error.
- A palette's own name hides CSS's everywhere, so `red = red` is an error.
- `rgb()` is written with whole levels, and alpha as a number, never as a percentage.
- The words for a color come from its HSL and alpha, by the tables in src/words.stet. Only true
  grays are "gray", "black" or "white", and a color below 20% saturation is "grayish".
- In the report, a name wider than 80 columns is printed whole, but other rows don't line up with it.
- A background is blended in sRGB levels, as in a browser, and not in linear light.
- A palette is UTF-8. A rewrite ends its lines with LF, drops a byte-order mark, writes a form
  feed as a space, and replaces other control characters and direction marks in comments, apart
  from tabs. A line may end with LF, CR LF, CR, a vertical tab, U+0085, U+2028 or U+2029.
