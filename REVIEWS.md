# Reviews

## 2027-01-08, at 640e242
**No bug found.**

### What I tried
- 12,000 drawn palettes with invisible characters, repeated byte-order marks, mixed line endings, and
  names such as `mix`, `rgb`, `1` and `gold`. The 9,300 that were accepted were rewritten with and
  without `--link` and `--names`. Each read back, linked again unchanged, and had no line made longer
  by `--names`. Nothing panicked.
- 200,000 `hsl()` rewrites and 100,000 opaque mixes, against Python's colorsys. All were within half
  a level. Two mixes of exactly opposite hues were left out.
- Decimal commas, shares that are clamped or nearly add up, transparent and gray parts of a mix,
  swatches that hide CSS's names, odd backgrounds and wrong options.
- Empty, cut, doubled, UTF-16 and linked files, the program piped into itself, and each standard
  stream closed. No color was printed after a lost warning.
- Large palettes: random, near white, near gray, all one color, all mistakes and all clamps, and a
  name of 300,000 words. The slowest was 565,000 mostly crowded colors with
  `--to hsl --link --names --near 32`, at 16 s.

### For the owner to decide
None of these breaks a rule as NOTES.md has it, but each could hurt a user. The worst is first.
1. **Complementary hues mix to either side, by rounding.** `mix(hsl(40 60% 50%), hsl(220 60% 50%))` is
   green, but with the first saturation at 30% it's magenta. Of 2,520 pairs typed exactly 180° apart,
   972 crossed 0°. Hues typed 178° apart can go the long way too:
   `mix(hsl(15 10% 20%), hsl(193 60% 50%))` has a hue of 282°, where the typed hues give 104°. There's
   no warning. Should the typed hue decide, or should a close call be reported?
2. **A name that misses its swatch can silently get CSS's color.** Beside `"gold" = #c90` or
   `- gold: #c90`, `trim = gold` is `#ffd700`. Beside Turkish `İndigo = #334`, `trim = indigo` is
   `#4b0082`. A plain rewrite then makes that permanent. Should a near miss be reported?
3. **Other programs may read an `hsl()` one level off.** `#ff404d` is written as
   `hsl(356 100% 62.5%)`, which colorsys reads as `#ff404c`. Of 200,000 random colors, 166 landed on
   half a level, and 42 were read lower. Is avoiding that worth a digit?
4. **A fully transparent color still gives its hue to a mix.** `mix(red, #00f0)` is half-transparent
   magenta, while `mix(red, transparent)` is half-transparent red. CSS does the same.
5. **A rewrite damages right-to-left comments without a warning.** A direction mark such as U+200F,
   which is ordinary in Hebrew and Arabic, becomes a visible U+FFFD.
6. **Two joined Windows files are refused if the second starts with a comment,** as canyon.palette
   does. The byte-order mark before `//` gives "expected a color" for a line that looks fine.

I tried the other gaps in NOTES.md, and they seem harmless: an alpha of `.0019607`, ivory's 99%,
ungrouped `#f000` and `#00f0`, and `lamp = #ffd700` beside a swatch named `gold`.
