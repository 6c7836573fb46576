# Reviews

## 2027-01-08, at 640e242
**No bug found.**

### What I tried
- 12,000 drawn palettes with invisible characters, repeated byte-order marks, mixed line endings, and
  names such as `mix`, `rgb`, `1` and `gold`. The 9,300 that were accepted were rewritten with and
  without `--link` and `--names`. Each read back, linked again unchanged, and had no line made longer
  by `--names`. Nothing panicked.
- 200,000 `hsl()` rewrites and 100,000 opaque mixes, against Python's colorsys. All were within half
  a level. Two mixes of exactly opposite hues were left out.
- Decimal commas, shares that are clamped or nearly add up, transparent and gray parts of a mix,
  swatches that hide CSS's names, odd backgrounds and wrong options.
- Empty, cut, doubled, UTF-16 and linked files, the program piped into itself, and each standard
  stream closed. No color was printed after a lost warning.
- Large palettes: random, near white, near gray, all one color, all mistakes and all clamps, and a
  name of 300,000 words. The slowest was 565,000 mostly crowded colors with
  `--to hsl --link --names --near 32`, at 16 s.

### For the owner to decide
None of these breaks a rule as NOTES.md has it, but each could hurt a user. The worst is first.
1. **Complementary hues mix to either side, by rounding.** `mix(hsl(40 60% 50%), hsl(220 60% 50%))` is
   green, but with the first saturation at 30% it's magenta. Of 2,520 pairs typed exactly 180° apart,
   972 crossed 0°. Hues typed 178° apart can go the long way too:
   `mix(hsl(15 10% 20%), hsl(193 60% 50%))` has a hue of 282°, where the typed hues give 104°. There's
   no warning. Should the typed hue decide, or should a close call be reported?
2. **A name that misses its swatch can silently get CSS's color.** Beside `"gold" = #c90` or
   `- gold: #c90`, `trim = gold` is `#ffd700`. Beside Turkish `İndigo = #334`, `trim = indigo` is
   `#4b0082`. A plain rewrite then makes that permanent. Should a near miss be reported?
3. **Other programs may read an `hsl()` one level off.** `#ff404d` is written as
   `hsl(356 100% 62.5%)`, which colorsys reads as `#ff404c`. Of 200,000 random colors, 166 landed on
   half a level, and 42 were read lower. Is avoiding that worth a digit?
4. **A fully transparent color still gives its hue to a mix.** `mix(red, #00f0)` is half-transparent
   magenta, while `mix(red, transparent)` is half-transparent red. CSS does the same.
5. **A rewrite damages right-to-left comments without a warning.** A direction mark such as U+200F,
   which is ordinary in Hebrew and Arabic, becomes a visible U+FFFD.
6. **Two joined Windows files are refused if the second starts with a comment,** as canyon.palette
   does. The byte-order mark before `//` gives "expected a color" for a line that looks fine.

I tried the other gaps in NOTES.md, and they seem harmless: an alpha of `.0019607`, ivory's 99%,
ungrouped `#f000` and `#00f0`, and `lamp = #ffd700` beside a swatch named `gold`.

## 2027-01-08, at fde25aa
A second review, of what the first left out. **One minor bug:** a good palette is refused.

### The bug
**A name with an invisible direction mark is refused.** U+200F is ordinary in Hebrew and Arabic text,
and U+200E often comes along with a paste. This palette has a U+200E after the first `gold`:

    printf 'gold\342\200\216 = #c90\ntrim = gold\n' | tmp/main --palette-only

- **The right answer** ends with `trim = #c90`, and exits with 0, as it does with U+200B there.
  NOTES.md says "Invisible characters don't count in a name". It bars control characters from a name,
  but not direction marks, which it counts separately under Rewriting.
- **The program** says `line 1: error: expected a name`, of a line that looks fine, and exits with 1.
  U+200F and U+061C do the same, as in a Hebrew name. With the mark after the second `gold` instead,
  it says `line 2: error: expected a color`.

No color comes out wrong. If the owner wants these marks refused, it's NOTES.md that's wrong.

### What I tried
- Every Unicode character in a comment, and at the start, middle and end of a name, plain and linked.
  Every accepted name read back.
- 16,665 pairs of spellings that differ in case or in how an accent is typed. All matched, apart from
  Turkish `ı` and `I`, and `≠` typed as `=` with a stroke. Full-width `＃c83` and `rgb（…）` are refused.
- All 5,461 sequences of up to six swatches, LFs, CRs and U+2028s. No line was lost or added.
- 60,000 swatches with mixes of mixes, extreme alphas and six-place shares, against test/model.py.
  The colors were the same in each notation, after `--link --names`, and with the lines shuffled and
  each mix's parts swapped. Their blends over a background matched too.
- Each standard stream stalled for 35 s, and non-blocking. A named pipe, a terminal, a file size limit,
  signals while reading and writing, a file name that isn't UTF-8, and odd or repeated options.
  Nothing was lost with an exit code of 0.
- The words for all 149 of CSS's colors, and the report's columns with Japanese names and emoji.
- Awkward large palettes: one huge group among 50,000 pairs, 200,000 mixes in tangled cycles, five
  million blank lines, and a name with 100,000 accents. Each took under 2 s. The slowest case was
  60,000 colors one level from white with `--to hsl`, at 42 s, which no real palette is likely to have.

### For the owner to decide
These are besides the six above, and the worst is first.
1. **A gray that's one level off gives its whole hue to a mix.** `mix(#808080, red)` is the dull red
   `#bf4040`, but `mix(#808180, red)` is the yellow `#c0c040`. `mix(snow, blue)` is the bright magenta
   `#ff7dff`, where `white` gives `#9f9fdf`. Grays and whites that are picked from a picture are seldom
   exact, and there's no warning. Should a color that close to gray count as gray?
2. **Numbers from 0 to 1 silently give near black.** Many art tools show colors that way.
   `rgb(0.8, 0.53, 0.2)` is rewritten as `#010100`, and `hsl(30, 0.6, 0.5)` as `#010101`, and the
   artist's numbers are gone. The first is what CSS does. Should these get a warning?
3. **Some decimal commas still pass.** `rgb(20,5, 136, 0)`, meant as a red of 20.5, is the fully
   transparent `#14058800`. CSS reads it that way too. `hsl(30,5 60%)`, which lacks a number and isn't
   CSS, is `#9e9994`. Should uneven separators be reported?
4. **Two characters that often show as nothing still count in a name.** With U+2800 (a Braille blank)
   or U+FFFC (left by a pasted picture) after the name in `gold = #c90`, `trim = gold` is CSS's
   `#ffd700`. So it is with `lightblue` beside `light blue = #123`. Both widen the first review's case 2.
