import ./helpers { parsed }
import ./rewriting
import ./style { Style }

test "a report grows no faster than its palette, whichever part of a line is long" {
  filler = "0".repeat(5_000)
  long_line = each(
    "{filler} = #1238",
    "a{filler.replace("0", " ")}= #1238",
    "a = #1238 // {filler}",
    "a = rgb(1 2 3 / .5{filler})",
  )

  text = long_line + "\n#1238".repeat(1_000)
  palette = parsed(text)

  // Each six-byte line is described, grouped, blended and rewritten, in under 240 bytes.
  notation = each(Notation.all)
  rewritten = rewriting.rewrite(palette, Style { notation })
  expect write(palette, notation, Color(0, 0, 0), none, rewritten).size < 40 * text.size
}
