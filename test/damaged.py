#!/usr/bin/env python3
"""Damages good lines in every small way. Each has to be refused, unless a separate grammar says
that it's still valid, and then it has to have the color that it now says."""
import random
import re
from fractions import Fraction as F

from model import mix, read, read_amount
from program import run

NUMBER = r"[-+]?(?:[0-9]+\.?[0-9]*|\.[0-9]+)"
AMOUNT = rf"{NUMBER}%?"
NEXT = rf"(?:\s*,\s*|\s+){AMOUNT}"
HEX = r"#(?:[0-9a-f]{3,4}|[0-9a-f]{6}|[0-9a-f]{8})"
RGB = r"rgba?\s*\(\s*"
HSL = rf"hsla?\s*\(\s*{NUMBER}(?:deg|°)?"
SLASH_FORM = rf"(?:{RGB}{AMOUNT}|{HSL}){NEXT}{NEXT}(?:\s*/\s*{AMOUNT})?"
COMMA_FORM = "|".join(
    rf"(?:{RGB}{amount}|{HSL})\s*,\s*{amount}\s*,\s*{amount}\s*,\s*{AMOUNT}"
    for amount in (NUMBER, f"{NUMBER}%")
)
LITERAL = rf"{HEX}|(?:{SLASH_FORM}|{COMMA_FORM})\s*\)"
WORD = r"[^\s\x1b#%=:,/()]+"
NAME = rf"{WORD}(?:\s+{WORD})*"
PART = rf"\s*({LITERAL}|{NAME})(?:(?:\s+|(?<=\)))({NUMBER}%))?\s*"

NAMED = {"ochre": "#c83", "night sky": "#1248"}


def is_from_0_to_1(literal):
    if literal.startswith("#"):
        return False
    amounts = re.findall(AMOUNT, literal)[literal.startswith("hsl"):3]
    return "." in "".join(amounts) and all("%" not in text and 0 <= F(text) <= 1 for text in amounts)


def operand(text):
    text = NAMED.get(" ".join(text.split()), text)
    return read(text) if re.fullmatch(LITERAL, text) and not is_from_0_to_1(text) else None


def meaning(line):
    """Returns a named line's color and clamped values, or None if it's wrong."""
    swatch = re.fullmatch(rf"{NAME}\s*[=:](.*)", line.split("//")[0].lower())
    if not swatch:
        return None
    parts = re.fullmatch(rf"\s*mix\s*\({PART},{PART}\)\s*", swatch[1])
    if not parts:
        return operand(swatch[1].strip())

    first, second, clamped = operand(parts[1]), operand(parts[3]), []
    if not first or not second:
        return None
    rest, share = (text and read_amount(text, 100, clamped) for text in (parts[2], parts[4]))
    if share is None:
        share = F(1, 2) if rest is None else 1 - rest
    elif rest is not None and rest + share != 1:
        return None
    return mix(first[0], second[0], share), first[1] + second[1] + clamped


GOOD = (
    " = #c83",
    ": #CC883380  // a = #fff",
    " b = rgb(204 53% 51)",
    " = rgba(25, 136, 5.1, .5)",
    " = hsl(30deg 60% 50% / 25%)",
    " = HSLA(-30°, 60, 50, 1)",
    " = rgb(1 0 1)",
    " = hsl(30.5, 1, 1)",
    " = night sky",
    " = mix(ochre, night sky)",
    " = mix(ochre 75%, #124 25%)",
    " = mix(rgb(1 2 3) 10%, ochre)",
)
PIECES = (*" \t#%=:,/().+-019aeé°\x1b", "deg", "//", "")


def damaged_copies(text):
    for at in range(len(text) + 1):
        yield text[:at]
        yield text[:at] + text[at:at + 2][::-1] + text[at + 2:]
        for piece in PIECES:
            yield text[:at] + piece + text[at:]
            yield text[:at] + piece + text[at + 1:]


def run_lines(lines):
    """Returns the finished run, and the lines that it gave an error or a warning for."""
    palette = "".join(f"{line}\n" for line in lines)
    palette += "".join(f"{name} = {value}\n" for name, value in NAMED.items())
    done = run(palette, "--palette-only", check=False)
    errors, warnings = (
        [lines[int(number) - 1] for number in re.findall(rf"(?m)^swatch: line (\d+): {kind}", done.stderr)]
        for kind in ("error", "warning")
    )
    return done, errors, warnings


rng = random.Random(7)
once = sorted({copy for text in GOOD for copy in damaged_copies(text)})
twice = [rng.choice(list(damaged_copies(text))) for text in rng.sample(once, 5_000)]

# Each line's name starts with its own number, so no damage makes two of them the same.
meanings = {line: meaning(line) for line in (f"n{at}_{text}" for at, text in enumerate(once + twice))}
valid = [line for line, found in meanings.items() if found]
wrong = set(meanings) - set(valid)
assert len(valid) > 1_000 and len(wrong) > 10_000

done, errors, _ = run_lines(list(meanings))
assert not wrong - set(errors), f"these were guessed at: {sorted(wrong - set(errors))[:9]}"
assert not set(errors) - wrong, f"these were refused: {sorted(set(errors) - wrong)[:9]}"
assert (done.returncode, done.stdout) == (1, "")
assert "\x1b" not in done.stderr

done, _, warnings = run_lines(valid)
assert done.returncode == 0
assert warnings == [line for line in valid for _ in meanings[line][1]]
rewritten = done.stdout.splitlines()
assert len(rewritten) == len(valid) + len(NAMED)
for line, new_line in zip(valid, rewritten):
    assert meaning(new_line) == (meanings[line][0], []), f"{line} became {new_line}"
