#!/usr/bin/env python3
"""Compares --link and --near on a random, crowded palette with a slow reading of their rules."""
import random
import re
from collections import namedtuple
from decimal import Decimal
from fractions import Fraction as F

from model import mix, read
from program import WRITTEN_LITERAL, run

rng = random.Random(11)

# What a line is set to, or a part of a mix, as it's typed and as `canonical` gives it once linked.
Value = namedtuple("Value", "typed linked color is_literal")


def random_literal():
    spread = rng.choice((1, 1, 4, 20, 120))
    channels = [128 + rng.randint(-spread, spread) for _ in range(4)]
    typed = rng.choice(("#" + bytes(channels).hex().upper(), "rgb({} {} {})".format(*channels)))
    color = read(typed)[0]
    return Value(typed, str(color), color, is_literal=True)


def canonical(text):
    """Replaces each literal with its channels, so that any notation compares equal."""
    return re.sub(WRITTEN_LITERAL, lambda found: str(read(found[0])[0]), text)


def random_part(named):
    if not named or rng.random() < 0.3:
        return random_literal()
    name, color = rng.choice(named) if rng.random() < 0.9 else ("teal", (0, 128, 128, 255))
    return Value(name.upper().replace(" ", "  "), name, color, is_literal=False)


def random_value(named):
    if rng.random() < 0.7:
        return random_literal()
    first, second = random_part(named), random_part(named)
    if rng.random() < 0.3:
        return first
    typed = Decimal(rng.choice(("50.00", "99.5", f"{rng.uniform(-10, 110):.6f}")))
    share = 100 - min(max(typed, Decimal(0)), Decimal(100))
    written = "" if share == 50 else f" {f'{share.normalize():f}'.lstrip('0') or 0}%"
    return Value(
        f"MIX({first.typed} {typed}%,{second.typed})",
        f"mix({first.linked}, {second.linked}{written})",
        mix(first.color, second.color, F(share) / 100),
        is_literal=False,
    )


swatches, named = [], []
for index in range(2_000):
    name = f"Coat {index}" if rng.random() < 0.6 else None
    value = random_value(named)
    swatches.append((name, value))
    if name:
        named.append((name, value.color))
rng.shuffle(swatches)


def line(name, value):
    return f"{name} = {value}\n" if name else f"{value}\n"


def keeper_of(color):
    names = (name for name, value in swatches if name and value.is_literal and value.color == color)
    return next(names, None)


def linked_line(name, value):
    keeper = keeper_of(value.color) if value.is_literal else None
    return line(name, keeper if keeper and keeper != name else value.linked)


palette = "".join(line(name, value.typed) for name, value in swatches)
linked_palette = "".join(linked_line(*swatch) for swatch in swatches)

labels = {}
for number, (name, value) in enumerate(swatches, 1):
    labels.setdefault(value.color, name or f"(line {number})")
colors = list(labels)
nearest = [
    min((max(abs(a - b) for a, b in zip(color, other)), at) for at, other in enumerate(colors[:end]))
    for end, color in enumerate(colors[1:], 1)
]


def near_section(limit):
    return [f"Near duplicates (within {limit})"] + [
        f"{labels[color]}|{color}|{gap} from {labels[colors[at]]}, {colors[at]}"
        for color, (gap, at) in zip(colors[1:], nearest) if gap <= limit
    ]


for notation in ("hex", "rgb", "hsl"):
    plain, linked = run(palette, "--to", notation), run(palette, "--to", notation, "--link")
    report, rewritten = linked.stdout.split(f"Palette in {notation}\n")
    assert plain.stdout.startswith(report) and linked.stderr == plain.stderr != ""
    assert canonical(rewritten) == linked_palette
    literals = re.findall(WRITTEN_LITERAL, rewritten)
    assert {"hex" if text.startswith("#") else text[:3] for text in literals} == {notation}

    # The same report means the same names and channels.
    again = run(rewritten, "--to", notation, "--link")
    assert (again.stdout, again.stderr) == (linked.stdout, "")

for limit in range(1, 33):
    notation = ("hex", "rgb", "hsl")[limit % 3]
    sections = run(palette, "--to", notation, "--near", str(limit)).stdout.split("\n\n")
    found = [re.sub("  +", "|", row.strip()) for row in canonical(sections.pop(2)).splitlines()]
    assert found == near_section(limit), f"the rows within {limit} differ"
    assert "\n\n".join(sections) == run(palette, "--to", notation).stdout
