#!/usr/bin/env python3
"""Compares --link and --near on a random, crowded palette with a slow reading of their rules."""
import os
import random
import re
import subprocess
from decimal import Decimal
from fractions import Fraction as F

from model import mix, read

rng = random.Random(11)
LITERAL = r"#[0-9a-f]+|(?:rgb|hsl)\([^)]*\)"


def random_literal():
    spread = rng.choice((1, 1, 4, 20, 120))
    color = [128 + rng.randint(-spread, spread) for _ in range(4)]
    return rng.choice(("#" + bytes(color).hex().upper(), "rgb({} {} {})".format(*color)))


def canonical(text):
    """Replaces each literal with its channels, so that any notation compares equal."""
    return re.sub(LITERAL, lambda found: str(read(found[0])[0]), text)


def random_part(named):
    """Returns a part as it's typed, as it's linked, and its color."""
    if not named or rng.random() < 0.3:
        text = random_literal()
        return text, str(read(text)[0]), read(text)[0]
    name, color = rng.choice(named) if rng.random() < 0.9 else ("teal", (0, 128, 128, 255))
    return name.upper().replace(" ", "  "), name, color


def random_value(named):
    """As random_part, but a literal's linked text is None, since it depends on the other lines."""
    if rng.random() < 0.7:
        text = random_literal()
        return text, None, read(text)[0]
    first, second = random_part(named), random_part(named)
    if rng.random() < 0.3:
        return first if first[1][0] != "(" else (first[0], None, first[2])
    typed = Decimal(rng.choice(("50.00", "99.5", f"{rng.uniform(-10, 110):.6f}")))
    share = 100 - min(max(typed, Decimal(0)), Decimal(100))
    written = "" if share == 50 else f" {f'{share.normalize():f}'.lstrip('0') or 0}%"
    color = mix(first[2], second[2], F(share) / 100)
    return f"MIX({first[0]} {typed}%,{second[0]})", f"mix({first[1]}, {second[1]}{written})", color


swatches, named = [], []
for index in range(2_000):
    name = f"Coat {index}" if rng.random() < 0.6 else None
    swatches.append((name, *random_value(named)))
    if name:
        named.append((name, swatches[-1][3]))
rng.shuffle(swatches)


def line(name, value):
    return f"{name} = {value}\n" if name else f"{value}\n"


def linked_line(name, _, linked, color):
    if linked is None:
        keepers = (other[0] for other in swatches if other[0] and other[2:] == (None, color))
        keeper = next(keepers, name)
        linked = str(color) if keeper == name else keeper
    return line(name, linked)


palette = "".join(line(name, typed) for name, typed, _, _ in swatches)
linked_palette = "".join(linked_line(*swatch) for swatch in swatches)

labels = {}
for number, (name, _, _, color) in enumerate(swatches, 1):
    labels.setdefault(color, name or f"(line {number})")
colors = list(labels)
nearest = [
    min((max(abs(a - b) for a, b in zip(color, other)), at) for at, other in enumerate(colors[:end]))
    for end, color in enumerate(colors[1:], 1)
]


def near_section(limit):
    return [f"Near duplicates (within {limit})"] + [
        f"{labels[color]}|{color}|{gap} from {labels[colors[at]]}, {colors[at]}"
        for color, (gap, at) in zip(colors[1:], nearest) if gap <= limit
    ]


def run(text, *options):
    command = [os.environ["PROGRAM"], *options]
    return subprocess.run(command, input=text, capture_output=True, text=True, check=True)


for notation in ("hex", "rgb", "hsl"):
    plain, linked = run(palette, "--to", notation), run(palette, "--to", notation, "--link")
    report, rewritten = linked.stdout.split(f"Palette in {notation}\n")
    assert plain.stdout.startswith(report) and linked.stderr == plain.stderr != ""
    assert canonical(rewritten) == linked_palette
    assert {text[:3] if text[0] != "#" else "hex" for text in re.findall(LITERAL, rewritten)} == {notation}

    # The same report means the same names and channels.
    again = run(rewritten, "--to", notation, "--link")
    assert (again.stdout, again.stderr) == (linked.stdout, "")

for limit in range(1, 33):
    notation = ("hex", "rgb", "hsl")[limit % 3]
    sections = run(palette, "--to", notation, "--near", str(limit)).stdout.split("\n\n")
    found = [re.sub("  +", "|", row.strip()) for row in canonical(sections.pop(2)).splitlines()]
    assert found == near_section(limit), f"the rows within {limit} differ"
    assert "\n\n".join(sections) == run(palette, "--to", notation).stdout
