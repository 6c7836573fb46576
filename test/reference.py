#!/usr/bin/env python3
"""Compares the built program with CSS Color's formulas, in exact fractions, on a random palette."""
import math
import os
import random
import re
import subprocess
from fractions import Fraction as F

rng = random.Random(2)


def to_bytes(channels):
    return tuple(math.floor(255 * channel + F(1, 2)) for channel in channels)


def from_hsl(hue, saturation, lightness):
    spread = saturation * min(lightness, 1 - lightness)
    positions = [(offset + F(hue) / 30) % 12 for offset in (0, 8, 4)]
    return [lightness - spread * max(-1, min(k - 3, 9 - k, 1)) for k in positions]


def to_hsla(color):
    red, green, blue, alpha = (F(level, 255) for level in color)
    high, low = max(red, green, blue), min(red, green, blue)
    lightness, chroma = (high + low) / 2, high - low
    if chroma == 0:
        return None, 0, lightness, alpha
    sixths = {
        red: (green - blue) / chroma,
        green: (blue - red) / chroma + 2,
        blue: (red - green) / chroma + 4,
    }[high]
    return sixths * 60 % 360, (high - lightness) / min(lightness, 1 - lightness), lightness, alpha


def mix(first, second, share):
    def between(a, b):
        return a + (b - a) * share

    (h1, s1, l1, a1), (h2, s2, l2, a2) = to_hsla(first), to_hsla(second)
    if h1 is None or h2 is None:
        hue = h1 or h2 or 0
    else:
        hue = between(h1, min((h2, h2 - 360, h2 + 360), key=lambda h: abs(h - h1)))
    alpha = between(a1, a2)
    if alpha == 0:
        saturation, lightness = between(s1, s2), between(l1, l2)
    else:
        saturation, lightness = between(s1 * a1, s2 * a2) / alpha, between(l1 * a1, l2 * a2) / alpha
    return to_bytes(from_hsl(hue, saturation, lightness) + [alpha])


def read(text):
    """Returns a literal's four channels, and how many of its values are out of range."""
    if text.startswith("#"):
        digits = text[1:] if len(text) > 5 else "".join(2 * digit for digit in text[1:])
        return tuple(bytes.fromhex(digits.ljust(8, "f"))), 0
    numbers = (re.findall(r"([-.\d]+)(%?)", text) + [("1", "")])[:4]
    tops = (255, 255, 255, 1)
    values = [F(digits) / (100 if percent else top) for (digits, percent), top in zip(numbers, tops)]
    is_hsl = text.startswith("hsl")
    ranged = values[1:] if is_hsl else values
    kept = [min(max(value, 0), 1) for value in ranged]
    channels = from_hsl(numbers[0][0], *kept[:2]) + kept[2:] if is_hsl else kept
    return to_bytes(channels), sum(not 0 <= value <= 1 for value in ranged)


def number(top):
    return f"{rng.uniform(-0.1 * top, 1.1 * top):.{rng.choice((0, 0, 1, 2, 6))}f}"


def random_literal():
    alpha = rng.choice(("", "", f" / {number(1)}", f" / {number(100)}%"))
    return rng.choice((
        "#" + "".join(rng.choices("08cF", k=rng.choice((3, 4, 6, 8)))),
        f"rgb({number(255)} {number(100)}% {number(255)}{alpha})",
        f"hsl({number(720)} {number(100)}% {number(100)}%{alpha})",
    ))


palette, colors, clamped_lines = "", [], []
for index in range(10_000):
    if colors and rng.random() < 0.4:
        first, second, percent = rng.randrange(index), rng.randrange(index), number(100)
        share = min(max(F(percent) / 100, 0), 1)
        text = f"mix(c{first}, c{second} {percent}%)"
        color, clamps = mix(colors[first], colors[second], share), int(share != F(percent) / 100)
    else:
        text = random_literal()
        color, clamps = read(text)
    palette += f"c{index} = {text}\n"
    colors.append(color)
    clamped_lines += [index + 1] * clamps

names_by_color = {}
for index, color in enumerate(colors):
    names_by_color.setdefault(color, []).append(f"c{index}")
expected_groups = [names for names in names_by_color.values() if len(names) > 1]

for notation in ("hex", "rgb", "hsl"):
    command = [os.environ["PROGRAM"], "--to", notation]
    run = subprocess.run(command, input=palette, capture_output=True, text=True, check=True)
    _, groups, _, rewritten = (section.splitlines()[1:] for section in run.stdout.split("\n\n"))

    assert [int(line) for line in re.findall(r"line (\d+): warning", run.stderr)] == clamped_lines
    assert [row.split("  ")[-1].strip().split(", ") for row in groups] == expected_groups
    assert len(rewritten) == len(colors)
    for line, color in zip(rewritten, colors):
        assert read(line.split(" = ")[1]) == (color, 0), f"{line} should be {color}"
