#!/usr/bin/env python3
"""Compares all that the built program prints about a random palette with model.py."""
import random
import re
from fractions import Fraction as F
from functools import cache

from model import mix, over, read, read_amount, shade, transparency
from program import run

rng = random.Random(2)


def number(top):
    if rng.random() < 0.02:
        return rng.choice((f"{top}.0000000001", f"{top - 1}.9999999999", "-.0000000001", "9" * 25))
    return f"{rng.uniform(-0.1 * top, 1.1 * top):.{rng.choice((0, 0, 1, 2, 6))}f}"


def random_hue():
    turns = rng.choice((0, 0, 0, 10**20, -10**20))
    return f"{360 * turns + rng.randrange(-72, 792)}{rng.choice(('', '', '.5', '.25', '.123456'))}"


def random_literal():
    alpha = rng.choice(("", "", f" / {number(1)}", f" / {number(100)}%"))
    gray = rng.choice((0, 248, rng.randrange(248)))
    return rng.choice((
        "#" + "".join(rng.choices("08cF", k=rng.choice((3, 4, 6, 8)))),
        f"rgb({' '.join(str(gray + rng.randrange(8)) for _ in range(3))}{alpha})",
        f"rgb({number(255)} {number(100)}% {number(255)}{alpha})",
        f"hsl({random_hue()} {number(100)}% {number(100)}%{alpha})",
    ))


def random_swatch(colors):
    """Returns a swatch's text, its color and its clamped values."""
    if not colors or rng.random() < 0.6:
        text = random_literal()
        return text, *read(text)
    first, second, percent = rng.randrange(len(colors)), rng.randrange(len(colors)), f"{number(100)}%"
    clamped = []
    share = read_amount(percent, 100, clamped)
    if rng.random() < 0.5:
        return f"mix(c{first}, c{second} {percent})", mix(colors[first], colors[second], share), clamped
    return f"mix(c{first} {percent}, c{second})", mix(colors[first], colors[second], 1 - share), clamped


swatches, colors = [], []
for index in range(10_000):
    text, color, clamped = random_swatch(colors)
    swatches.append((f"c{index}", text, color, clamped))
    colors.append(color)

rng.shuffle(swatches)  # About half of the names are now used before they're defined.
palette = "".join(f"{name} = {text}\n" for name, text, _, _ in swatches)
named_colors = [(name, color) for name, _, color, _ in swatches]
warnings = [
    (f"line {line}", value) for line, swatch in enumerate(swatches, 1) for value in swatch[3]
]

names_by_color = {}
for name, color in named_colors:
    names_by_color.setdefault(color, []).append(name)
groups = [(color, ", ".join(names)) for color, names in names_by_color.items() if len(names) > 1]

# A number has no sign, and no zero that it can do without.
NUMBER = r"(0|[1-9]\d*|([1-9]\d*)?\.\d*[1-9])"
ALPHA = r"( / (0|\.\d{0,2}[1-9]))?"
FORMS = {
    "hex": r"#[0-9a-f]+",
    "rgb": rf"rgb\({NUMBER} {NUMBER} {NUMBER}{ALPHA}\)",
    "hsl": rf"hsl\({NUMBER} {NUMBER}% {NUMBER}%{ALPHA}\)",
}


def expect_rows(found, expected):
    assert len(found) == len(expected) > 0, f"{len(found)} rows should be {len(expected)}"
    for found_row, expected_row in zip(found, expected):
        assert found_row == expected_row, f"{found_row} should be {expected_row}"


def check(notation, options, background, background_clamps=()):
    @cache
    def read_back(text):
        color, clamped = read(text)
        assert re.fullmatch(FORMS[notation], text) and not clamped, text
        return color

    def rows(section, separator=r"  +"):
        """Splits a section into cells, and replaces each written color with its channels."""
        return [
            tuple(read_back(cell) if re.match(r"#|rgb\(|hsl\(", cell) else cell for cell in cells)
            for cells in (re.split(separator, line.strip()) for line in section.splitlines()[1:])
        ]

    done = run(palette, "--to", notation, *options)
    described, grouped, blended, rewritten = done.stdout.split("\n\n")

    warning = r"swatch: (.+): warning: \w+ (\S+) is outside .+"
    expect_rows(
        [re.fullmatch(warning, line).groups() for line in done.stderr.splitlines()],
        warnings + [("--over", value) for value in background_clamps],
    )
    expect_rows(rows(described), [
        (name, color, f"{shade(color)}, {transparency(color)}") for name, color in named_colors
    ])
    expect_rows(rows(grouped), groups)

    title = re.match(r"Over (.+) \((.+)\)\n", blended)
    assert (read_back(title[1]), title[2]) == (background, shade(background)), title[0]
    expect_rows(rows(blended), [
        (name, color, "->", over(color, background), shade(over(color, background)))
        for name, color in named_colors if color[3] < 255
    ])
    expect_rows(rows(rewritten, " = "), named_colors)


paper, paper_color = next(
    (name, color) for name, color in named_colors if color[3] == 255 and len(set(color[:3])) == 3
)
check("hex", [], (255, 255, 255, 255))
check("hex", ["--over", paper], paper_color)
check("rgb", ["--over", "hsl(200 120% 30%)"], *read("hsl(200 120% 30%)"))
check("hsl", ["--over", f"mix({paper} 25%, teal)"], mix((0, 128, 128, 255), paper_color, F(1, 4)))
