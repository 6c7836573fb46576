"""CSS Color's formulas and the tool's words, in exact fractions, for the scripts to compare with."""
import math
import re
from fractions import Fraction as F


def to_bytes(channels):
    return tuple(math.floor(255 * channel + F(1, 2)) for channel in channels)


def from_hsl(hue, saturation, lightness):
    spread = saturation * min(lightness, 1 - lightness)
    positions = [(offset + F(hue) / 30) % 12 for offset in (0, 8, 4)]
    return [lightness - spread * max(-1, min(k - 3, 9 - k, 1)) for k in positions]


def to_hsla(color):
    red, green, blue, alpha = (F(level, 255) for level in color)
    high, low = max(red, green, blue), min(red, green, blue)
    lightness, chroma = (high + low) / 2, high - low
    if chroma == 0:
        return None, 0, lightness, alpha
    sixths = {
        red: (green - blue) / chroma,
        green: (blue - red) / chroma + 2,
        blue: (red - green) / chroma + 4,
    }[high]
    return sixths * 60 % 360, (high - lightness) / min(lightness, 1 - lightness), lightness, alpha


def mix(first, second, share):
    def between(a, b):
        return a + (b - a) * share

    (h1, s1, l1, a1), (h2, s2, l2, a2) = to_hsla(first), to_hsla(second)
    nearly_gray = [max(color[:3]) - min(color[:3]) <= 5 for color in (first, second)]
    if nearly_gray == [True, False] and share != 0:
        h1 = None
    if nearly_gray == [False, True] and share != 1:
        h2 = None
    if h1 is None or h2 is None:
        hue = h1 or h2 or 0
    else:
        hue = between(h1, min((h2, h2 - 360, h2 + 360), key=lambda h: abs(h - h1)))
    alpha = between(a1, a2)
    if alpha == 0:
        saturation, lightness = between(s1, s2), between(l1, l2)
    else:
        saturation, lightness = between(s1 * a1, s2 * a2) / alpha, between(l1 * a1, l2 * a2) / alpha
    return to_bytes(from_hsl(hue, saturation, lightness) + [alpha])


def over(color, background):
    alpha = F(color[3], 255)
    blend = [(front * alpha + back * (1 - alpha)) / 255 for front, back in zip(color[:3], background)]
    return to_bytes(blend + [1])


def shade(color):
    hue, saturation, lightness, _ = to_hsla(color)
    if lightness in (0, 1):
        return "white" if lightness else "black"
    tone = ("very dark", "dark", "medium", "light", "very light")[math.floor(5 * lightness)]
    if hue is None:
        return f"{tone} gray"
    percent = 100 * lightness
    names_by_end = {
        15: "red",
        45: "brown" if percent < 41 else "orange",
        70: "olive" if percent < 35 else "yellow",
        100: "yellow-green",
        160: "green",
        195: "teal" if percent < 40 else "cyan",
        255: "blue",
        285: "violet",
        320: "purple" if percent < 40 else "magenta",
        345: "crimson" if percent < 50 else "pink",
        360: "red" if percent < 75 else "pink",
    }
    name = next(name for end, name in names_by_end.items() if hue < end)
    return f"{tone} grayish {name}" if saturation < F(1, 5) else f"{tone} {name}"


def transparency(color):
    words_by_last_level = {
        0: "fully transparent",
        25: "nearly transparent",
        101: "mostly transparent",
        153: "half transparent",
        229: "mostly opaque",
        254: "nearly opaque",
        255: "opaque",
    }
    return next(words for last, words in words_by_last_level.items() if color[3] <= last)


def read(text):
    """Returns a valid literal's four channels, and its values that are out of range, as written."""
    if text.startswith("#"):
        digits = text[1:] if len(text) > 5 else "".join(2 * digit for digit in text[1:])
        return tuple(bytes.fromhex(digits.ljust(8, "f"))), []
    numbers = (re.findall(r"[-+.0-9]+%?", text) + ["1"])[:4]
    is_hsl = text.lower().startswith("hsl")
    tops = (100, 100, 1) if is_hsl else (255, 255, 255, 1)
    kept, clamped = [], []
    for number, top in zip(numbers[1:] if is_hsl else numbers, tops):
        kept.append(read_amount(number, top, clamped))
    channels = from_hsl(numbers[0], *kept[:2]) + kept[2:] if is_hsl else kept
    return to_bytes(channels), clamped


def read_amount(number, top, clamped):
    value = F(number.rstrip("%")) / (100 if number.endswith("%") else top)
    if not 0 <= value <= 1:
        clamped.append(number)
    return min(max(value, 0), 1)
