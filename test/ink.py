"""Reads what the program's PDF files draw, for the scripts in this folder.

Each line of a page's commands draws one thing. Lengths are in points, from the bottom left.
"""
import collections
import dataclasses
import math
import re

WALL, TABLE, WHITE, FLAP = "0.10 0.10 0.16", "0.94 0.94 0.95", "1.00 1.00 1.00", "1.00 0.94 0.72"
TRAIL, GUIDE = "0.93 0.20 0.55", "0.75 0.75 0.75"

COLOR, NUMBER = r"(?m)^(\S+ \S+ \S+)", r"(-?[\d.]+)"

Stroke = collections.namedtuple("Stroke", "points is_dashed color")
Disc = collections.namedtuple("Disc", "center radius color")

# `origin` is the left end of the baseline.
Text = collections.namedtuple("Text", "words origin size")


# This is quicker to read than a named tuple, and a script may search thousands for each point.
@dataclasses.dataclass
class Box:
    left: float
    bottom: float
    right: float
    top: float
    color: str = ""


def read_pdf(name):
    """Returns the width of the paper, and each page's commands."""
    with open(name) as file:
        text = file.read()
    width = float(re.search(rf"MediaBox \[0 0 {NUMBER}", text)[1])
    return width, re.findall(r"stream\n(.*?)\nendstream", text, re.S)


def pictures_of(page):
    """Returns the commands of each step on a solution's page. A step begins with the table."""
    return re.split(f"(?={TABLE} rg)", page)[1:]


def halves_of(page):
    """Returns the commands of each half of a one-sided page. The back begins with a flap's tint."""
    return re.split(f"(?={FLAP} rg)", page, maxsplit=1)


def boxes_of(commands):
    boxes = []
    for color, *numbers in re.findall(rf"{COLOR} rg {NUMBER} {NUMBER} {NUMBER} {NUMBER} re f", commands):
        x, y, width, height = map(float, numbers)
        boxes.append(Box(x, y, x + width, y + height, color))
    return boxes


def strokes_of(commands):
    strokes = re.findall(rf"{COLOR} RG .* \[([\d.]*)\] 0 d (.*)", commands)
    return [Stroke(points_before("[ml]", path), bool(dash), color) for color, dash, path in strokes]


def discs_of(commands):
    """A disc is four curves, each of which ends on its rim."""
    discs = []
    for color, curves in re.findall(rf"{COLOR} rg (.* c) f$", commands):
        rim = points_before("c", curves)
        center = tuple(sum(each) / 4 for each in zip(*rim))
        discs.append(Disc(center, math.dist(center, rim[0]), color))
    return discs


def texts_of(commands):
    texts = re.findall(rf"BT \S+ {NUMBER} Tf {NUMBER} {NUMBER} Td \((.*)\) Tj", commands)
    return [Text(words, (float(x), float(y)), float(size)) for size, x, y, words in texts]


def points_before(operator, path):
    return [(float(x), float(y)) for x, y in re.findall(rf"{NUMBER} {NUMBER} {operator}\b", path)]
