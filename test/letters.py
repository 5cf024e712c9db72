#!/usr/bin/env python3
"""Checks, from the ink alone, that the crease letters in the solutions of $PROGRAM can be read.

It tries every width and every height from 8 up on both papers, mostly with creases that are one
square apart. The steps of their solutions fold the paper so that creases lie on its edges.
"""
import collections
import itertools
import math

import program
from chance import between
from ink import Box, boxes_of, discs_of, pictures_of, read_pdf, strokes_of, texts_of

ROUNDING = 0.03

Badge = collections.namedtuple("Badge", "color center radius size origin")


def boxes_around_words(page):
    """No character is wider than the font's size."""
    texts = (text for text in texts_of(page) if len(text.words) > 1)
    return [Box(x, y - size / 4, x + size * len(words), y + size) for words, (x, y), size in texts]


def badges_of(commands):
    """A letter is written on the disc that's drawn just before it."""
    lines = commands.splitlines()
    return [
        Badge(disc.color, disc.center, disc.radius, text.size, text.origin)
        for before, line in zip(lines, lines[1:])
        for text in texts_of(line)
        if text.words in ("A", "B", "C", "D")
        for disc in discs_of(before)
    ]


def creases_of(commands):
    """Returns the two ends of the dashed line of each color."""
    return {stroke.color: stroke.points for stroke in strokes_of(commands) if stroke.is_dashed}


def touches(badge, box):
    x, y = badge.center
    nearest = min(max(x, box.left), box.right), min(max(y, box.bottom), box.top)
    return math.dist(badge.center, nearest) <= badge.radius


def line_between(ends):
    xs, ys = zip(*ends)
    return Box(min(xs), min(ys), max(xs), max(ys))


def check_picture(commands, columns, other_pictures):
    table, paper, *rest = boxes_of(commands)
    lefts, bottoms, rights, tops = zip(*((box.left, box.bottom, box.right, box.top) for box in rest))
    inked = Box(min(lefts), min(bottoms), max(rights), max(tops))
    pitch = (table.right - table.left) / columns
    creases, badges = creases_of(commands), badges_of(commands)
    assert [badge.color for badge in badges] == list(creases), "a crease has no letter"

    for badge in badges:
        assert badge.size >= 6, f"a letter is {badge.size} points"
        far_corner = [each + 0.72 * badge.size for each in badge.origin]
        for corner in badge.origin, far_corner:
            assert math.dist(corner, badge.center) < badge.radius, "a letter is off its disc"

        ends = creases[badge.color]
        axis = 0 if ends[0][0] == ends[1][0] else 1
        assert abs(badge.center[axis] - ends[0][axis]) < ROUNDING, "a letter is out of line"
        for color, other in creases.items():
            assert color == badge.color or not touches(badge, line_between(other)), "it's on another"

        if touches(badge, paper):
            # The trail, S and G keep to the middle of the squares.
            corner = (badge.center[0] - table.left) / pitch, (table.top - badge.center[1]) / pitch
            assert all(abs(each - round(each)) < 0.01 for each in corner), "it's on a passage"
            assert badge.radius < 0.27 * pitch + ROUNDING, "an enlarged letter is on the paper"
        else:
            assert not touches(badge, inked), "a letter is on a wall"
            gap = min(math.dist(badge.center, end) for end in ends) - badge.radius
            assert gap < badge.radius, "a letter is far from its crease"
        assert not any(touches(badge, box) for box in other_pictures), "it's on another picture"


def check_solution(name, columns):
    _, pages = read_pdf(name)
    for page in pages:
        pictures = pictures_of(page)
        tables = [boxes_of(each.partition("\n")[0])[0] for each in pictures]
        for at, commands in enumerate(pictures):
            check_picture(commands, columns, tables[:at] + tables[at + 1 :])

        badges, words = badges_of(page), boxes_around_words(page)
        for badge in badges:
            assert not any(touches(badge, box) for box in words), "a letter is on the words"
            assert min(badge.center) - badge.radius > 28, "a printer may cut off a letter"
        for one, other in itertools.combinations(badges, 2):
            assert math.dist(one.center, other.center) > one.radius + other.radius, "letters overlap"


def any_creases(columns, rows):
    spans = {"left": columns, "right": columns, "top": rows, "bottom": rows}
    chosen = set()
    for _ in range(2):
        edge = list(spans)[between(0, 3)]
        deepest = (spans[edge] - 1) // 2
        depth = between(1, min(deepest, 6))
        chosen |= {f"--{edge} {depth}", f"--{edge} {min(depth + 1, deepest)}"}
    return " ".join(sorted(chosen))


def make_and_check(options):
    program.make_maze(options, 2)
    check_solution("solution-2.pdf", int(options.partition("x")[0]))


for paper in "a4", "letter":
    for design in [
        "32x32 --left 8 --right 5 --top 9 --bottom 7",
        "32x32 --left 3 --left 4 --left 5 --left 6",
        "32x32 --bottom 3 --bottom 4 --bottom 5 --bottom 6",
        "32x32 --left 1 --right 1 --top 1 --bottom 1",
        "32x32 --left 2 --left 4 --top 2 --top 4",
        "31x31 --left 15 --right 15 --top 15 --bottom 15",
        "32x14 --top 2 --top 3 --right 1 --right 2",
        "2x32 --top 5 --bottom 6",
        "32x2 --left 5 --right 6",
        "3x32 --left 1 --right 1 --top 3",
        "32x3 --top 1 --bottom 1 --left 3",
    ]:
        make_and_check(f"{design} --paper {paper}")

    for extent in range(8, 33):
        for columns, rows in (extent, between(8, extent)), (between(8, extent), extent):
            make_and_check(f"{columns}x{rows} {any_creases(columns, rows)} --paper {paper}")
