#!/usr/bin/env python3
"""Plays mazes as a person would, from nothing but the ink in the built program's two PDF files.

It puts the back page behind the front, folds the paper in piles, and follows the solution's words.
It holds each of the solution's pictures against the folded paper. Then it tries every way of
playing that the paper and its printed rules allow, for one that's shorter or leaves out a crease,
or has fewer folds than the maze was made with.

It folds a one-sided page in half, and compares that with the same maze printed on two sides.
"""
import collections
import functools
import itertools
import math
import re

import program
from ink import FLAP, GUIDE, TABLE, TRAIL, WALL, WHITE
from ink import boxes_of, discs_of, halves_of, pictures_of, read_pdf, strokes_of, texts_of

STEPS = {"up": (0, -1), "right": (1, 0), "down": (0, 1), "left": (-1, 0)}


def words_of(commands):
    return " ".join(text.words for text in texts_of(commands))


def origins_of(letter, commands):
    return [text.origin for text in texts_of(commands) if text.words == letter]


def walls_of(commands):
    return [box for box in boxes_of(commands) if box.color == WALL]


def dashed_lines_of(commands):
    return [stroke.points for stroke in strokes_of(commands) if stroke.is_dashed]


def color_at(boxes, x, y):
    """A later box paints over an earlier one, and bare paper is white."""
    for box in reversed(boxes):
        if box.left <= x <= box.right and box.bottom <= y <= box.top:
            return box.color
    return WHITE


class Paper:
    def __init__(self, name, columns, rows):
        page_width, pages = read_pdf(name)
        self.columns, self.rows = columns, rows
        self.walls = {False: walls_of(pages[0]), True: walls_of(pages[-1])}
        self.back_boxes = boxes_of(pages[-1])

        # The cut follows the middle of the front's border.
        boxes = self.walls[False]
        half = max(min(box.right - box.left, box.top - box.bottom) for box in boxes) / 2
        self.left = min(box.left for box in boxes) + half
        self.top = max(box.top for box in boxes) - half
        if len(pages) == 1:
            front, back = self.fold_in_half(pages[0])
        else:
            front, back = pages
            self.hinge = 0, page_width / 2
            self.pitch = (max(box.right for box in boxes) - half - self.left) / columns

        self.start, self.goal = (tuple(map(int, self.mark(front, each))) for each in "SG")
        self.creases = self.read_creases(front, False)
        assert self.creases == self.read_creases(back, True), "the creases don't line up"
        self.rules = words_of(pages[0])

    def fold_in_half(self, page):
        """Cuts along the hairline where the back has no border. Returns each half's commands."""
        [guide] = (stroke for stroke in strokes_of(page) if stroke.color == GUIDE)
        (left, top), _, (right, bottom), _, _ = guide.points
        self.pitch = (right - left) / self.columns
        assert abs((top - bottom) / self.rows - self.pitch) < 0.01, "the back is stretched"

        is_below = abs(left - self.left) < 1
        self.hinge = (1, (self.top + bottom) / 2) if is_below else (0, (self.left + right) / 2)
        corners = *self.on_grid(right, bottom, True), *self.on_grid(left, top, True)
        expected = (self.columns, 0, 0, self.rows) if is_below else (0, self.rows, self.columns, 0)
        assert math.dist(corners, expected) < 0.01, "the back doesn't land on the front"

        axis, fold = self.hinge
        for box in self.back_boxes:
            low, high = (box.left, box.right) if axis == 0 else (box.bottom, box.top)
            assert not low + 0.03 < fold < high - 0.03, "ink is on the fold"
        return halves_of(page)

    def behind(self, x, y):
        """Returns the point of the printout that ends up behind this one."""
        axis, line = self.hinge
        return (2 * line - x, y) if axis == 0 else (x, 2 * line - y)

    def on_grid(self, x, y, is_back):
        x, y = self.behind(x, y) if is_back else (x, y)
        return (x - self.left) / self.pitch, (self.top - y) / self.pitch

    def mark(self, page, letter, is_back=False):
        [(x, y)] = origins_of(letter, page)
        return self.on_grid(x, y, is_back)

    def read_creases(self, page, is_back):
        """Returns each letter's crease, as an axis and a grid line."""
        creases = {}
        for letter, ((x, y), (far_x, _)) in zip("ABCD", dashed_lines_of(page)):
            axis = 0 if x == far_x else 1
            line = self.on_grid(x, y, is_back)[axis]
            assert abs(line - round(line)) < 0.01, "a crease is off the grid"
            assert abs(self.mark(page, letter, is_back)[axis] - line) < 0.3, "a letter is astray"
            creases[letter] = (axis, round(line))
        return creases

    def flap_name(self, letter):
        axis, line = self.creases[letter]
        is_first = 2 * line < (self.columns, self.rows)[axis]
        return (("right", "left"), ("bottom", "top"))[axis][is_first]

    @functools.cache
    def has_wall(self, scrap, step):
        """A scrap is a square of paper, and whether it has been reversed along each axis."""
        (column, row), (x_sign, y_sign) = scrap
        is_back = x_sign != y_sign
        x = self.left + self.pitch * (column + 0.5 + 0.46 * step[0] * x_sign)
        y = self.top - self.pitch * (row + 0.5 + 0.46 * step[1] * y_sign)
        x, y = self.behind(x, y) if is_back else (x, y)
        return color_at(self.walls[is_back], x, y) == WALL

    @functools.cache
    def piles(self, folds):
        if not folds:
            squares = [(x, y) for x in range(self.columns) for y in range(self.rows)]
            return {square: [(square, (1, 1))] for square in squares}

        axis, line = self.creases[folds[-1]]
        is_first = self.flap_name(folds[-1]) in ("left", "top")
        before = self.piles(folds[:-1])
        after = {at: pile for at, pile in before.items() if (at[axis] < line) != is_first}
        for at in before.keys() - after.keys():
            to = tuple(2 * line - 1 - n if i == axis else n for i, n in enumerate(at))
            turned = [
                (square, tuple(-sign if i == axis else sign for i, sign in enumerate(signs)))
                for square, signs in reversed(before[at])
            ]
            after[to] = after.get(to, []) + turned
        return after

    def showing(self, folds, at):
        return self.piles(folds).get(at, [None])[-1]

    def is_won(self, folds, at):
        return self.showing(folds, at) == (self.goal, (1, 1))

    def walk(self, folds, at, step):
        to = (at[0] + step[0], at[1] + step[1])
        there = self.showing(folds, to)
        if not there or self.has_wall(self.showing(folds, at), step):
            return None
        return None if self.has_wall(there, (-step[0], -step[1])) else (folds, to)

    def refold(self, folds, at, new_folds):
        return (new_folds, at) if self.showing(new_folds, at) == self.showing(folds, at) else None

    @functools.cache
    def openings(self, folds):
        """Paper lets any flap open that has no other on it, so only a printed rule can stop that."""
        if re.search("Even if they don't.* open the last", self.rules):
            return [folds[:-1]]
        rests = {flap: tuple(each for each in folds if each != flap) for flap in folds}
        return [rest for flap, rest in rests.items() if self.piles((*rest, flap)) == self.piles(folds)]


class Picture:
    """One step's picture. It's measured in squares, from the gray box where the flat sheet lay."""

    def __init__(self, commands, paper):
        self.commands = commands
        self.boxes = boxes_of(commands)
        table = self.boxes[0]
        self.left, self.bottom, self.top = table.left, table.bottom, table.top
        self.pitch = (table.right - self.left) / paper.columns
        assert abs((self.top - self.bottom) / paper.rows - self.pitch) < 0.01, "a picture is stretched"

    def color_at(self, column, row):
        x, y = self.left + self.pitch * column, self.top - self.pitch * row
        return color_at(self.boxes, x, y)

    def on_grid(self, x, y):
        return round((x - self.left) / self.pitch, 1), round((self.top - y) / self.pitch, 1)

    def all_on_grid(self, points):
        return [self.on_grid(*point) for point in points]

    def squares_with(self, letter):
        marks = origins_of(letter, self.commands)
        return [tuple(map(int, self.on_grid(*mark))) for mark in marks]


def check_sheet(picture, paper, folds):
    for column, row in paper.piles(()):
        scrap = paper.showing(folds, (column, row))
        color = TABLE if not scrap else WHITE if scrap[1] == (1, 1) else FLAP
        assert picture.color_at(column + 0.5, row + 0.5) == color, "the wrong side is shown"

        for x, y in STEPS.values():
            beyond = paper.showing(folds, (column + x, row + y))
            sides = (scrap, (x, y)), (beyond, (-x, -y))
            is_wall = any(each and paper.has_wall(each, step) for each, step in sides)
            is_inked = picture.color_at(column + 0.5 + 0.46 * x, row + 0.5 + 0.46 * y) == WALL
            assert is_inked == is_wall, "a picture's wall isn't the paper's"

    for letter, square in ("S", paper.start), ("G", paper.goal):
        is_showing = paper.showing(folds, square) == (square, (1, 1))
        assert picture.squares_with(letter) == [square] * is_showing, f"{letter} is misplaced"


def check_creases(picture, paper, folds):
    """A crease is drawn right across the paper, unless a wider flap has lifted it."""
    squares = paper.piles(folds)
    low = [min(square[axis] for square in squares) for axis in (0, 1)]
    high = [max(square[axis] for square in squares) + 1 for axis in (0, 1)]
    expected = []
    for letter, (axis, line) in paper.creases.items():
        marks = origins_of(letter, picture.commands)
        is_shown = low[axis] <= line <= high[axis]
        lines = [round(picture.on_grid(*mark)[axis]) for mark in marks]
        assert lines == [line] * is_shown, "a letter is astray"
        if is_shown:
            expected.append([(line, y) if axis == 0 else (x, line) for x, y in (low, high)])

    dashed = dashed_lines_of(picture.commands)
    assert [picture.all_on_grid(line) for line in dashed] == expected, "a crease is misplaced"


def check_trail(picture, path):
    centers = [(column + 0.5, row + 0.5) for column, row in path]
    strokes = strokes_of(picture.commands)
    line, arrow = (picture.all_on_grid(each.points) for each in strokes if each.color == TRAIL)
    assert line == centers, "the trail isn't the route"

    [dot] = (disc for disc in discs_of(picture.commands) if disc.color == TRAIL)
    assert picture.on_grid(*dot.center) == centers[0], "the dot is astray"

    behind = [(one + other) / 2 for one, other in zip(arrow[0], arrow[2])]
    assert arrow[1] == centers[-1], "the arrow is astray"
    assert math.dist(behind, centers[-2]) < 0.9, "the arrow points the wrong way"


def steps_of(name, paper):
    """Yields each step's picture, with the words beside it."""
    for page in read_pdf(name)[1]:
        floor = math.inf
        for commands in pictures_of(page):
            picture = Picture(commands, paper)
            assert 0 < picture.bottom and picture.top < floor, "a picture is cut off or covered"
            floor = picture.bottom
            yield picture, words_of(commands)


def follow_solution(paper, name):
    """Returns how many moves it took, and how many of those were folds."""
    folds, at, moves, fold_count = (), paper.start, 0, 0
    pattern = r"(Fold|Open) the (\w+) flap(?: over)?, along (\w)|(up|right|down|left) (\d+)"
    for picture, words in steps_of(name, paper):
        path = [at]
        for verb, flap, letter, direction, count in re.findall(pattern, words):
            moves += 1 if verb else int(count)
            fold_count += verb == "Fold"
            if verb:
                assert path == [at], "a step folds the paper after it has begun to trace"
                assert flap == paper.flap_name(letter), "the wrong flap is named"
                assert verb == "Fold" or folds[-1] == letter, "a flap is opened out of turn"
                place = paper.refold(folds, at, folds + (letter,) if verb == "Fold" else folds[:-1])
                assert place, "a fold hides the player's square"
                folds, at = place
            for _ in range(int(count or 0)):
                place = paper.walk(folds, at, STEPS[direction])
                assert place, "the solution goes through a wall"
                folds, at = place
                path.append(at)

        check_sheet(picture, paper, folds)
        check_creases(picture, paper, folds)
        check_trail(picture, path)
    assert paper.is_won(folds, at), "the solution doesn't end at the goal"
    return moves, fold_count


def fewest_moves(paper, letters):
    """Returns None if there's no way to win with just these creases."""
    pending = collections.deque([((), paper.start)])
    distances = {pending[0]: 0}
    while pending:
        folds, at = pending.popleft()
        if paper.is_won(folds, at):
            return distances[folds, at]
        places = [paper.walk(folds, at, step) for step in STEPS.values()]
        places += [paper.refold(folds, at, folds + (each,)) for each in letters - set(folds)]
        places += [paper.refold(folds, at, rest) for rest in paper.openings(folds)]
        for place in places:
            if place and place not in distances:
                distances[place] = distances[folds, at] + 1
                pending.append(place)
    return None


def fewest_folds(paper):
    """Goes everywhere that it can before it makes another fold."""
    seen, pending = set(), [((), paper.start)]
    for count in itertools.count():
        assert pending, "there's no way to win"
        folded = []
        while pending:
            place = pending.pop()
            if not place or place in seen:
                continue
            seen.add(place)
            folds, at = place
            if paper.is_won(folds, at):
                return count
            pending += [paper.walk(folds, at, step) for step in STEPS.values()]
            pending += [paper.refold(folds, at, rest) for rest in paper.openings(folds)]
            folded += [paper.refold(folds, at, folds + (each,)) for each in paper.creases if each not in folds]
        pending = folded


def check_printed_creases(paper, options):
    """They're where the options say, lettered in order, with the flaps' backs tinted."""
    edges = ["left", "right", "top", "bottom"]
    asked = re.findall(rf"--({'|'.join(edges)}) (\d+)", options)
    expected = []
    for edge, depth in sorted((edges.index(name), int(depth)) for name, depth in asked):
        span = (paper.columns, paper.rows)[edge // 2]
        expected.append((edge // 2, span - depth if edge % 2 else depth))
    assert list(paper.creases.values()) == expected, "the creases aren't those that were asked for"

    for column, row in paper.piles(()):
        is_lifted = any((column, row) not in paper.piles((letter,)) for letter in paper.creases)
        center = paper.left + paper.pitch * (column + 0.5), paper.top - paper.pitch * (row + 0.5)
        color = color_at(paper.back_boxes, *paper.behind(*center))
        assert color == (FLAP if is_lifted else WHITE), "the wrong part of the back is tinted"


def check_challenge(name, text):
    """The front has this line just once, below all of the grid's ink and above the rules."""
    front = read_pdf(name)[1][0]
    texts = texts_of(front)
    [(_, (_, y), size)] = (each for each in texts if each.words == text)
    [rules] = (each for each in texts if each.words.startswith(("Print on both", "Cut out both")))
    assert y + size < min(box.bottom for box in walls_of(front)), "it's on the grid"
    assert y - size / 4 > rules.origin[1] + rules.size, "it's on the rules"


def check_drawing(paper, drawing):
    """Each side of the printout, seen from that side, has all that was drawn on it."""
    for heading, *lines in map(str.splitlines, drawing.split("\n\n")):
        for y, line in enumerate(lines):
            for x, symbol in enumerate(line):
                column, row = min(x // 4, paper.columns - 1), min(y // 2, paper.rows - 1)
                scrap = (column, row), (1, 1)
                if heading == "BACK":
                    scrap = (paper.columns - 1 - column, row), (-1, 1)

                if symbol in "SG":
                    assert (column, row) == (paper.start if symbol == "S" else paper.goal)
                elif symbol == "-":
                    assert paper.has_wall(scrap, STEPS["down" if y > 2 * row else "up"])
                elif symbol == "|":
                    assert paper.has_wall(scrap, STEPS["right" if x > 4 * column else "left"])


def print_maze(options, seed, drawing):
    run = program.make_maze(options, seed, drawing)
    paper = Paper(f"maze-{seed}.pdf", *map(int, options.split()[0].split("x")))
    check_printed_creases(paper, options)
    if drawing:
        check_drawing(paper, drawing)
    return run, paper


def play(options, seed, drawing=None):
    run, paper = print_maze(options, seed, drawing)
    letters = set(paper.creases)
    moves, fold_count = follow_solution(paper, f"solution-{seed}.pdf")
    folds = "1 fold" if fold_count == 1 else f"{fold_count} folds"
    assert run.stderr.splitlines()[1:] == [f"The solution has {moves} moves, with {folds}."]
    assert fewest_moves(paper, letters) == moves, "there's a shorter solution"
    assert fewest_moves(paper, set()) is None, "it can be solved flat"
    for letter in letters:
        assert fewest_moves(paper, letters - {letter}) is None, f"it can be solved without {letter}"

    if asked := re.search(r"--folds (\d+)", options):
        assert fold_count == int(asked[1]) == fewest_folds(paper), "it takes another number of folds"
        check_challenge(f"maze-{seed}.pdf", f"This maze takes {folds}. It can't be done in fewer.")
    else:
        assert "This maze takes" not in paper.rules
    if asked := re.search(r"--moves (\d+)-(\d+)", options):
        assert int(asked[1]) <= moves <= int(asked[2]), "it's too short or too long"


def fold_and_glue(options, seed, drawing=None):
    _, usual = print_maze(options, seed, drawing)
    _, glued = print_maze(f"{options} --one-sided", seed, drawing)
    assert (glued.start, glued.goal, glued.creases) == (usual.start, usual.goal, usual.creases)
    for square, signs, step in itertools.product(usual.piles(()), [(1, 1), (-1, 1)], STEPS.values()):
        scrap = square, signs
        assert glued.has_wall(scrap, step) == usual.has_wall(scrap, step), "it's another maze"

    follow_solution(glued, f"solution-{seed}.pdf")
    if challenge := re.search("This maze takes .* fewer.", usual.rules):
        check_challenge(f"maze-{seed}.pdf", challenge[0])


DRAWING = """\
FRONT
+   +   +   +   +   +   +   +
  S |
+   +   +---+   +   +   +   +
                |       |
+---+   +   +   +   +---+   +
            |
+   +   +   +---+   +   +   +
        |             G
+   +   +   +   +   +   +---+
                    |
+   +   +   +   +   +   +   +

BACK
+---+   +   +   +   +   +---+
|                       |
+   +---+   +   +   +   +   +
            |               |
+   +   +   +   +   +---+   +
    |
+   +   +   +   +---+   +   +
                            |
+   +   +   +   +   +   +---+
                    |
+   +   +---+   +   +   +   +
"""

# This is offered as it's drawn, with hardly any border on the back.
OPEN_BACK = """\
FRONT
+---+---+---+---+---+
|   |         G |   |
+---+---+---+---+---+
|   | S             |
+---+---+---+---+---+

BACK
+---+   +   +   +   +
    |               |
+   +   +   +   +   +
                    |
+---+   +   +   +   +
"""

for seed in range(5):
    play("7x5 --bottom 1 --left 2", seed, DRAWING)
    play("3x2 --left 1", seed)
    play("7x9 --bottom 4 --paper letter", seed)
    play("10x12 --left 3 --top 3", seed)
    play("11x6 --left 4 --right 3", seed)
    play("12x9 --right 3 --right 5 --right 2", seed)
    play("8x8 --left 2 --right 2 --top 2 --bottom 2", seed)
    play("4x4 --left 1 --right 1 --top 1", seed)
    play("15x8 --right 1 --top 1 --bottom 2 --bottom 3", seed)
    play("7x5 --bottom 1 --left 2 --folds 3", seed, DRAWING)
    play("7x5 --bottom 1 --left 2 --moves 36-36", seed, DRAWING)
    play("8x8 --left 3 --folds 3", seed)
    play("8x8 --left 3 --folds 2 --moves 30-45", seed)
    play("10x12 --left 3 --top 3 --folds 5", seed)
    play("10x12 --left 3 --top 3 --moves 20-30", seed)
    play("12x9 --right 3 --right 5 --right 2 --folds 4 --moves 100-110", seed)

play("2x32 --top 5 --bottom 6", 1)
play("32x32 --left 8 --right 5 --top 9 --bottom 7 --paper letter", 1)
play("32x32 --left 15 --right 15 --top 15 --bottom 15", 1)

# The grid comes nearest to the line about folds when it's tall and its squares are large.
play("5x9 --left 2 --folds 1", 0)
play("5x9 --left 2 --folds 1 --paper letter", 0)
play("10x12 --left 3 --top 3 --folds 2 --moves 55-127", 0)
play("16x20 --left 4 --right 3 --top 5 --folds 8", 0)
play("32x32 --left 8 --right 5 --top 9 --bottom 7 --folds 12 --moves 1000-1000", 0)

# A tall grid's back is on the right, and a wide one's is below. A flap on that edge has its doors on
# the fold, and with three squares across, a crease's letter is there too.
for seed in range(3):
    fold_and_glue("3x2 --left 1", seed)
    fold_and_glue("5x7 --right 2", seed)
    fold_and_glue("7x5 --bottom 1 --left 2", seed, DRAWING)
    fold_and_glue("10x12 --left 3 --top 3", seed)
    fold_and_glue("12x9 --top 2 --top 4 --right 3", seed)
    fold_and_glue("8x8 --left 2 --right 2 --top 2 --bottom 3 --folds 5", seed)
    fold_and_glue("6x9 --right 2 --bottom 2 --folds 3 --paper letter", seed)
    fold_and_glue("3x9 --left 1 --right 1 --top 3", seed)
    fold_and_glue("9x3 --top 1 --bottom 1 --left 3", seed)

fold_and_glue("5x2 --left 1 --left 2", 1, OPEN_BACK)
fold_and_glue("2x32 --top 5 --bottom 6", 1)
fold_and_glue("32x2 --left 5 --right 6", 1)
fold_and_glue("32x32 --left 8 --right 5 --top 9 --bottom 7 --paper letter", 1)
