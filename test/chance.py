"""Random numbers that are the same each time a script runs."""
import random

# Only `random` itself is sure to give the same numbers in every version of Python.
fraction = random.Random(1).random


def between(low, high):
    return low + int(fraction() * (high - low + 1))
