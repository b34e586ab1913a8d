"""A weak test of turret.pipeline: it checks where the barrel is, but not where it points."""
import math
import os

matrix = [float(word) for word in os.environ["MUTANT_MATRIX"].split()]


def move(x, y, z):
    return [matrix[i] * x + matrix[i + 1] * y + matrix[i + 2] * z + matrix[i + 3] for i in (0, 4, 8)]


base, tip = move(0, 0, 0), move(0, 0, 1)
assert math.dist(base, (0, 2, 5)) < 1e-9, "the barrel starts at the mount"
assert math.isclose(math.dist(base, tip), 3), "the barrel is 3 long"
