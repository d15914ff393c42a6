#!/usr/bin/env python3
"""Compares the built program with a separate calculation, on made-up trials of three batches.

The program searches confidence bands. This makes the shelf life itself a parameter of the model,
shortens it until the fit is significantly worse, and takes Student's t from a table.
"""
import math
import os
import random
import subprocess

STUDENT_95 = {10: 1.812461, 36: 1.688298}
CONDITIONS = [(25, 0)] + [(celsius, day) for celsius in (35, 40, 45) for day in (21, 42, 63, 84)]


def age(energy, celsius, day, room):
    return day * math.exp(energy / 8.314462618e-3 * (1 / (room + 273.15) - 1 / (celsius + 273.15)))


def minimize(cost, low, high):
    for _ in range(40):
        third = (high - low) / 3
        if cost(low + third) < cost(high - third):
            high -= third
        else:
            low += third
    return cost(low), low


def squares(rows, limit, life, room):
    """The least sum of squares of any model that reaches the limit after exactly `life` days."""

    def with_energy(energy):
        # limit - value = (limit - start) * the share of life that's left
        pairs = [(1 - age(energy, t, day, room) / life, limit - value) for t, day, value in rows]
        margin = sum(x * y for x, y in pairs) / sum(x * x for x, _ in pairs)
        return sum((y - margin * x) ** 2 for x, y in pairs)

    # Two passes, since a life that's far off has more than one valley.
    rough = min(range(10, 200, 10), key=with_energy)
    return minimize(with_energy, rough - 10, rough + 10)[0]


def fit(rows, limit, room):
    """Returns the least sum of squares, and the cautious life."""
    least, likeliest = minimize(lambda life: squares(rows, limit, life, room), 50, 1500)
    freedom = len(rows) - 3
    tolerated = least * (1 + STUDENT_95[freedom] ** 2 / freedom)
    _, cautious = minimize(
        lambda life: abs(squares(rows, limit, life, room) - tolerated), 50, likeliest
    )
    return least, cautious


def p_value(apart, together):
    """The F distribution's tail, in its closed form for 6 and 30 degrees of freedom."""
    ratio = apart / together
    return ratio**15 * (1 + 15 * (1 - ratio) + 120 * (1 - ratio) ** 2)


def cautious_life(batches, limit, room):
    separate = [fit(rows, limit, room) for rows in batches]
    together, pooled_life = fit(sum(batches, []), limit, room)
    p = p_value(sum(least for least, _ in separate), together)
    if p >= 0.25:
        return pooled_life, "pooled"
    return min(life for _, life in separate), "differ"


def check(seed):
    rng = random.Random(seed)
    room = rng.choice([20, 25, 30])
    lines = ["batch,temperature,day,attribute,value"]
    expected = {}
    for attribute, shape, start, limit, noise in [
        ("crunch", "straight", 9, 6, 0.02),
        ("rancidity", "exponential", 0, math.log(4), 0.03),
        ("vitamin", "exponential", math.log(100), math.log(50), 0.01),
    ]:
        life, energy, spread = rng.uniform(250, 400), rng.uniform(60, 75), rng.choice([0, 0.05])
        batches = []
        for batch in "ABC":
            rate = (limit - start) / life * rng.gauss(1, spread)
            rows = [
                (celsius, day, start + rate * age(energy, celsius, day, 25) + rng.gauss(0, noise))
                for celsius, day in CONDITIONS
            ]
            batches.append(rows)
            for celsius, day, y in rows:
                value = math.exp(y) if shape == "exponential" else y
                lines.append(f"{batch},{celsius},{day},{attribute},{value}")
        expected[attribute] = (*cautious_life(batches, limit, room), shape)

    options = f"--min-crunch 6 --max-rancidity 4 --min-vitamin 50 --room {room}".split()
    report = subprocess.check_output(
        [os.environ["PROGRAM"], *options], input="\n".join(lines), encoding="utf-8"
    )
    context = f"seed {seed}: expected {expected}, but got\n{report}"
    limiting = min(expected, key=expected.get)
    assert report.startswith(
        f"Shelf life at {room} °C: {int(expected[limiting][0])} days\nLimited by: {limiting}"
    ), context
    for attribute, (life, finding, shape) in expected.items():
        words = next(line for line in report.splitlines() if line.startswith(attribute)).split()
        assert words[4:7] == [str(int(life)), shape, finding], context


for seed in range(12):
    check(seed)
