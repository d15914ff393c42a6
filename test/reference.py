#!/usr/bin/env python3
"""Compares the built program with a separate calculation, on made-up trials of three batches.

The program searches confidence bands. This makes the shelf life itself a parameter of the model,
shortens it until the fit is significantly worse, and takes Student's t from a table.
"""
import math
import os
import random
import subprocess

STUDENT_95 = {10: 1.812461, 36: 1.688298}
JOURNEYS = [[(14, 5), (30, 38), (7, 30)], [(30, 45)], [(10, 32.5), (150, 45)]]
CONDITIONS = [(25, 0)] + [(celsius, day) for celsius in (35, 40, 45) for day in (21, 42, 63, 84)]
TEMPERATURES = {celsius for celsius, _ in CONDITIONS}


def age(energy, celsius, day, room):
    return day * math.exp(energy / 8.314462618e-3 * (1 / (room + 273.15) - 1 / (celsius + 273.15)))


def age_on(day, energy, legs, room):
    """The days in the room that age a box as much as its first `day` days on the journey."""
    total = 0
    for days, celsius in legs:
        spent = min(day, days)
        total += age(energy, max(celsius, room), spent, room)
        day -= spent
    return total + day


def minimize(cost, low, high, steps=40):
    for _ in range(steps):
        third = (high - low) / 3
        if cost(low + third) < cost(high - third):
            high -= third
        else:
            low += third
    return cost(low), low


def squares(rows, limit, life, room, legs):
    """The least sum of squares of any model that reaches the limit after exactly `life` days."""

    def with_energy(energy):
        end = age_on(life, energy, legs, room)
        used = {t: age(energy, t, 1, room) / end for t in TEMPERATURES}

        # limit - value = (limit - start) * the share of life that's left
        pairs = [(1 - day * used[t], limit - value) for t, day, value in rows]
        margin = sum(x * y for x, y in pairs) / sum(x * x for x, _ in pairs)
        return sum((y - margin * x) ** 2 for x, y in pairs)

    # Two passes, since a life that's far off has more than one valley.
    rough = min(range(10, 200, 10), key=with_energy)
    return minimize(with_energy, rough - 10, rough + 10)[0]


def fit(rows, limit, room):
    """Returns the least sum of squares, and a function that gives the cautious life for any legs."""
    least, likeliest = minimize(lambda life: squares(rows, limit, life, room, []), 50, 1500)
    freedom = len(rows) - 3
    tolerated = least * (1 + STUDENT_95[freedom] ** 2 / freedom)

    def cautious(legs):
        low, high = 1, likeliest
        # The likeliest life on the journey is within the bound, and the cautious one is below it.
        if legs:
            _, high = minimize(lambda life: squares(rows, limit, life, room, legs), 20, high, 20)
        for _ in range(25):
            middle = (low + high) / 2
            if squares(rows, limit, middle, room, legs) > tolerated:
                low = middle
            else:
                high = middle
        return low

    return least, cautious


def p_value(apart, together):
    """The F distribution's tail, in its closed form for 6 and 30 degrees of freedom."""
    ratio = apart / together
    return ratio**15 * (1 + 15 * (1 - ratio) + 120 * (1 - ratio) ** 2)


def cautious_life(batches, limit, room):
    separate = [fit(rows, limit, room) for rows in batches]
    together, pooled_life = fit(sum(batches, []), limit, room)
    p = p_value(sum(least for least, _ in separate), together)
    if p >= 0.25:
        return pooled_life, "pooled"
    return (lambda legs: min(life(legs) for _, life in separate)), "differ"


def run(options, lines):
    return subprocess.check_output(
        [os.environ["PROGRAM"], *options], input="\n".join(lines), encoding="utf-8"
    )


def check(seed):
    rng = random.Random(seed)
    room = rng.choice([20, 25, 30])
    lines = ["batch,temperature,day,attribute,value"]
    legs = JOURNEYS[seed % len(JOURNEYS)]
    expected, by_leg = {}, {}
    for attribute, shape, start, limit, noise in [
        ("crunch", "straight", 9, 6, 0.02),
        ("rancidity", "exponential", 0, math.log(4), 0.03),
        ("vitamin", "exponential", math.log(100), math.log(50), 0.01),
    ]:
        life, energy, spread = rng.uniform(250, 400), rng.uniform(60, 75), rng.choice([0, 0.05])
        batches = []
        for batch in "ABC":
            rate = (limit - start) / life * rng.gauss(1, spread)
            rows = [
                (celsius, day, start + rate * age(energy, celsius, day, 25) + rng.gauss(0, noise))
                for celsius, day in CONDITIONS
            ]
            batches.append(rows)
            for celsius, day, y in rows:
                value = math.exp(y) if shape == "exponential" else y
                lines.append(f"{batch},{celsius},{day},{attribute},{value}")
        life_on, finding = cautious_life(batches, limit, room)
        expected[attribute] = (life_on([]), finding, shape)
        by_leg[attribute] = [life_on(legs[: at + 1]) for at in range(len(legs))]

    options = f"--min-crunch 6 --max-rancidity 4 --min-vitamin 50 --room {room}".split()
    report = run(options, lines)
    context = f"seed {seed}: expected {expected}, but got\n{report}"
    limiting = min(expected, key=expected.get)
    assert report.startswith(
        f"Shelf life at {room} °C: {int(expected[limiting][0])} days\nLimited by: {limiting}"
    ), context
    for attribute, (life, finding, shape) in expected.items():
        words = next(line for line in report.splitlines() if line.startswith(attribute)).split()
        assert words[4:7] == [str(int(life)), shape, finding], context

    options += ["--journey", ",".join(f"{days}@{celsius}" for days, celsius in legs)]
    report = run(options, lines)
    context = f"seed {seed}: expected {by_leg}, but got\n{report}"
    life, limiting = min((lives[-1], attribute) for attribute, lives in by_leg.items())
    assert report.startswith(
        f"Shelf life with the journey, then at {room} °C: {int(life)} days\nLimited by: {limiting}"
    ), context
    table = [line.split()[-3:] for line in report.split("\n\n")[1].splitlines()[2:]]
    assert table == [[str(int(life)) for life in row] for row in zip(*by_leg.values())], context


for seed in range(12):
    check(seed)
