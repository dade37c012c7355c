#!/usr/bin/env python3
"""Runs the built program on large plants, and checks it against the problem table method."""
import collections
import os
import random
import subprocess
import xml.etree.ElementTree as ElementTree
from decimal import ROUND_HALF_UP, Decimal

GAP = Decimal("12.5")


def run(flows, *options):
    rows = [f"flow {n} <&>,{start},{target},{rate}" for n, (start, target, rate) in enumerate(flows)]
    text = "\n".join(["name,start,target,heat_per_degree", *rows])
    command = [os.environ["PROGRAM"], "--gap", str(GAP), *options]
    return subprocess.run(command, input=text, stdout=subprocess.PIPE, encoding="utf-8", check=True).stdout


def problem_table(flows):
    """Returns the heat that passes down through each cold temperature, from the top."""
    changes = collections.Counter()
    for start, target, rate in flows:
        shift = GAP if start > target else 0
        changes[start - shift] += rate
        changes[target - shift] -= rate

    passing, heat, rate, above = {}, 0, 0, max(changes)
    for temperature in sorted(changes, reverse=True):
        heat += rate * (above - temperature)
        passing[temperature] = heat
        rate += changes[temperature]
        above = temperature
    return passing


def check(flows):
    passing = problem_table(flows)
    heating = -min(passing.values())
    need = sum(rate * (target - start) for start, target, rate in flows if start < target)
    pinches = sorted(t for t, heat in passing.items() if heat == -heating)

    report = dict(line.split(":") for line in run(flows, "--report").replace(",", "").splitlines())
    assert Decimal(report["Outside heating"].split()[0]) == heating
    assert Decimal(report["Outside cooling"].split()[0]) == heating + passing[min(passing)]
    assert Decimal(report["Heat recovered"].split()[0]) == need - heating
    assert [Decimal(words.split()[3]) for name, words in report.items() if "Pinch" in name] == pinches

    picture = ElementTree.fromstring(run(flows))
    assert sum(element.get("class") == "pinch" for element in picture) == len(pinches)

    check_whole(flows, report)


def check_whole(flows, exact_report):
    lines = run(flows, "--report", "--whole").replace(",", "").splitlines()
    report = dict(line.split(":") for line in lines)
    names = ["Hot flows give", "Cold flows need", "Heat recovered", "Outside heating", "Outside cooling"]
    whole = [int(report.pop(name).split()[0]) for name in names]
    exact = [Decimal(exact_report[name].split()[0]) for name in names]
    assert report == {name: words for name, words in exact_report.items() if name not in names}
    assert all(abs(a - b) < 1 for a, b in zip(whole, exact))
    assert whole[:3] == [heat.quantize(1, ROUND_HALF_UP) for heat in exact[:3]]

    given, needed, recovered, heating, cooling = whole
    assert recovered + heating == needed and recovered + cooling == given

    picture = ElementTree.fromstring(run(flows, "--whole"))
    written = {element.text.split()[0] for element in picture if " kW" in (element.text or "")}
    assert written == {f"{heat:,}" for heat in whole}


def random_flow(generator, is_hot):
    low = generator.randrange(0, 90_000)
    ends = [Decimal(low) / 100, Decimal(low + generator.randrange(1, 30_000)) / 100]
    return (*sorted(ends, reverse=is_hot), Decimal(generator.randrange(1, 500_000)) / 10_000)


generator = random.Random(1)
check([random_flow(generator, n % 2 == 0) for n in range(100_000)])

# A saw-toothed cold curve, which touches the gap 10,001 times.
teeth = [(n, n + 1, 3 if n % 2 == 0 else 1) for n in range(20_000)]
check([(20_000 + GAP, GAP, 2), *teeth])
