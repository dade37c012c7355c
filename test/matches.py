#!/usr/bin/env python3
"""Runs --matches on plants of 200 flows, and checks what must hold from the printed lines alone."""
import collections
import os
import random
import re
import subprocess
import xml.etree.ElementTree as ElementTree
from decimal import Decimal

GAP = Decimal("12.5")


def run(flows, *options):
    rows = [f"{name},{start},{target},{rate}" for name, (start, target, rate) in flows.items()]
    text = "\n".join(["name,start,target,heat_per_degree", *rows])
    command = [os.environ["PROGRAM"], "--gap", str(GAP), "--matches", *options]
    return subprocess.run(command, input=text, stdout=subprocess.PIPE, encoding="utf-8", check=True).stdout


def heat_between(flow, low, high):
    """The temperatures are hot ones, so a cold flow is raised by the gap."""
    start, target, rate = flow
    bottom, top = (target, start) if start > target else (start + GAP, target + GAP)
    return rate * max(min(top, high) - max(bottom, low), 0)


def check_part(flows, heading, lines):
    """Returns the heat that passes between flows."""
    ends = [Decimal(word) for word in re.findall(r"[-\d.]+", heading)]
    low = ends[0] if "above" in heading or "between" in heading else Decimal("-Infinity")
    high = ends[-1] if "below" in heading or "between" in heading else Decimal("Infinity")
    partners = collections.defaultdict(dict)
    for heat, giver, taker in lines:
        assert Decimal(heat) > 0 and taker not in partners[giver]
        partners[giver][taker] = partners[taker][giver] = Decimal(heat)

    for name, flow in flows.items():
        assert sum(partners[name].values()) == heat_between(flow, low, high)

        # What a cold flow can't take below a temperature has to be given above it, and likewise the
        # other way round. No set of matches is workable without that.
        shares = [(flows[other], heat) for other, heat in partners[name].items() if other in flows]
        for start, target, _ in [flow] + [other for other, _ in shares]:
            for t in (start, target) if start > target else (start + GAP, target + GAP):
                above, below = (max(t, low), high), (low, min(t, high))
                own, theirs = (above, below) if flow[0] > flow[1] else (below, above)
                needed = sum(max(heat - heat_between(other, *theirs), 0) for other, heat in shares)
                assert needed <= heat_between(flow, *own)

    return sum(Decimal(heat) for heat, giver, taker in lines if giver in flows and taker in flows)


def check(listed):
    flows = {f"flow {n} <&>": flow for n, flow in enumerate(listed)}
    assert len(flows) == 200
    figures, matches = run(flows, "--report").split("\n\n")
    totals, recovered = collections.Counter(), 0
    for heading, body in re.findall(r"(Matches.*)\n((?:  .*\n)+)", matches.replace(",", "")):
        lines = re.findall(r"  (\S+) kW from (.*) to (.*)", body)
        recovered += check_part(flows, heading, lines)
        for heat, giver, taker in lines:
            totals.update({giver: Decimal(heat), taker: Decimal(heat)})

    assert all(totals[name] == rate * abs(start - target) for name, (start, target, rate) in flows.items())
    assert recovered == Decimal(re.search(r"recovered: +(\S+)", figures.replace(",", ""))[1])

    picture = ElementTree.fromstring(run(flows))
    drawn = [element for element in picture if element.get("class") in ("heading part", "match")]
    assert [element.text for element in drawn] == [line.strip() for line in matches.splitlines()]
    assert float(drawn[-1].get("y")) < float(picture.get("height")) - 20


def random_flow(generator, is_hot, most_rate):
    low = generator.randrange(0, 90_000)
    ends = [Decimal(low) / 100, Decimal(low + generator.randrange(1, 60_000)) / 100]
    return (*sorted(ends, reverse=is_hot), Decimal(generator.randrange(1, most_rate * 10_000)) / 10_000)


# The larger rates bring the plant near the limit on heat.
generator = random.Random(1)
for most_rate in 50, 25_000_000:
    check([random_flow(generator, n % 2 == 0, most_rate) for n in range(200)])

# A saw-toothed cold curve, which touches the gap 100 times.
teeth = [(n, n + 1, 3 if n % 2 == 0 else 1) for n in range(199)]
check([(199 + GAP, GAP, 2), *teeth])

# Each cold flow in turn takes heat from every hot one, which makes 10,000 pairs.
check([(100 + GAP, GAP, 1)] * 100 + [(n, n + 1, 100) for n in range(100)])
