#!/usr/bin/env python3
# Compares the built tool's `quantify`, $PROGRAM, with a plain model of README.md's rules. The model
# works in fractions, from each point's distance to the mean, and shares no formula with the tool.
import collections
import math
import os
import random
import statistics
import subprocess
from fractions import Fraction

REPORT_HEADER = "sample,scan,metal,finding,potential_mv,height_na,area_na_mv,from_mv,to_mv,reason"
RESULTS_HEADER = "site,metal,finding,ug_l,limit_ug_l,blank_ug_l,r2,scans,left_out,reason"
HALF = Fraction(1, 2)

# `added` is None for a blank.
Entry = collections.namedtuple("Entry", "site metal sample added dilution")
Row = collections.namedtuple("Row", "sample scan metal finding height")


def rounded(value, places=3):
    return Fraction(math.floor(value * 10**places + HALF), 10**places)


def rounded_root(square):
    low, high = 0, math.ceil(square + 1) * 1000
    while low < high:
        middle = (low + high) // 2
        if ((middle + HALF) / 1000) ** 2 > square:
            high = middle
        else:
            low = middle + 1
    return Fraction(low, 1000)


def written(value, places=3):
    whole, part = divmod(int(rounded(value, places) * 10**places), 10**places)
    return f"{whole}.{part:0{places}}"


# Returns the finding and the four measurements, or else the reason that there are none.
def model_outcome(blanks, points):
    if len(blanks) < 3:
        return "too few blank scans"
    amounts = {x for x, _ in points}
    if 0 not in amounts or len(amounts) < 3:
        return "too few additions"

    mean_x, mean_y = (statistics.mean(values) for values in zip(*points))
    slope = sum((x - mean_x) * (y - mean_y) for x, y in points) / sum((x - mean_x) ** 2 for x, _ in points)
    if slope <= 0:
        return "the heights don't rise"
    at_zero = mean_y - slope * mean_x
    r2 = 1 - sum((y - at_zero - slope * x) ** 2 for x, y in points) / sum((y - mean_y) ** 2 for _, y in points)
    if r2 < Fraction("0.98"):
        return "the heights don't fit a line"

    blank = statistics.mean(blanks)
    concentration = rounded((at_zero - blank) / slope)
    limit = max(rounded_root(9 * statistics.variance(blanks) / slope**2), Fraction("0.001"))
    water = statistics.mean(y for x, y in points if x == 0)
    own_level = rounded((water - blank) / slope)
    if water > blank and abs(concentration - own_level) > max(limit, own_level / 5):
        return "the line misses the water"
    if own_level < -2 * limit:
        return "the blanks read above the water"

    quality = [written(limit), written(blank / slope), written(r2, 4)]
    if concentration > limit and water > blank:
        return ["found", written(concentration), *quality]
    return ["below_limit", "", *quality]


def model(plan, rows):
    seen, measured = collections.defaultdict(set), collections.defaultdict(dict)
    for row in rows:
        if row.scan and row.finding != "gap":
            seen[row.sample, row.metal].add(row.scan)
            if row.finding != "not_measured":
                measured[row.sample, row.metal][row.scan] = row.height or Fraction(0)

    groups = collections.defaultdict(list)
    for entry in plan:
        groups[entry.site, entry.metal].append(entry)

    code, lines = 0, [RESULTS_HEADER]
    for (site, metal), entries in groups.items():
        scans = [(e.added, height * e.dilution) for e in entries for height in measured[e.sample, metal].values()]
        left_out = sum(len(seen[e.sample, metal]) for e in entries) - len(scans)
        lost = [e.sample for e in entries if not measured[e.sample, metal]]
        if lost:
            outcome = f"no height for {lost[0]}"
        else:
            outcome = model_outcome([y for x, y in scans if x is None], [(x, y) for x, y in scans if x is not None])

        cells, reason = (["not_quantified", "", "", "", ""], outcome) if isinstance(outcome, str) else (outcome, "")
        lines.append(",".join([site, metal, *cells, str(len(scans)), str(left_out), reason]))
        if reason or left_out:
            code = 1
    return code, lines


def save(name, lines):
    with open(name, "w") as file:
        file.writelines(line + "\n" for line in lines)


# Splits the rows between two reports, and returns the results.
def compare(plan, rows):
    save(
        "plan.csv",
        ["site,metal,sample,added_ug_l,dilution"]
        + [f"{e.site},{e.metal},{e.sample},{'blank' if e.added is None else written(e.added)},{written(e.dilution)}" for e in plan],
    )
    lines = [f"{r.sample},{r.scan},{r.metal},{r.finding},,{written(r.height) if r.height else ''},,-555.000,-320.000," for r in rows]
    save("first.csv", [REPORT_HEADER] + lines[: len(lines) // 2])
    save("rerun.csv", [REPORT_HEADER] + lines[len(lines) // 2 :])

    command = [os.environ["PROGRAM"], "quantify", "plan.csv", "first.csv", "rerun.csv"]
    run = subprocess.run(command, capture_output=True, text=True)
    code, expected = model(plan, rows)
    for line, expected_line in zip(run.stdout.splitlines(), expected):
        assert line == expected_line, (line, expected_line)
    assert (run.returncode, len(run.stdout.splitlines())) == (code, len(expected)), run.stderr
    return [line.split(",") for line in expected[1:]]


# Rows for a few scans that read about `level`, of which some are repeated or weren't measured.
def generated_scans(rng, sample, metal, level, noise):
    for _ in range(rng.choice([1, 3, 5, 8])):
        scan = rng.choice(["", *"123456789"])
        height = min(rounded(level + noise * Fraction(rng.randint(-100, 100), 100)), 200_000_000)
        if rng.random() < 0.1:
            yield Row(sample, scan, metal, rng.choice(["not_measured", "gap"]), None)
        else:
            yield Row(sample, scan, metal, "peak", height) if height > 0 else Row(sample, scan, metal, "no_peak", None)


def test_generated_plans():
    rng = random.Random(1)
    plan, rows = [], []
    for site in range(1000):
        for metal in ["lead", "zinc"]:
            step = Fraction(rng.choice(["0.001", "1", "2.5", "250000"]))
            rise = Fraction(rng.choice(["-1", "0.002", "10", "10", "20000000"]))
            noise = abs(rise) * Fraction(rng.choice(["0", "0.02", "0.2", "0.5"]))
            water = abs(rise) * Fraction(rng.choice(["0", "0.1", "3"]))
            bend = rise * Fraction(rng.choice(["0", "0", "0.1", "-0.1"]))
            contamination = abs(rise) * Fraction(rng.choice(["0", "0", "0", "1"]))
            for index in [None] + rng.sample(range(4), rng.choice([3, 4, 4])):
                sample, dilution = f"s{site}-{index}", Fraction(rng.choice(["1", "1", "1.125", "1000"] if rise > 10 else ["1"]))
                level = contamination if index is None else water + rise * index + (bend if index == 1 else 0)
                plan.append(Entry(f"s{site}", metal, sample, None if index is None else step * index, dilution))
                rows += generated_scans(rng, sample, metal, level / dilution, noise / dilution)
            if site > 0 and rng.random() < 0.3:
                plan.append(Entry(f"s{site}", metal, f"s{site - 1}-None", None, Fraction(2)))

    rng.shuffle(plan)
    rng.shuffle(rows)
    outcomes = collections.Counter(cells[9].split(" for ")[0] or cells[2] for cells in compare(plan, rows))
    print(outcomes)
    assert len(outcomes) == 9 and min(outcomes.values()) >= 20


# Their sums of squares are beyond 128 bits.
def test_many_scans_of_the_largest_values():
    plan, rows = [], []
    for added, top in [(None, 1), (0, 199_999_800), (500_000, 199_999_900), (1_000_000, 200_000_000)]:
        plan.append(Entry("weir", "lead", f"w{added}", None if added is None else Fraction(added), Fraction(1000)))
        rows += [Row(f"w{added}", f"{scan}", "lead", "peak", top - Fraction(scan % 7, 1000)) for scan in range(25_000)]

    [cells] = compare(plan, rows)
    assert cells[2] == "found" and cells[7] == "100000", cells


test_generated_plans()
test_many_scans_of_the_largest_values()
