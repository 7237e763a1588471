#!/usr/bin/env python3
"""Tries the built server on real sockets and files: its answers against a reference that shares
nothing with it, its largest runs, many uploads at once, and a kill."""
import calendar
import collections
import datetime
import math
import random
import time
from concurrent.futures import ThreadPoolExecutor
from fractions import Fraction

from harness import Client, file_of, running_server

STRAIGHT_LINE = [(i, i) for i in range(8)]
lab = Client()
issued_numbers = []


def upload(instrument, name, points, status=201, may_retry=False):
    reply = lab.call("PUT", f"/api/instruments/{instrument}/runs/{name}", file_of(points), status, may_retry)
    if status == 201:
        issued_numbers.append(reply["number"])
    return reply


def chance_of(g, n):
    """The two-sided p-value of Grubbs' G, by Simpson's rule on the density of Student's t."""
    freedom, steps = n - 2, 4000
    t = math.sqrt(n * freedom * g * g / max((n - 1) ** 2 - n * g * g, 1e-300))
    scale = math.exp(math.lgamma((freedom + 1) / 2) - math.lgamma(freedom / 2)) / math.sqrt(math.pi)

    # With t = sqrt(freedom) / tan(a), the tail is an integral of sin(a) ** (freedom - 1).
    width = math.atan2(math.sqrt(freedom), t) / steps
    weights = [1] + [4, 2] * (steps // 2 - 1) + [4, 1]
    area = sum(w * math.sin(i * width) ** (freedom - 1) for i, w in enumerate(weights)) * width / 3
    return 2 * n * scale * area


def reference(points, minimum):
    """Returns the removed lines, then the slope, the offset and their uncertainties."""
    kept = {line: (Fraction(x), Fraction(y)) for line, (x, y) in enumerate(points, 2)}
    removed = []
    while True:
        n = len(kept)
        mean_x, mean_y = (sum(column) / n for column in zip(*kept.values()))
        sxx = sum((x - mean_x) ** 2 for x, _ in kept.values())
        slope = sum((x - mean_x) * (y - mean_y) for x, y in kept.values()) / sxx
        offset = mean_y - slope * mean_x
        squares = {line: (y - offset - slope * x) ** 2 for line, (x, y) in kept.items()}
        total, worst = sum(squares.values()), max(squares, key=squares.get)
        if n == minimum or total == 0 or chance_of(math.sqrt(squares[worst] * (n - 1) / total), n) >= 0.05:
            variance = total / (n - 2)
            offset_variance = variance * (Fraction(1, n) + mean_x**2 / sxx)
            return removed, [slope, offset, math.sqrt(variance / sxx), math.sqrt(offset_variance)]
        removed.append(worst)
        del kept[worst]


def line_to_check(kept):
    """Returns the line that a refusal has to name, or None if the scatter isn't wide."""

    def squares(points):
        mean_x, mean_y = (sum(column) / len(points) for column in zip(*points))
        sxx = sum((x - mean_x) ** 2 for x, _ in points)
        slope = sum((x - mean_x) * (y - mean_y) for x, y in points) / sxx
        return sum((y - mean_y - slope * (x - mean_x)) ** 2 for x, y in points)

    readings = [y for _, y in kept.values()]
    if squares(kept.values()) / (len(kept) - 2) <= ((max(readings) - min(readings)) / 20) ** 2:
        return None
    others = {line: [point for at, point in kept.items() if at != line] for line in kept}
    return min((squares(rest), line) for line, rest in others.items() if len({x for x, _ in rest}) > 1)[1]


def levels_for(points, removed, accuracy):
    """The levels, by the rule in NOTES.md. U is exact if it's a fraction, and else good to 200 places."""
    number = {name: Fraction(text) for name, text in accuracy.items() if name != "standard"}
    rows = [(line, Fraction(x), Fraction(y)) for line, (x, y) in enumerate(points, 2)]
    kept = [(x, y) for line, x, y in rows if line not in removed]
    mean_x, mean_y = (sum(column) / len(kept) for column in zip(*kept))
    slope = sum((x - mean_x) * (y - mean_y) for x, y in kept) / sum((x - mean_x) ** 2 for x, _ in kept)
    variance = sum((y - mean_y - slope * (x - mean_x)) ** 2 for x, y in kept) / (len(kept) - 2)
    readings, levels = {}, []
    for line, x, y in rows:
        readings.setdefault(x, {})[line] = y
    for x, here in sorted(readings.items()):
        used = [y for line, y in here.items() if line not in removed] or list(here.values())
        error = sum(used) / len(used) - x
        square = variance / len(used) + number["resolution"] ** 2 / 12 + number["standard_uncertainty"] ** 2
        u = 2 * Fraction(math.isqrt(square.numerator * square.denominator * 10**400), square.denominator * 10**200)
        t = number["tolerance"] + number["tolerance_percent"] / 100 * abs(x)
        outside = [line for line, y in here.items() if abs(y - x) > t]
        levels.append({
            "reference": points[min(here) - 2][0],
            "count": len(used),
            "from_removed": all(line in removed for line in here),
            "error": float(error),
            "uncertainty": float(u),
            "tolerance": float(t),
            "lines_outside": outside,
            "verdict": "pass" if abs(error) + u <= t and not outside else "fail" if abs(error) - u > t else "inconclusive",
        })
    return levels


def due_date(issued, months):
    year, month = divmod(issued.year * 12 + issued.month - 1 + months, 12)
    date = datetime.date(year, month + 1, min(issued.day, calendar.monthrange(year, month + 1)[1]))
    while date.weekday() > 4:
        date += datetime.timedelta(days=1)
    return date.isoformat()


def compare_with_reference(instrument):
    rng, removals = random.Random(1), 0
    for run in range(100):
        minimum, months = rng.randint(3, 8), rng.randint(1, 60)
        lab.call("PATCH", f"/api/instruments/{instrument}", {"min_points": minimum, "interval_months": months})
        xs = [i % 5 * 25 for i in range(rng.randint(8, 40))]
        points = [(x, f"{0.3 + 1.002 * x + rng.gauss(0, rng.choice([0.02] * 9 + [0.3])):.3f}") for x in xs]
        got = upload(instrument, f"random-{run}", points)
        removed, expected = reference(points, minimum)
        assert [outlier["point"]["line"] for outlier in got["analysis"]["removed"]] == removed, points
        fit = got["analysis"]["fit"]
        found = [fit[name][part] for part in ("value", "uncertainty") for name in ("slope", "offset")]
        assert all(math.isclose(a, b, rel_tol=1e-15) for a, b in zip(found, expected)), points
        assert got["due"] == due_date(datetime.date.fromisoformat(got["issued"]), months)
        removals += len(removed)
    assert removals > 50


def compare_slips_with_reference(instrument):
    """Short runs in which one value has lost or gained a decimal place."""
    lab.call("PATCH", f"/api/instruments/{instrument}", {"min_points": 3})
    rng, refusals = random.Random(3), 0
    for run in range(200):
        references = rng.randint(3, 8)
        points = [[i % references * 5, round(i % references * 5 + rng.gauss(0, 0.4), 1)] for i in range(rng.randint(3, 12))]
        slipped, column = rng.choice(points), rng.randrange(2)
        slipped[column] = f"{slipped[column]}e{rng.choice([1, -1])}"
        points = [(str(x), str(y)) for x, y in points]
        removed, _ = reference(points, 3)
        line = line_to_check({at: (Fraction(x), Fraction(y)) for at, (x, y) in enumerate(points, 2) if at not in removed})
        if line:
            refusal = upload(instrument, f"slip-{run}", points, 422)
            assert refusal["error"] == "wide_scatter" and f"line {line}," in refusal["message"], (points, refusal)
            refusals += 1
        got = upload(instrument, f"slip-{run}" + "?confirm_scatter=true" * bool(line or run % 2), points)
        assert got["scatter_confirmed"] == bool(line), points
    assert 50 < refusals < 150, refusals


def preview_and_upload(instrument, name, points, accuracy):
    """Checks that both give the reference's levels and verdict, and returns the certificate."""
    lab.call("PATCH", f"/api/instruments/{instrument}", {"min_points": 3, "accuracy": accuracy})
    began = time.monotonic()
    preview = lab.call("POST", f"/api/instruments/{instrument}/preview?confirm_scatter=true", file_of(points))
    got = upload(instrument, f"{name}?confirm_scatter=true", points)
    if len(points) == 2000:
        print(f"The run {name} took {time.monotonic() - began:.2f} s to preview and then to certify.")
    assert preview == {name: got[name] for name in ("analysis", "scatter_confirmed", "verdict", "levels")}, points

    expected = levels_for(points, {outlier["point"]["line"] for outlier in got["analysis"]["removed"]}, accuracy)
    assert len(got["levels"]) == len(expected), (points, accuracy)
    for level, wanted in zip(got["levels"], expected):
        found = level | {name: float(level[name]) for name in ("error", "tolerance")}
        assert math.isclose(found.pop("uncertainty"), wanted.pop("uncertainty"), rel_tol=1e-15), (points, accuracy)
        assert found == wanted, (points, accuracy, found, wanted)
    verdicts = {level["verdict"] for level in expected}
    assert got["verdict"] == ("fail" if "fail" in verdicts else "pass" if verdicts == {"pass"} else "inconclusive")
    return got


def compare_levels_with_reference(instrument):
    """Unsorted runs with outliers, whose references are written in several ways. Values are whole
    hundredths, and some runs have no scatter, so that many land exactly on a limit."""
    rng, seen = random.Random(5), collections.Counter()
    for run in range(300):
        bias, noise, points = rng.randint(-8, 8), rng.choice([0, 0, 1, 3]), []
        for x in [0, 1] + [rng.randint(-4, 4) for _ in range(rng.randint(3, 20))]:
            error = bias + rng.randint(-noise, noise) + rng.choice([0] * 25 + [-40, -6, 6, 40])
            points.append((rng.choice([f"{x}", f"{x}.0", f"{x}0e-1"]), f"{100 * x + error}e-2"))
        rng.shuffle(points)
        resolution, standard_uncertainty = rng.choice([("0.06", "0.01"), ("0.01", "0.005"), ("0.001", "0")])
        got = preview_and_upload(instrument, f"levels-{run}", points, {
            "tolerance": f"{rng.randint(1, 14)}e-2",
            "tolerance_percent": rng.choice(["0", "0", "1", "0.25"]),
            "resolution": resolution,
            "standard": "DW-2",
            "standard_uncertainty": standard_uncertainty,
        })
        seen[got["verdict"]] += 1
        seen["from_removed"] += any(level["from_removed"] for level in got["levels"])
    assert len(seen) == 4 and min(seen.values()) > 20, seen


def judge_largest_runs(instrument):
    """The most levels with the most digits, under the largest accuracy and the smallest."""
    most, least = "9" * 30 + "." + "9" * 30, "1e-30"
    for name, points, size in [("loose", largest_wide_run(), most), ("tight", largest_wide_run(), least), ("outliers", largest_run(), least)]:
        accuracy = dict.fromkeys(["tolerance", "tolerance_percent", "resolution", "standard_uncertainty"], size)
        got = preview_and_upload(instrument, name, points, accuracy | {"standard": "s" * 200})
        assert len(got["levels"]) == 2000
        for path in ["", "/document"]:
            assert f"Verdict: {got['verdict']}" in lab.call("GET", f"/certificates/{got['number']}{path}")


def largest_wide_run():
    """The most points with the most digits, and no outlier among them."""
    rng = random.Random(4)
    return [[f"{rng.randrange(10**30)}.{rng.randrange(10**30):030}" for _ in range(2)] for _ in range(2000)]


def send_largest_wide_run(instrument):
    points = largest_wide_run()
    began = time.monotonic()
    assert upload(instrument, "wide", points, 422)["error"] == "wide_scatter"
    assert len(upload(instrument, "wide?confirm_scatter=true", points)["analysis"]["kept"]) == 2000
    print(f"The largest wide run took {time.monotonic() - began:.2f} s to refuse and then to certify.")


def largest_run():
    """The most points with the most digits, and readings that grow so that most rounds remove one."""
    rng, points, size = random.Random(2), [], 1000.0
    for i in range(2000):
        size *= 1 + 24 / (i + 10)
        digits = str(min(int(size), 10**60 - 1)).zfill(31)
        x = f"{rng.randrange(10**30)}.{rng.randrange(10**30):030}"
        points.append((x, f"{'-' * (i % 2)}{digits[:-30]}.{digits[-30:]}"))
    return points


def send_largest_run(instrument):
    lab.call("PATCH", f"/api/instruments/{instrument}", {"min_points": 3})
    points = largest_run()
    began = time.monotonic()
    got = upload(instrument, "largest?confirm_scatter=true", points)
    rounds = len(got["analysis"]["removed"])
    print(f"The largest run took {time.monotonic() - began:.1f} s, for {rounds} rounds.")
    assert rounds > 1800

    # The published tables stop far short of these sizes.
    for outlier in got["analysis"]["removed"]:
        assert math.isclose(chance_of(outlier["critical"], outlier["among"]), 0.05, rel_tol=1e-6), outlier
    assert points[-1][0] in lab.call("GET", f"/certificates/{got['number']}")
    upload(instrument, "too-large", points + [(1, 1)], 422)
    return got


def upload_together(instrument):
    last = lab.call("GET", "/api/certificates?limit=1")["items"][0]["number"]
    with ThreadPoolExecutor(20) as pool:
        numbers = pool.map(lambda i: upload(instrument, f"together-{i}", STRAIGHT_LINE)["number"], range(60))
    assert sorted(numbers) == [last + 1 + i for i in range(60)]


def document_of(certificate):
    return lab.call("GET", f"/certificates/{certificate['number']}/document")


def carry_on_after_kill(instrument, last, document):
    """`last` is the last certificate from before the kill, and `document` is its document."""
    assert lab.call("GET", f"/api/certificates/{last['number']}") == last
    assert document_of(last) == document
    assert upload(instrument, "after", STRAIGHT_LINE)["number"] == last["number"] + 1


def overtake_upload(instrument, name, change):
    """Makes the change and issues a certificate, while a slow run is being analyzed. Returns the later
    of the two certificates."""
    with ThreadPoolExecutor(1) as pool:
        slow = pool.submit(upload, instrument, f"{name}-slow?confirm_scatter=true", largest_run(), may_retry=True)
        time.sleep(0.1)
        change()
        quick = upload(instrument, f"{name}-quick", STRAIGHT_LINE)
        return max(slow.result(), quick, key=lambda certificate: certificate["number"])


def rename_and_move_during_uploads(customer, instrument):
    path = f"/api/customers/{customer}"
    latest = overtake_upload(instrument, "rename", lambda: lab.call("PATCH", path, {"name": "Anne Ltd"}))
    assert latest["customer"] == "Anne Ltd", latest["customer"]

    path, buyer = f"/api/instruments/{instrument}/move", lab.add_customer("Bob")
    latest = overtake_upload(instrument, "move", lambda: lab.call("POST", path, {"customer_id": buyer}))
    assert latest["customer"] == "Bob Ltd", latest["customer"]


with running_server():
    lab.log_in("manager")
    ann = lab.add_customer("Ann")
    details = {"name": "Gauge", "serial": "1", "unit": "bar", "interval_months": 12}
    gauge = lab.call("POST", f"/api/customers/{ann}/instruments", details, 201)["id"]
    compare_with_reference(gauge)
    upload_together(gauge)
    largest = send_largest_run(gauge)
    largest_document = document_of(largest)

# The first server has been killed, and the manager's session has to outlast that too.
with running_server() as server:
    carry_on_after_kill(gauge, largest, largest_document)
    rename_and_move_during_uploads(ann, gauge)
    compare_slips_with_reference(gauge)
    send_largest_wide_run(gauge)
    compare_levels_with_reference(gauge)
    judge_largest_runs(gauge)
    server.terminate()
    assert server.wait(30) == 0, "the server didn't stop cleanly"

assert sorted(issued_numbers) == list(range(1, len(issued_numbers) + 1))
