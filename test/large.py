#!/usr/bin/env python3
"""Runs the built program on large maps whose answers are known. Each map is turned at an angle, so that
rounding moves its corners off their neighbors' lines. To try a larger county, give its width in parcels."""
import math
import os
import random
import re
import subprocess
import sys
import time

COS, SIN = math.cos(0.4), math.sin(0.4)


def ring(kind, corners):
    turned = [(500_000 + x * COS - y * SIN, 4_400_000 + x * SIN + y * COS) for x, y in corners + corners[:1]]
    positions = " ".join(f"{x:.4f} {y:.4f}" for x, y in turned)
    return f"<{kind}><LinearRing><posList>{positions}</posList></LinearRing></{kind}>"


def box(left, bottom, width, height):
    return [(left, bottom), (left + width, bottom), (left + width, bottom + height), (left, bottom + height)]


def report_of(title, parcels, *options, exit_code=0):
    """Takes (id, status, rings) for each parcel."""
    with open("map.gml", "w") as gml, open("roll.csv", "w") as roll:
        gml.write('<FeatureCollection xmlns="http://www.opengis.net/gml">\n')
        roll.write("parcel,status\n")
        for name, status, (outer, *holes) in parcels:
            rings = ring("exterior", outer) + "".join(ring("interior", hole) for hole in holes)
            gml.write(f'<featureMember><Parcel fid="{name}"><Polygon>{rings}</Polygon></Parcel></featureMember>\n')
            if status:
                roll.write(f"{name},{status}\n")
        gml.write("</FeatureCollection>\n")

    start = time.monotonic()
    command = [os.environ["PROGRAM"], "map.gml", "roll.csv", "--units", "meters", *options]
    finished = subprocess.run(command, stdout=subprocess.PIPE, text=True, timeout=300)
    assert finished.returncode == exit_code, f"{title}: exited with {finished.returncode}"
    print(f"{title}: {os.path.getsize('map.gml') >> 20} MB in {time.monotonic() - start:.1f} s")
    return finished.stdout


def run(title, parcels, *options):
    """Returns each farm's area, frontage and block."""
    report = report_of(title, parcels, *options)
    rows = re.findall(r"^(\S+) +[\d.]+ +(\S+) ha +(\S+) m +(\S+) ha ", report, re.MULTILINE)
    return {name: [float(figure.replace(",", "")) for figure in figures] for name, *figures in rows}


def check(name, actual, expected, boundary, block_boundary):
    """Rounding moves a line by up to 0.71 mm, and the report then rounds to 0.001 ha and 0.01 m."""
    farm_slack, block_slack = (0.0005 + length * 0.00071 / 10_000 for length in (boundary, block_boundary))
    for got, wanted, slack in zip(actual, expected, [farm_slack, 0.011, block_slack]):
        assert abs(got - wanted) <= slack, f"{name}: expected {expected}, but got {actual}"


def brick_county(size, road=0, *options):
    """Parcels of 200 m by 100 m, with each row set off by half a parcel. There may be a road between rows."""
    rng = random.Random(1)
    cells = [(column, row) for row in range(size) for column in range(size)]
    status = {cell: rng.choices(["protected", "applicant", None], [4, 1, 5])[0] for cell in cells}

    def protected_beside(column, row):
        lengths = {(column - 1, row): 100, (column + 1, row): 100}
        lengths |= {(column - shift + row % 2, row + step): 100 for shift in (0, 1) for step in (-1, 1)}
        return {cell: length for cell, length in lengths.items() if status.get(cell) == "protected"}

    def outline(column, row):
        return [box(200 * column + 100 * (row % 2), (100 + road) * row, 200, 100)]

    parcels = (("%d-%d" % cell, status[cell], outline(*cell)) for cell in cells)
    sheets = run(" ".join([f"{size * size} parcels", *options]), parcels, *options)
    applicants = [cell for cell in cells if status[cell] == "applicant"]
    assert len(sheets) == len(applicants)
    for cell in applicants:
        block, waiting = {cell}, [cell]
        while waiting:
            found = protected_beside(*waiting.pop()).keys() - block
            block |= found
            waiting += found
        expected = [2, sum(protected_beside(*cell).values()), 2 * len(block)]
        check(cell, sheets["%d-%d" % cell], expected, 600, 600 * len(block))


def long_border(count, tolerance):
    """Two parcels with many corners along their border, none of them the same."""
    below = [(count, -100)] + [(x, 0) for x in range(count, -1, -1)] + [(0, -100)]
    above = [(0, 100), (0, 0)] + [(x + 0.4, 0) for x in range(count)] + [(count, 0), (count, 100)]
    parcels = [("below", "protected", [below]), ("above", "applicant", [above])]
    sheets = run(f"a long border, within {tolerance} mm", parcels, "--tolerance", str(tolerance))
    check("above", sheets["above"], [count / 100, count, count / 50], 2 * count + 200, 4 * count + 400)


def long_road(count):
    """A road with many corners along one side, and a house lot in it every 100 m."""
    below = [(count, -100)] + [(x, 0) for x in range(count, -1, -1)] + [(0, -100)]
    above = [(0, 120), (0, 20), (count, 20), (count, 120)]
    lots = [(f"lot{x}", None, [box(x + 0.5, 5, 10, 10)]) for x in range(0, count, 100)]
    parcels = [("below", "protected", [below]), ("above", "applicant", [above])] + lots
    _, frontage, block = run("a long road", parcels, "--road-width", "150")["above"]

    # Rounding may move each end of each lot by 0.71 mm.
    assert abs(frontage - 0.9 * count) <= 0.005 + 2 * len(lots) * 0.00071, frontage
    assert abs(block - count / 50) <= 0.0005 + (4 * count + 400) * 0.00071 / 10_000, block


def many_holes(size):
    """A farm with protected land in each of its holes."""
    holes = [box(20 * x + 5, 20 * y + 5, 10, 10) for x in range(size) for y in range(size)]
    parcels = [(f"hole{n}", "protected", [hole]) for n, hole in enumerate(holes)]
    sheets = run("many holes", parcels + [("farm", "applicant", [box(0, 0, 20 * size, 20 * size)] + holes)])
    expected = [0.03 * len(holes), 40 * len(holes), 0.04 * len(holes)]
    check("farm", sheets["farm"], expected, 80 * size + 40 * len(holes), 80 * size)


def many_house_lots(size):
    """A farm whose holes are in turn a house lot, a protected one, and too large to be one."""
    holes = [box(20 * (n % size) + 5, 20 * (n // size) + 5, 10, [10, 10, 11][n % 3]) for n in range(size * size)]
    lots, protected, large = holes[0::3], holes[1::3], holes[2::3]
    parcels = [(f"hole{n}", "protected", [hole]) for n, hole in enumerate(protected)]
    farm = ("farm", "applicant", [box(0, 0, 20 * size, 20 * size)] + holes)
    report = report_of("many house lots", parcels + [farm], "--house-lot", "0.01")
    for row, wanted, edges in [
        ("Boundary", 80 * size + 40 * len(protected) + 42 * len(large), 4 + 4 * len(protected + large)),
        ("House lot rims", 40 * len(lots), 4 * len(lots)),
        ("Protected frontage", 40 * len(protected), 4 * len(protected)),
    ]:
        # Rounding may move each end of each edge by 0.71 mm.
        got = float(re.search(rf"^{row} +(\S+) m", report, re.MULTILINE)[1].replace(",", ""))
        assert abs(got - wanted) <= 0.005 + 2 * edges * 0.00071, f"{row}: expected {wanted}, but got {got}"


def long_taper(count):
    """Two sides with many corners, which drift 15 cm apart or across each other."""
    below = ("below", "protected", [[(count, -100)] + [(x, 0) for x in range(count, -1, -1)] + [(0, -100)]])

    def warning(drift, *options):
        side = [(x, drift * x / count) for x in [0, *(x + 0.4 for x in range(count)), count]]
        above = ("above", "applicant", [[(0, 100)] + side + [(count, 100)]])
        return report_of(f"a long taper of {drift} m", [below, above], *options, exit_code=1)

    assert "Parcels above and below overlap" in warning(-0.15, "--tolerance", "100")

    # The 10 cm are measured along the axes, and rounding may move each side by 0.71 mm.
    report = warning(0.15)
    missed, border = (
        float(re.search(pattern, report)[1].replace(",", "")) for pattern in (r"along (\S+) m", r"(\S+) m with below")
    )
    assert abs((missed + border) * 0.15 / count - 0.1 * (COS + SIN)) <= 0.00142, missed


def many_touching_holes(count):
    """A farm with a corner of each hole on its boundary, so that rounding puts about half of them across."""
    holes = [[(20 * n + 10, 0), (20 * n + 15, 10), (20 * n + 5, 10)] for n in range(count)]
    sheets = run("many touching holes", [("farm", "applicant", [box(0, 0, 20 * count, 100)] + holes)])
    boundary = 73 * count + 200
    check("farm", sheets["farm"], [0.195 * count, 0, 0.195 * count], boundary, boundary)


width = int(sys.argv[1]) if len(sys.argv) > 1 else 200
brick_county(width)
brick_county(width, 20, "--road-width", "20")
brick_county(width, 20, "--road-width", "99")  # Parcels face each other along 100 m.
long_road(100_000)
long_border(100_000, 2)
long_border(100_000, 300)  # Now every edge is shorter than five tolerances.
many_holes(60)
many_house_lots(60)
long_taper(20_000)
many_touching_holes(10_000)
