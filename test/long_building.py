#!/usr/bin/env python3
"""Times a row of five homes that's drawn as one house, against the same row drawn as five.

A long wall has many more places to shift a window to, and that mustn't make the page much slower.
"""
import signal
import time

from browser import open_with

MOST_TIMES_SLOWER = 3
BAYS = [-1600, -800, 0, 800, 1600]


def row(houses):
    """Each bay has a bedroom on the north and a balcony on the south, and each faces a patio."""
    parts, width = [], 4000 // houses

    def add(name, shape):
        parts.append([len(parts) + 1, {"name": name, "shape": shape}])
        return len(parts)

    for west in range(-2000, 2000, width):
        footprint = {"center": {"x": west + width // 2, "y": 0}, "width": width, "depth": 800}
        house = {"footprint": footprint, "eaves": 540, "roof": 180, "is_new": True}
        home = add("Row", {"house": house})
        for x in [x for x in BAYS if west < x < west + width]:
            upstairs = {"house": home, "floor": 280}
            mount = {**upstairs, "wall": "north", "along": west + width - x - 60, "width": 120}
            add("Bedroom", {"window": {"mount": mount, "sill": 90, "head": 210}})
            mount = {**upstairs, "wall": "south", "along": x - west - 150, "width": 300}
            add("Balcony", {"balcony": {"mount": mount, "depth": 150}})
            for y in [-1200, 1200]:
                paving = {"center": {"x": x, "y": y}, "width": 800, "depth": 1000}
                add("Patio", {"patio": {"footprint": paving}})

    return {"parts": parts, "settings": {"protects_new_homes": False}}


def seconds_for(work):
    start = time.monotonic()
    work()
    return time.monotonic() - start


def choose_each_bedroom(tab):
    views = "[...document.querySelectorAll('.finding')]"
    bedrooms = f"{views}.filter(it => it.textContent.includes('Bedroom'))"
    for i in range(tab.run(f"{bedrooms}.length")):
        tab.run(f"{bedrooms}[{i}].click()")


def fill_report(tab):
    tab.click("Report")
    while tab.count(".report button.primary") == 0:
        time.sleep(0.1)

    tab.click("Close")


def fix_them_all(tab):
    tab.click("Fix them all")
    while tab.count(".fixes-made") == 0:
        time.sleep(0.1)


def main():
    signal.signal(signal.SIGALRM, lambda *_: exit("The page never finished."))
    signal.alarm(480)
    with open_with(row(houses=1)) as one, open_with(row(houses=5)) as five:
        assert one.count(".finding") == five.count(".finding") == 32
        for job in [choose_each_bedroom, fill_report, fix_them_all]:
            usual, long = seconds_for(lambda: job(five)), seconds_for(lambda: job(one))
            print(f"{job.__name__} took {long:.1f} s for one house, and {usual:.1f} s for five.")
            assert long <= MOST_TIMES_SLOWER * usual


if __name__ == "__main__":
    main()
