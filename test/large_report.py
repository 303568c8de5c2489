#!/usr/bin/env python3
"""Opens the report for 12 houses on the built site, and times how long the page takes to answer.

A page test can't do that, since its clock is simulated and its workers are faked.
"""
import signal
import time

from browser import click_on, open_with

LONGEST_WAIT = 1.0


def twelve_homes():
    """They stand 6 m apart in three rows, with two windows on each wall."""
    parts = []

    def add(name, shape):
        parts.append([len(parts) + 1, {"name": name, "shape": shape}])
        return len(parts)

    for i in range(12):
        footprint = {"center": {"x": i % 4 * 1200, "y": i // 4 * 1200}, "width": 600, "depth": 600}
        house = {"footprint": footprint, "eaves": 540, "roof": 180, "is_new": True}
        home = add(f"Home {i + 1}", {"house": house})
        for wall in ["north", "east", "south", "west"]:
            for along, floor in [(100, 0), (380, 280)]:
                mount = {"house": home, "wall": wall, "along": along, "width": 120, "floor": floor}
                add(f"{wall} {floor}", {"window": {"mount": mount, "sill": 90, "head": 210}})

    return {"parts": parts}


def main():
    signal.signal(signal.SIGALRM, lambda *_: exit("The report never finished."))
    signal.alarm(240)
    with open_with(twelve_homes()) as tab:
        views = tab.count(".finding")
        assert views >= 100, views

        start = time.monotonic()
        tab.click("Report")
        tab.call("Runtime.evaluate", expression=click_on("Close"))
        waits = [time.monotonic() - start]
        print(f"With {views} views, Report and then Close took {waits[0]:.2f} s.")
        assert tab.count(".report") == 0

        tab.click("Report")
        start, can_print = time.monotonic(), False
        while not can_print:
            time.sleep(0.2)
            asked = time.monotonic()
            can_print = tab.count(".report button.primary") == 1
            waits.append(time.monotonic() - asked)

        print(f"It was whole after {time.monotonic() - start:.1f} s.")
        assert tab.count(".report .entry") == views
        assert max(waits) < LONGEST_WAIT, f"The page didn't answer for {max(waits):.2f} s."


if __name__ == "__main__":
    main()
