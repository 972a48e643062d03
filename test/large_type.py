#!/usr/bin/env -S python3 -B
"""With the browser's type enlarged, the page still opens on the hall, the memo and the button."""
import itertools

from chromium import open_tab


def overlap(one, other):
    return all(
        min(one[end], other[end]) > max(one[start], other[start])
        for start, end in [("left", "right"), ("top", "bottom")]
    )


def expect_with_the_button(tab, selector, height):
    part, button = tab.box(selector), tab.box(".the-button")
    for box in [part, button]:
        assert 0 <= box["top"] and box["bottom"] <= height, f"{selector}: {box} is cut off"
    assert not overlap(part, button), f"{selector} is behind the button"


with open_tab() as tab:
    windows = [(1280, 800), (1024, 768), (1366, 650), (1920, 950)]
    for (width, height), type_size in itertools.product(windows, [24, 20, 18]):
        for day in [1, 8, 20]:
            print(f"day {day} at {width} by {height}, with type of {type_size}")
            tab.visit(width, height, day, type_size=type_size)
            for selector in [".masthead", ".hall", ".memo"]:
                expect_with_the_button(tab, selector, height)
            tab.run(f"scrollBy(0, {tab.box('.chart')['top'] - 2})")
            expect_with_the_button(tab, ".chart", height)
