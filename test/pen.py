#!/usr/bin/env -S python3 -B
"""A pen's taps do just what a finger's would, and its hovering moves nothing."""
import random

from chromium import open_tab

FIRST_DAYS_BEATS = 29
PENCIL_IN = ".pencil [aria-pressed]"
LATER = "[aria-label='Sketch a beat later']"


def middle(tab, selector):
    box = tab.box(selector)
    return box["x"] + box["width"] / 2, box["y"] + box["height"] / 2


def on_chart(tab, beat):
    box = tab.box(".chart")
    return box["x"] + box["width"] * (beat + 0.5) / FIRST_DAYS_BEATS, box["y"] + box["height"] / 2


def send_pen(tab, kind, point, **rest):
    tab.call(
        "Input.dispatchMouseEvent", type=kind, x=point[0], y=point[1], pointerType="pen", **rest
    )
    tab.settle()


def hover(tab, point):
    send_pen(tab, "mouseMoved", point)


def touch_with_pen(tab, first, *rest):
    """Comes down on the first point, is drawn through any others, and lifts."""
    hover(tab, first)
    send_pen(tab, "mousePressed", first, button="left", buttons=1, clickCount=1)
    for point in rest:
        send_pen(tab, "mouseMoved", point, button="left", buttons=1)
    send_pen(tab, "mouseReleased", [first, *rest][-1], button="left", clickCount=1)


def touch_with_finger(tab, first, *rest):
    for kind, points in [("Start", [first]), *[("Move", [point]) for point in rest], ("End", [])]:
        touches = [{"x": x, "y": y} for x, y in points]
        tab.call("Input.dispatchTouchEvent", type="touch" + kind, touchPoints=touches)
        tab.settle()


def expect_plan(tab, marks, worth):
    shown = tab.texts(".own .mark"), tab.texts(".plan-worth")
    assert shown == (marks, [f"The plan is worth {worth} of 5"] if marks else []), shown


def pencil_in_the_first_day(tab, width):
    tab.visit(width, 800, is_phone=width < 500)
    touch_with_pen(tab, on_chart(tab, 6))
    expect_plan(tab, [], None)
    hover(tab, on_chart(tab, 14))
    touch_with_pen(tab, middle(tab, PENCIL_IN))
    expect_plan(tab, ["6"], "+3")
    for point in [on_chart(tab, 20), middle(tab, LATER), middle(tab, PENCIL_IN)]:
        touch_with_pen(tab, point)
    expect_plan(tab, ["6", "21"], "+5")


def draw_stroke(tab, rng):
    """A tap on the chart, a nation's name or a pencil's button, or a drag along the chart."""
    beat = rng.randrange(FIRST_DAYS_BEATS)
    button = rng.choice([PENCIL_IN, PENCIL_IN, LATER, "#name-kipland", "#name-dozania"])
    tap, press = [on_chart(tab, beat)], [middle(tab, button)]
    drag = [on_chart(tab, (beat + beats) % FIRST_DAYS_BEATS) for beats in [0, 8, 12]]
    return rng.choice([tap, press, press, drag])


def shown(tab):
    parts = [".sketch-beat", ".own .mark", ".chart .count", ".remarks", "#habits"]
    return [tab.texts(part) for part in parts]


def compare_with_a_finger(tab, width, rng):
    tab.visit(width, 800, is_phone=True)
    strokes = [draw_stroke(tab, rng) for _ in range(40)]
    by_finger = []
    for stroke in strokes:
        touch_with_finger(tab, *stroke)
        by_finger.append(shown(tab))
    assert any(marks for _, marks, *_ in by_finger) and any(habits for *_, habits in by_finger)

    tab.visit(width, 800, is_phone=True)
    for stroke, expected in zip(strokes, by_finger):
        touch_with_pen(tab, *stroke)
        for point in draw_stroke(tab, rng) + draw_stroke(tab, rng):
            hover(tab, point)
        assert shown(tab) == expected, f"a pen gives {shown(tab)}, and a finger {expected}"


with open_tab() as tab:
    for width in [1280, 390]:
        pencil_in_the_first_day(tab, width)
        compare_with_a_finger(tab, width, random.Random(width))
