#!/usr/bin/env -S python3 -B
"""A pen's taps do just what a finger's would, and its hovering moves nothing."""
from chromium import open_tab

FIRST_DAYS_BEATS = 29
PENCIL_IN = ".pencil [aria-pressed]"
LATER = "[aria-label='Sketch a beat later']"


def middle(tab, selector):
    box = tab.box(selector)
    return box["x"] + box["width"] / 2, box["y"] + box["height"] / 2


def on_chart(tab, beat):
    box = tab.box(".chart")
    return box["x"] + box["width"] * (beat + 0.5) / FIRST_DAYS_BEATS, box["y"] + box["height"] / 2


def send_pen(tab, kind, point, **rest):
    tab.call(
        "Input.dispatchMouseEvent", type=kind, x=point[0], y=point[1], pointerType="pen", **rest
    )
    tab.settle()


def hover(tab, point):
    send_pen(tab, "mouseMoved", point)


def touch_with_pen(tab, first, *rest):
    """Comes down on the first point, is drawn through any others, and lifts."""
    hover(tab, first)
    send_pen(tab, "mousePressed", first, button="left", buttons=1, clickCount=1)
    for point in rest:
        send_pen(tab, "mouseMoved", point, button="left", buttons=1)
    send_pen(tab, "mouseReleased", [first, *rest][-1], button="left", clickCount=1)


def expect_plan(tab, marks, worth):
    shown = tab.texts(".own .mark"), tab.texts(".plan-worth")
    assert shown == (marks, [f"The plan is worth {worth} of 5"] if marks else []), shown


def pencil_in_the_first_day(tab, width):
    tab.visit(width, 800, is_phone=width < 500)
    touch_with_pen(tab, on_chart(tab, 6))
    expect_plan(tab, [], None)
    hover(tab, on_chart(tab, 14))
    touch_with_pen(tab, middle(tab, PENCIL_IN))
    expect_plan(tab, ["6"], "+3")
    for point in [on_chart(tab, 20), middle(tab, LATER), middle(tab, PENCIL_IN)]:
        touch_with_pen(tab, point)
    expect_plan(tab, ["6", "21"], "+5")


with open_tab() as tab:
    for width in [1280, 390]:
        pencil_in_the_first_day(tab, width)
