#!/usr/bin/env python3
"""A tool works only during a stroke, whatever else the buttons, the fingers and the wheel do.

A page test has one mouse button, and can't lose its release, so this drives Chromium itself. The
fumbles are the same in each run, unless a seed is given as the argument.
"""
import math
import random
import sys

from driver import SAVE, serve_site, start_browser


def new_game(browser, tool, size=(900, 700)):
    # Each port has its own storage.
    browser.open(serve_site())
    browser.resize(*size)
    for label in ("Biscuit", "Left", tool, "Rename", "Save"):
        browser.click(label)
    browser.expect(f"!!{SAVE} && !document.querySelector('dialog')", True)


def saved_biscuit(browser):
    return browser.saved_pig(1)


def both_buttons(browser):
    browser.mouse("Pressed", (500, 400), held=1)
    browser.mouse("Pressed", (500, 400), "right", held=3)
    browser.mouse("Released", (500, 400), held=2)
    browser.mouse("Moved", (700, 400), "right", held=2)
    browser.mouse("Released", (700, 400), "right")


def lost_release(browser):
    browser.mouse("Pressed", (500, 400), held=1)
    browser.mouse("Moved", (700, 400), "none")


def check_cuts_as_a_click(browser, play):
    new_game(browser, "Trim", size=(1280, 800))
    before = saved_biscuit(browser)["coat"]["locks"]
    play(browser)
    cut = sum(was != now for was, now in zip(before, saved_biscuit(browser)["coat"]["locks"]))
    assert cut == 18, f"{play.__name__} saved {cut} cut locks"


def on_flank(luck):
    return (luck.randrange(420, 640), luck.randrange(450, 530))


def fumble_with_mouse(luck, can_scroll):
    """Returns events, and the tidy strokes and scrolls that they should come to."""
    point = on_flank(luck)
    stroke, held = [point], 1
    events, meant = [("mouse", "Pressed", point, "left", held)], [stroke]
    choices = ["move", "move", "left", "right", "lose"] + ["scroll"] * 2 * can_scroll
    for step in luck.choices(choices, k=6) + ["lose"]:
        if step == "move":
            point = on_flank(luck)
            events.append(("mouse", "Moved", point, ("none", "left", "right", "left")[held], held))
            stroke.append(point)
        elif step == "scroll":
            top = luck.randrange(70)
            events.append(("scroll", top))
            is_going_on = meant[-1] is stroke
            stroke = [point]
            meant += [top, stroke] if is_going_on else [top]
        elif step == "lose":
            # The page next hears of the mouse on the animal, or else away from the table.
            point, stroke, held = on_flank(luck), [], 0
            events.append(("mouse", "Moved", luck.choice([point, (5, 500)]), "none", held))
        else:
            held ^= {"left": 1, "right": 2}[step]
            is_down = held & {"left": 1, "right": 2}[step]
            events.append(("mouse", "Pressed" if is_down else "Released", point, step, held))
            if step == "left":
                stroke = [point]
                meant += [stroke] * (held == 1)
    return events, meant


def fumble_with_fingers(luck):
    start = on_flank(luck)
    fingers, stroke, is_alone = {0: start}, [start], True
    events = [("touch", "Start", dict(fingers))]
    for finger in luck.choices([0, 0, 0, 1, 2], k=luck.randrange(7)):
        if finger not in fingers:
            fingers[finger], is_alone = on_flank(luck), False
            events.append(("touch", "Start", dict(fingers)))
        elif len(fingers) > 1 and luck.random() < 0.4:
            events.append(("touch", "End", {finger: fingers.pop(finger)}))
        else:
            x, y = fingers[finger]
            fingers[finger] = luck.choice([on_flank(luck), (x + 9, y), (x - 6, y + 8)])
            events.append(("touch", "Move", dict(fingers)))
            stroke += [fingers[finger]] * is_alone
    events.append(("touch", "End", {}))
    has_moved = any(math.dist(start, point) >= 10 for point in stroke)
    return events, [stroke] * (is_alone or has_moved), is_alone


def make_tidily(browser, meant):
    for step in meant:
        if isinstance(step, int):
            browser.scroll(step)
            continue
        browser.mouse("Pressed", step[0], held=1)
        for point in step[1:]:
            browser.mouse("Moved", point, held=1)
        browser.mouse("Released", step[-1])


def check_fumbles(browser, tool, count, luck):
    """After each fumble, Biscuit is saved just as he is in a game that has only the tidy strokes."""
    fumbles = []
    for _ in range(count):
        events, meant, is_alone = fumble_with_fingers(luck)
        fumbles.append((events, meant if is_alone or tool != "Braid" else []))
        # Only the comb does nothing as it's pressed, so only its strokes can be split at a scroll.
        fumbles.append(fumble_with_mouse(luck, can_scroll=tool == "Comb"))

    new_game(browser, tool)
    wanted = [saved_biscuit(browser)]
    for _, meant in fumbles:
        make_tidily(browser, meant)
        wanted.append(saved_biscuit(browser))
    assert wanted[-1] != wanted[0] and not wanted[-1].get("is_away")

    new_game(browser, tool)
    for (events, meant), biscuit in zip(fumbles, wanted[1:]):
        for method, *arguments in events:
            getattr(browser, method)(*arguments)
        assert saved_biscuit(browser) == biscuit, f"{tool}: {events} didn't come to {meant}"


def main():
    with start_browser() as browser:
        for play in (both_buttons, lost_release):
            check_cuts_as_a_click(browser, play)
        luck = random.Random(sys.argv[1] if sys.argv[1:] else "")
        for tool, count in (("Comb", 6), ("Trim", 4), ("Braid", 4)):
            check_fumbles(browser, tool, count, luck)


main()
