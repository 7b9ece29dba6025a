#!/usr/bin/env python3
"""Plays pictures in Chromium, for what the tests' own player can't know."""
import math
import os
import random
import re
import subprocess
import sys

sys.dont_write_bytecode = True
import chromium

STAIRS = "ways(0) = 1; ways(1) = 1; ways(n) = ways(n - 1) + ways(n - 2); ways(6)"
CATALAN = "C(0) = 1; C(n) = sum(C(k) * C(n - 1 - k) for k = 0 to n - 1); C(3)"
CIRCLE = "f(n) = 1 + f((n + 1) mod 9); f(0)"

PLAYER = """
  const svg = document.documentElement, frame = () => new Promise(requestAnimationFrame)
  while (svg.getCurrentTime() == 0) await frame()
"""

# Lists each thing that's displayed: its place in the file, its text, and the numbers that say how it looks.
SCREEN = """
  [...document.querySelectorAll("rect, text, path")].flatMap((shape, place) => {
    for (let outer = shape; outer; outer = outer.parentElement) {
      if (getComputedStyle(outer).display == "none") return []
    }
    const style = getComputedStyle(shape), box = shape.getBoundingClientRect()
    const colors = (style.fill + style.stroke).match(/\\d+/g) ?? []
    const looks = [box.x, box.y, box.width, box.height, 100 * style.opacity, ...colors.map(Number)]
    return [[place, shape.tagName == "text" ? shape.textContent : "", looks]]
  })
"""


def draw(path, formula, *options):
    command = [os.environ["PROGRAM"], "-o", path, *options]
    done = subprocess.run(command, input=formula.encode(), capture_output=True, timeout=60)
    assert done.returncode == (1 if formula == CIRCLE else 0), done.stderr
    with open(path, encoding="utf-8") as picture:
        return picture.read()


def screen_at(tab, time):
    seek = f"svg.pauseAnimations(); svg.setCurrentTime({time}); await frame()"
    return tab.run(f"{PLAYER}; {seek}; return ({SCREEN})")


def is_alike(screen, other):
    """Allows for rounding in the middle of a move."""
    return [shape[:2] for shape in screen] == [shape[:2] for shape in other] and all(
        abs(a - b) <= 2 for shape, twin in zip(screen, other) for a, b in zip(shape[2], twin[2])
    )


def check_coming_back(tab, formula, speed, leaves, returns, is_looping=True):
    """Compares the screen after a visit to another tab with that moment of a picture that plays once.

    The times are in seconds at the usual speed.
    """
    draw("once.svg", formula, "--speed", str(speed))
    looped = draw("looped.svg", formula, "--speed", str(speed), "--loop")
    period = int(re.search(r"id='show'[^>]* dur='(\d+)ms'", looped)[1]) / 1000 if is_looping else math.inf

    tab.open("looped.svg" if is_looping else "once.svg")
    tab.run(f"{PLAYER}; while (svg.getCurrentTime() < {leaves / speed}) await frame()")
    tab.hide_for((returns - leaves) / speed)
    now, seen = tab.run(f"{PLAYER}; for (let n = 0; n < 3; n++) await frame(); return [svg.getCurrentTime(), {SCREEN}]")

    # The clock is rounded, so a change that falls just at this moment may or may not have happened.
    tab.open("once.svg")
    expected = [screen_at(tab, (now + slip) % period) for slip in (0, -0.00001, 0.00001)]
    assert any(is_alike(seen, screen) for screen in expected), (formula, speed, leaves, returns, is_looping)


def check_title(tab, title, font):
    draw("titled.svg", f"# {title}\n{STAIRS}")
    tab.open("titled.svg")
    text, right, width = tab.run(f"""
      const title = document.querySelector(".title")
      title.style.fontFamily = "{font}"
      const box = title.getBBox()
      return [title.textContent, box.x + box.width, document.documentElement.viewBox.baseVal.width]
    """)
    assert text == title and right <= width, (title, font, right)


def check_pasted_after_hidden(tab):
    """In slides, the text of a picture may follow that of one which is hidden."""
    picture = draw("deep.svg", STAIRS.replace("ways(6)", "ways(12)"))
    with open("slides.html", "w", encoding="utf-8") as page:
        page.write(f"<meta charset='utf-8'><div hidden>{picture}</div>{picture}")
    tab.open("slides.html")
    is_boxed = tab.run("""
      const svg = document.querySelector("body > svg"), frame = () => new Promise(requestAnimationFrame)
      while (svg.getCurrentTime() == 0) await frame()
      svg.pauseAnimations()
      svg.setCurrentTime(11)
      await frame()
      const stage = svg.querySelector(".floor").getBoundingClientRect()
      const is_boxed = y => document.elementsFromPoint(stage.x + stage.width / 2, y).some(hit => hit.closest("[clip-path]"))
      return [stage.top - 3, stage.top + 3].map(is_boxed)
    """)
    assert is_boxed == [False, True], "the boxes should fill their stage, and not spill out of it"


def main():
    if not chromium.COMMAND:
        with open(os.environ["SKIP_FILE"], "w") as reason:
            reason.write("there's no chromium on the PATH")
        return

    with chromium.new_tab() as tab:
        for font in ["DejaVu Sans", "Liberation Sans"]:
            check_title(tab, "HOMEWORK 4: HOW MANY WAYS ARE THERE TO CLIMB A STAIRCASE OF HEIGHT 100", font)
            check_title(tab, "How many ways can a monkey jump up a number of wooden beams when n = 100", font)

        check_pasted_after_hidden(tab)
        check_coming_back(tab, STAIRS, speed=20, leaves=20, returns=80)

        # These come back in the same round, or up to several rounds later.
        rng = random.Random(1)
        for formula in [STAIRS, CATALAN, CIRCLE]:
            for longest_absence, is_looping in [(20, False), (20, True), (90, True), (200, True)]:
                leaves = rng.uniform(0, 40)
                returns = leaves + longest_absence * rng.uniform(0.5, 1)
                check_coming_back(tab, formula, 100, leaves, returns, is_looping)


if __name__ == "__main__":
    main()
