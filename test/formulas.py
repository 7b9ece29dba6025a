#!/usr/bin/env python3
"""Compares the built program with Python's own arithmetic and recursion, and checks each SVG."""
import math
import os
import random
import subprocess
import sys
import xml.etree.ElementTree as ElementTree

sys.set_int_max_str_digits(0)
SVG = "{http://www.w3.org/2000/svg}"


def check_animation(element):
    """A browser silently ignores an animation that breaks any of these rules."""
    values = element.get("values").split(";")
    times = [float(time) for time in element.get("keyTimes").split(";")]
    assert len(values) == len(times) == len(element.get("keySplines").split(";")) + 1
    assert times == sorted(times) and times[0] == 0 and times[-1] == 1
    assert int(element.get("dur").removesuffix("ms")) > 0
    if element.get("attributeName") in ("width", "height", "font-size"):
        assert all(int(value) >= 0 for value in values)


def run(text, *options):
    """Returns the exit code, the summary's lines, and the text that's left when the animation ends."""
    done = subprocess.run(
        [os.environ["PROGRAM"], *options], input=text.encode(), capture_output=True, timeout=60
    )
    assert done.returncode in (0, 1), (text, done.stderr)
    root = ElementTree.fromstring(done.stdout)
    for parent in root.iter():
        for animation in parent.findall(SVG + "animate"):
            check_animation(animation)
            # Otherwise the element would jump when its animation ends.
            assert parent.get(animation.get("attributeName")) == animation.get("values").split(";")[-1]

    gone = {text for group in root.iter(SVG + "g") if group.get("display") == "none" for text in group}
    ending = [text.text for text in root.iter(SVG + "text") if text not in gone]
    return done.returncode, done.stderr.decode().splitlines(), ending


def random_body(rng, depth):
    """Returns a right side that means the same to the program and, but for / and ^, to Python."""
    if depth == 0:
        return rng.choice(["n", "k", "3", "98765432109876543210", "f(n - 1, k)", "f(n - 2, k + 1)"])
    left, right = random_body(rng, depth - 1), random_body(rng, rng.randrange(depth))
    return rng.choice([
        f"{left} + {right}", f"{left} - {right}", f"{left} * {right}", f"{left} / ({right})",
        f"{left} % ({right})", f"-({left}) ^ 2", f"min({left}, {right})", f"max({left}, {right})",
        f"f(n - 1, ({left}) % 3)",
    ])


def check_random_formula(rng):
    body, start = random_body(rng, 3), rng.randrange(4)
    code = compile(body.replace("/", "//").replace("^", "**"), "formula", "eval")
    calls = 0

    def f(n, k):
        nonlocal calls
        calls += 1
        return k - n if n <= 0 else eval(code, {"f": f, "n": n, "k": k})

    text = f"f(n, k) = {body}\nf(n, k) = k - n if n <= 0\nf({start}, 2)"
    status, summary, ending = run(text, "--max-shown", str(rng.choice([1, 8, 40])), "--max-digits", "99999")
    try:
        answer = f"f({start}, 2) = {f(start, 2)}"
    except ZeroDivisionError:
        assert status == 1 and summary[1].endswith("divides by zero."), text
    else:
        assert status == 0 and summary[0] == answer and answer in "".join(ending), text
    assert f"{calls:,} call{'s' * (calls > 1)}" in ending, text


rng = random.Random(1)
for _ in range(200):
    check_random_formula(rng)

# The largest runs that the default limits allow.
answer = f"f(1700) = {math.factorial(1700)}"
status, summary, ending = run("f(0) = 1; f(n) = n * f(n - 1); f(1700)", "--loop", "--speed", "100")
assert status == 0 and summary[0] == answer and answer in "".join(ending)

status, summary, _ = run("f(0) = 0; f(n) = n + f(n - 1); f(99999)")
assert status == 0 and summary[0] == f"f(99999) = {sum(range(100000))}"

status, summary, _ = run("f(n) = f(n + 1); f(0)")
assert status == 1 and "gave up after 100,000 calls" in summary[1]

status, summary, _ = run("f(n) = f((n + 1) mod 100000); f(0)")
assert status == 1 and summary[2].split(" → ") == [f"f({n % 100000})" for n in range(100001)]

status, summary, _ = run("f(n) = 1 if n < 1; f(n) = %s; f(20)" % "+".join(f"f(n - {n + 1})" for n in range(300)))
assert status == 0 and summary[0] == f"f(20) = {299 * 2**19 + 1}"

# A title is only ever text.
title = "<script>alert(1)</script> & \"quotes\""
assert title in run(f"# {title}\nf(n) = n  # \x01\nf(1)")[2]
run("# \x01\x1b\nf(n) = n\nf(1)")
