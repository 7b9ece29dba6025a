#!/usr/bin/env python3
"""Compares the built program with Python's own arithmetic and recursion, and checks each SVG."""
import ast
import functools
import math
import os
import random
import re
import subprocess
import sys
import time
import xml.etree.ElementTree as ElementTree
from fractions import Fraction

sys.set_int_max_str_digits(0)
SVG = "{http://www.w3.org/2000/svg}"


def check_animation(element):
    """A browser silently ignores an animation that breaks any of these rules."""
    values = element.get("values").split(";")
    times = [float(time) for time in element.get("keyTimes").split(";")]
    assert len(values) == len(times) == len(element.get("keySplines").split(";")) + 1
    assert times == sorted(times) and times[0] == 0 and times[-1] == 1
    assert int(element.get("dur").removesuffix("ms")) > 0
    if element.get("attributeName") in ("width", "height", "font-size"):
        assert all(int(value) >= 0 for value in values)


def run_program(text, *options):
    return subprocess.run([os.environ["PROGRAM"], *options], input=text.encode(), capture_output=True, timeout=60)


def run(text, *options):
    """Returns the exit code, the summary's lines, and the text that's left when the animation ends."""
    done = run_program(text, *options)
    assert done.returncode in (0, 1), (text, done.stderr)
    root = ElementTree.fromstring(done.stdout)
    for parent in root.iter():
        for animation in parent.findall(SVG + "animate"):
            check_animation(animation)
            # Otherwise the element would jump when its animation ends.
            assert parent.get(animation.get("attributeName")) == animation.get("values").split(";")[-1]
        for animation in parent.findall(SVG + "animateTransform"):
            check_animation(animation)
            assert parent.get("transform") == f"{animation.get('type')}({animation.get('values').split(';')[-1]})"

    gone = {text for group in root.iter(SVG + "g") if group.get("display") == "none" for text in group}
    ending = [text.text for text in root.iter(SVG + "text") if text not in gone]
    return done.returncode, done.stderr.decode().splitlines(), ending


def check_key(text, question, answers, status):
    """`answers` has each call's answer, in the order that they were first worked out."""
    done = run_program(text, "-o", "/dev/null", "--table", "/dev/stdout", "--max-shown", "1", "--max-digits", "99999")
    lines = "".join(f"{call} = {answer}\n" for call, answer in answers.items())
    assert done.returncode == status and done.stdout.decode() == f"Answers for {question}\n{lines}", text


class Remainder(Exception):
    message = "divides with a remainder. Multiply first, or write // to round down."


def divide_exactly(left, right):
    quotient = Fraction(left, right)
    if quotient.denominator != 1:
        raise Remainder
    return quotient.numerator


class ExactDivision(ast.NodeTransformer):
    def visit_BinOp(self, node):
        self.generic_visit(node)
        if not isinstance(node.op, ast.Div):
            return node
        return ast.Call(ast.Name("divide_exactly", ast.Load()), [node.left, node.right], [])


@functools.cache
def compiled(python):
    tree = ExactDivision().visit(ast.parse(python, mode="eval"))
    return compile(ast.fix_missing_locations(tree), "formula", "eval")


def evaluate(python, names):
    """Is like eval, but its / is exact."""
    return eval(compiled(python), names | {"divide_exactly": divide_exactly})


class Nothing(Exception):
    """Holds min or max."""


def extreme(choose):
    def over(terms):
        best = choose(terms, default=None)
        if best is None:
            raise Nothing(choose.__name__)
        return best
    return over


def check_against_python(text, question, answer_of, max_shown):
    """Compares the summary, the count of calls and the key, and returns how the formula fared.

    The formula defines f, and is asked for the arguments in `question`. `answer_of(f, *arguments)` is
    its rules in Python.
    """
    calls, answers = 0, {}

    def label(arguments):
        return f"f({', '.join(map(str, arguments))})"

    def f(*arguments):
        nonlocal calls
        calls += 1
        value = answer_of(f, *arguments)
        answers[label(arguments)] = value
        return value

    status, summary, ending = run(text, "--max-shown", str(max_shown), "--max-digits", "99999")
    try:
        answer, outcome = f"{label(question)} = {f(*question)}", "answered"
        assert status == 0 and summary[0] == answer and answer in "".join(ending), text
    except ZeroDivisionError:
        outcome = "by zero"
        assert status == 1 and summary[1].endswith("divides by zero."), text
    except Remainder:
        outcome = "remainder"
        assert status == 1 and summary[1].endswith(Remainder.message), text
    except Nothing as nothing:
        outcome = str(nothing)
        assert status == 1 and f"takes the {outcome} of nothing." in summary[1], text
    assert f"{calls:,} call{'s' * (calls > 1)}" in ending, text
    check_key(text, label(question), answers, status)
    return outcome


def random_body(rng, depth):
    """Returns a right side that means the same to the program and, but for ^, to `evaluate`."""
    if depth == 0:
        return rng.choice(["n", "k", "3", "98765432109876543210", "f(n - 1, k)", "f(n - 2, k + 1)"])
    left, right = random_body(rng, depth - 1), random_body(rng, rng.randrange(depth))
    return rng.choice([
        f"{left} + {right}", f"{left} - {right}", f"{left} * {right}", f"{left} // ({right})",
        f"{left} % ({right})", f"-({left}) ^ 2", f"min({left}, {right})", f"max({left}, {right})",
        f"f(n - 1, ({left}) % 3)", f"{left} / ({right})",
    ])


def check_random_formula(rng):
    body, start = random_body(rng, 3), rng.randrange(4)
    python = body.replace("^", "**")

    def answer_of(f, n, k):
        return k - n if n <= 0 else evaluate(python, {"f": f, "n": n, "k": k})

    text = f"f(n, k) = {body}\nf(n, k) = k - n if n <= 0\nf({start}, 2)"
    check_against_python(text, (start, 2), answer_of, max_shown=rng.choice([1, 8, 40]))


# Each is Python's spelling, and then the others that a tutor may use.
SPELLINGS = [
    ["<"], [">"], ["<=", "≤"], [">=", "≥"], ["==", "="], ["!=", "≠"],
    ["-", "−"], ["*", "×", "·"], ["/", "÷"], ["%", "mod"],
]


def respelled(rng, python):
    choices = {spellings[0]: spellings for spellings in SPELLINGS}
    words, is_equated = [], False
    for word in python.split(" "):
        if word in ("<", "<=", "==", "!=", ">=", ">", "and", "or"):
            is_equated = word in ("==", "!=")
        spelling = rng.choice(choices.get(word, [word]))
        words.append("%" if spelling == "mod" and is_equated else spelling)  # There, mod is refused.
    return " ".join(words)


def random_rule(rng):
    """Returns a name, what's on the left, a condition or None, and a right side, in Python."""
    left = rng.choice(["n, k"] * 4 + ["k, n", "n, n", "0, k", "n, -1", "1, 2", "-1, 0"]).split(", ")
    letters = [word for word in left if word.isalpha()]

    def side():
        a, b = rng.choices(letters * 2 + ["0", "1", "2"], k=2)
        quotient = f"4 {rng.choice(['/', '//'])} ({a} + 2)"
        return rng.choice([a, a, f"{a} - {b}", f"{a} * {b} % 3", quotient, f"max({a}, - {b})"])

    def comparison():
        relations = rng.choices(["<", "<=", "==", "!=", ">=", ">"], k=rng.choice([1, 1, 2]))
        return side() + "".join(f" {relation} {side()}" for relation in relations)

    def call():
        return f"{rng.choice('fg')}(({side()}) % 3 - 1, ({side()}) % 4 - 1)"

    joins = rng.choices(["and", "or"], k=rng.randrange(3))
    condition = comparison() + "".join(f" {join} {comparison()}" for join in joins)
    body = rng.choice([side(), f"{side()} + 10", f"{call()} + 1", f"{call()} * 2 - {call()}"])
    return rng.choice("fg"), left, rng.choice([condition, condition, None]), body


class Stopped(Exception):
    """Holds the last line of the summary."""


def answer_by_the_readme(rules, name, arguments, callers=()):
    call = f"{name}({arguments[0]}, {arguments[1]})"
    if call in callers:
        raise Stopped(" → ".join(callers[callers.index(call):] + (call,)))

    def turn(rule):
        letters = {word for word in rule[1] if word.isalpha()}
        return 0 if not letters else 2 if len(letters) == 2 and not rule[2] else 1

    functions = {
        each: lambda *inner, each=each: answer_by_the_readme(rules, each, inner, callers + (call,))
        for each in "fg"
    }
    label = call.replace("-", "−")
    for rule_name, left, condition, body in sorted(rules, key=turn):
        letters = {word: value for word, value in zip(left, arguments) if word.isalpha()}
        try:
            fits = rule_name == name and eval(", ".join(left), dict(letters)) == arguments
            if fits and evaluate(condition or "True", letters):
                return evaluate(body, functions | letters)
        except ZeroDivisionError:
            raise Stopped(f"{label} divides by zero.")
        except Remainder:
            raise Stopped(f"{label} {Remainder.message}")
    raise Stopped(f"No rule covers {label}. Is a stopping case missing?")


REASONS = ["→", "No rule", "by zero", "remainder"]


def check_random_rules(rng):
    """Returns how the formula fared."""
    rules = [random_rule(rng) for _ in range(6)]
    rules += [(name, ["n", "k"], "n != k", "n - k") for name in "fg"]
    lines = [
        f"{name}({', '.join(left)}) = {respelled(rng, body)}"
        + (rng.choice([" if ", ", if "]) + respelled(rng, condition) if condition else "")
        for name, left, condition, body in rules
    ]
    arguments = rng.randint(-2, 2), rng.randint(-1, 2)
    text = "\n".join(lines + [f"f{arguments}"])

    # Letters count by their place, so f(k, n) if k < 1 is the same case as f(n, k) if n < 1.
    def case(name, left, condition):
        def placed(match):
            return f"#{left.index(match[0])}"
        return re.sub(r"\b[nk]\b", placed, f"{name} {left} {condition}")

    cases, is_refused = set(), False
    for name, left, condition, _ in rules:
        follows_one_with_no_if = case(name, left, None) in cases and sorted(left) != ["k", "n"]
        is_refused |= follows_one_with_no_if or case(name, left, condition) in cases
        cases.add(case(name, left, condition))

    if is_refused:
        done = run_program(text)
        assert done.returncode == 2 and b"already covers this case" in done.stderr, text
        return "refused"

    status, summary, _ = run(text, "--max-shown", str(rng.choice([1, 4, 200])))
    try:
        answer = answer_by_the_readme(rules, "f", arguments)
    except Stopped as stopped:
        assert status == 1 and summary[-1] == str(stopped), text
        return next(reason for reason in REASONS if reason in str(stopped))
    assert status == 0 and summary[0] == f"f{arguments} = {answer}", text
    return "answered"


def check_random_range(rng):
    """Returns how the formula fared."""
    kind = rng.choice(["sum", "product", "min", "max"])
    term = rng.choice(["j", "j - n", "f(n - 1 - j % 2)", "j * f(n - 1) % 7 - f(-j * j)", "12 // (j - 9)"])
    first, last = rng.choice(["-2", "0", "1", "n", "-n"]), rng.choice(["n", "n - 2", "3 * n", "11"])
    condition = rng.choice(["", "", " if j % 2 == 1", " if 0 < j <= n or j == 7", " if j != n and n % (j - n) == 0"])
    around = rng.choice(["R", "2 * R", "n - R", "-R // 3", "R % 5 + f(n - 1)", "f(-(R % 3))"])
    body = around.replace("R", f"{kind}({term} for j = {first} to {last}{condition})")
    python = around.replace("R", f"{kind}({term} for j in range({first}, {last} + 1){condition})")
    names = {"product": math.prod, "min": extreme(min), "max": extreme(max)}

    def answer_of(f, n):
        return 2 + n if n <= 0 else evaluate(python, names | {"f": f, "n": n})

    start = rng.randint(1, 3)
    text = f"f(n) = {body}\nf(n) = 2 + n if n <= 0\nf({start})"
    return check_against_python(text, (start,), answer_of, max_shown=rng.choice([1, 12, 40]))


def check_small_and_quick(text, answer):
    start = time.monotonic()
    done = run_program(text)
    assert done.returncode == 0 and time.monotonic() - start < 10 and len(done.stdout) < 10_000_000, text
    assert run(text)[1][0] == answer, text


rng = random.Random(1)
for _ in range(300):
    check_random_formula(rng)

endings = {check_random_rules(rng) for _ in range(600)}
assert endings == {"answered", "refused", *REASONS}, endings

endings = {check_random_range(rng) for _ in range(300)}
assert endings == {"answered", "by zero", "min", "max"}, endings

CATALAN = "C(0) = 1; C(n) = sum(C(k) * C(n - 1 - k) for k = 0 to n - 1)"
check_small_and_quick(f"{CATALAN}; C(100)", f"C(100) = {math.comb(200, 100) // 101}")
for rules, g in [
    ("g(n) = n * n", lambda n: n * n),
    ("g(n) = 2 ^ n", lambda n: 2**n),
    ("g(0) = 0; g(n) = g(n - 1) + 1", lambda n: n),
]:
    answer = f"f(1) = {sum(map(g, range(1, 1001)))}"
    check_small_and_quick(f"{rules}; f(n) = sum(g(k) for k = 1 to 1000); f(1)", answer)

# The largest runs that the default limits allow.
answer = f"f(1700) = {math.factorial(1700)}"
status, summary, ending = run("f(0) = 1; f(n) = n * f(n - 1); f(1700)", "--loop", "--speed", "100")
assert status == 0 and summary[0] == answer and answer in "".join(ending)

status, summary, _ = run("f(0) = 0; f(n) = n + f(n - 1); f(99999)")
assert status == 0 and summary[0] == f"f(99999) = {sum(range(100000))}"

status, summary, _ = run("f(n) = f(n + 1); f(0)")
assert status == 1 and "gave up after 100,000 calls" in summary[1]

status, summary, _ = run("f(n) = f((n + 1) mod 100000); f(0)")
assert status == 1 and summary[2].split(" → ") == [f"f({n % 100000})" for n in range(100001)]

status, summary, _ = run("f(n) = 1 if n < 1; f(n) = %s; f(20)" % "+".join(f"f(n - {n + 1})" for n in range(300)))
assert status == 0 and summary[0] == f"f(20) = {299 * 2**19 + 1}"

status, summary, _ = run(f"{CATALAN}; C(315)")
assert status == 0 and summary[0] == f"C(315) = {math.comb(630, 315) // 316}"

# The key with the most lines, and one whose numbers come near the most digits.
check_key("f(0) = 0; f(n) = n + f(n - 1); f(99999)", "f(99999)", {f"f({n})": n * (n + 1) // 2 for n in range(100000)}, 0)
check_key("f(0) = 1; f(n) = n * f(n - 1); f(1700)", "f(1700)", {f"f({n})": math.factorial(n) for n in range(1701)}, 0)

# A title is only ever text.
title = "<script>alert(1)</script> & \"quotes\""
assert title in run(f"# {title}\nf(n) = n  # \x01\nf(1)")[2]
run("# \x01\x1b\nf(n) = n\nf(1)")
