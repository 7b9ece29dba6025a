// Makes up formulas with ranges, each with a twin whose terms are written out by hand. Operators
// are strung together with no brackets, so that a range and its term meet every neighbor.
import random { Rng }

pub data Twins { with_ranges: Text, by_hand: Text }

pub fn twins(seed: u64) -> Twins {
  var rng = random.new(seed)
  body = strung(edit rng, ["n", "2", "g(n)", "R", "R", "R", "S", "g(R)", "max(1, S)"])
  (r, s) = (range(edit rng), range(edit rng))
  Twins {
    with_ranges: formula(body.replace("R", r.with_ranges).replace("S", s.with_ranges)),
    by_hand: formula(body.replace("R", r.by_hand).replace("S", s.by_hand)),
  }
}

pub fn formula(body: Str) -> Text { "f(n) = {body}; g(n) = n mod 7 - 2; f(3)" }

fn pick(edit rng: Rng, texts: [Text]) -> Text { texts[rng.below(texts.size)] }

fn strung(edit rng: Rng, operands: [Text]) -> Text {
  var text = ""
  for position in 0..rng.between(1, 3) {
    if position > 0 {
      text.add(" {pick(edit rng, ["+", "-", "*", "*", "//", "%", "/", "^"])} ")
    }

    if rng.chance(0.15) { text.add("-") }
    text.add(pick(edit rng, operands))
  }

  text
}

fn range(edit rng: Rng) -> Twins {
  term = strung(edit rng, ["k", "k", "2", "(k + n)", "g(k)", "g(g(k) - n)"])
  first = rng.between(-2, 3)
  last = first + rng.below(if rng.chance(0.7) { 4 } else { 16 }) - 1
  has_if = rng.chance(0.3)

  var terms = List<Text>()
  for k in first..last + 1 {
    if not has_if or k % 3 != 0 { terms.push("({term.replace("k", "({k})")})") }
  }

  // A min or max of nothing can't be written by hand.
  is_extreme = not terms.is_empty() and rng.chance(0.3)
  kind = pick(edit rng, if is_extreme { ["min", "max"] } else { ["sum", "product"] })
  by_hand = match kind {
    "sum" => "({if terms.is_empty() { "0" } else { terms.join(" + ") }})"
    "product" => "({if terms.is_empty() { "1" } else { terms.join(" * ") }})"
    else => "{kind}({terms.join(", ")})"
  }

  condition = if has_if { " if k mod 3 != 0" } else { "" }
  Twins { with_ranges: "{kind}({term} for k = {first} to {last}{condition})", by_hand }
}
