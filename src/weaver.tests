// Makes up formulas with several functions, which take one to three numbers and call each other.
// Rules that were drawn evenly would nearly all stop at once, so this leans toward those that
// count down, repeat a call and finish.
import random { Rng }
import ./sketch { Ask, Limits, Line, Part, Sign, Sketch, Sweep }

// Two have the same name, and the long names don't fit on a narrow tile.
const functions: List<(Text, Size)> = [("g", 1), ("g", 2), ("paths", 2), ("walks", 3)]

// `argument_count` is that of the rule that's being made.
data Weaver {
  rng: Rng,
  callable: List<(Text, Size)>,
  argument_count: Size = 1,
  may_range: Bool = false,
  has_counter: Bool = false,
}

pub fn weave(seed: u64, has_ranges: Bool = false) -> Sketch {
  var rng = random.new(seed)
  callable = rng.sample(functions, 2)
  var weaver = Weaver { rng, callable, may_range: has_ranges }, lines = List<Line>()
  for (name, argument_count) in callable {
    weaver.argument_count = argument_count
    lines.push(Line { name, argument_count, case: :first_below(1), body: weaver.term(1) })
    first: Part = if has_ranges and weaver.rng.chance(0.8) {
      :bracketed(weaver.range(may_call: true))
    } else {
      weaver.call()
    }

    body: Part = :operation(first, weaver.sign(), weaver.operand(2, may_call: true))
    lines.push(Line { name, argument_count, case: :general, body })
  }

  if weaver.rng.chance(0.1) { _ = lines.pop() }  // Then some calls have no rule.

  (name, count) = callable[0]
  arguments = List.filled_by(count, at => weaver.rng.between(if at == 0 { 2 } else { -3 }, 5))
  limits = if has_ranges {
    Limits { calls: 50, digits: 6 }
  } else {
    Limits { calls: 30, digits: 3 }
  }

  Sketch { question: Ask { name, arguments }, lines, limits }
}

fn Weaver.term(edit self, depth: Int, may_call: Bool = false) -> Part {
  if @may_range and @rng.chance(0.15) { return @range(may_call) }
  if may_call and @rng.chance(0.6) { return @call() }
  if @has_counter and @rng.chance(0.4) { return :counter }
  if depth == 0 or @rng.chance(0.4) {
    return if @rng.chance(0.8) {
      :letter(@rng.below(@argument_count))
    } else {
      :number(@rng.below(4))
    }
  }

  match @rng.below(6) {
    0 => :negated(@operand(depth - 1, may_call))
    1 => :extreme(
      if @rng.chance(0.5) { "min" } else { "max" },
      List.filled_by(@rng.between(2, 3), _ => @term(depth - 1, may_call)),
    )
    else => :operation(@operand(depth - 1, may_call), @sign(), @operand(depth - 1, may_call))
  }
}

fn Weaver.operand(edit self, depth: Int, may_call: Bool) -> Part {
  part = @term(depth, may_call)
  if part is :operation(_, _, _) | :negated(_) | :range(_) { :bracketed(part) } else { part }
}

fn Weaver.sign(edit self) -> Sign {
  signs: List<Sign> = if @rng.chance(0.8) {
    [:plus, :minus, :times]
  } else {
    [:over, :rounded, :remainder, :power]
  }

  signs[@rng.below(signs.size)]
}

fn Weaver.call(edit self) -> Part {
  (name, count) = copy @callable[@rng.below(@callable.size)]
  var arguments = List.filled_by(count, _ => @term(@rng.below(2), may_call: @rng.chance(0.15)))
  if @rng.chance(0.85) {
    arguments[0] = :operation(:letter(0), :minus, :number(@rng.between(1, 2)))
  }

  // A long range finishes only if most of its calls are stopping cases.
  if @has_counter and @rng.chance(0.7) {
    arguments[0] = :operation(:number(@rng.below(2)), :minus, :counter)
  }

  :call(name, arguments)
}

fn Weaver.range(edit self, may_call: Bool) -> Part {
  names: List<Text> = ["sum", "sum", "product", "min", "max"]
  (@may_range, @has_counter) = (false, true)
  term = @operand(2, may_call)
  nonzero: Part? = if @rng.chance(0.25) {
    :operation(@operand(1, may_call: false), @sign(), :counter)
  } else {
    none
  }

  (@may_range, @has_counter) = (true, false)

  last: Part = if @rng.chance(0.03) {
    :number(1001)
  } else if @rng.chance(0.4) {
    :letter(@rng.below(@argument_count))
  } else {
    :number(@rng.between(7, 12))
  }

  first: Part = :number(@rng.between(-1, 1))
  :range(Sweep { name: names[@rng.below(names.size)], term, first, last, nonzero })
}
