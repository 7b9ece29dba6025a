// What a formula says, written as plain recursion on numbers of any size. It's only for proofs, and
// shares no code with the evaluator that's proved to follow it.
import big { Integer }
import ./arithmetic { Operator }
import ./evaluate { Definition, Obstacle }
import ./formula { Call, Comparison, Link, Range, Rule, Term }

// `too_deep` is for a call that isn't settled within the depth that was allowed.
pub spec type Outcome = value(Int) | stuck(Obstacle) | too_deep

pub spec fn values_of(numbers: [Integer]) -> [Int] { numbers.map(number => number.value()) }

pub spec fn of(definition: Definition, call: Call, depth: Int) -> Outcome {
  of_call(definition, call.name, values_of(call.arguments), depth)
}

// A call is worth the right side of its rule. Calls may nest `depth` deep, counting this one.
pub spec fn of_call(definition: Definition, name: Text, arguments: [Int], depth: Int) -> Outcome {
  decreases (max(depth, 0), 0, 0, 0)

  if depth <= 0 { return :too_deep }
  match rule_for(definition, name, arguments) {
    :rule(position) =>
      of_term(Place { definition, arguments, depth: depth - 1 }, definition.rules[position].body)
    :nothing => :stuck(:no_rule)
    :undecided(outcome) => outcome
  }
}

// The arguments of the call whose rule is being worked out, and how deep its own calls may nest.
pub spec data Place { definition: Definition, arguments: [Int], depth: Int } where depth >= 0

// A term is worked out from left to right, and stops at the first part that has no value.
pub spec fn of_term(place: Place, term: Term) -> Outcome {
  decreases (place.depth, 1, size_of(term), 0)

  match term {
    :number(number) => :value(number.value())
    :argument(position) => :value(place.arguments.get(position) else 0)
    :negated(inner) => {
      outcome = of_term(place, inner)
      if outcome is :value(value) { :value(-value) } else { outcome }
    }
    :bracketed(inner) => of_term(place, inner)
    :call(name, terms) => of_arguments(place, name, [], terms, 0)
    :chain(first, links) => of_links(place, of_term(place, first), links, 0)
    :extreme(operator, first, others) =>
      of_others(place, of_term(place, first), operator, others, 0)
    :range(range) => of_range(place, range)
  }
}

// These three go on from the item at `next`, given what the items before it came to.
pub spec fn of_arguments(
  place: Place,
  name: Text,
  before: [Int],
  terms: [Term],
  next: Int,
) -> Outcome {
  decreases (place.depth, 1, size_of_terms(terms, next), 0)

  if not (0 <= next < terms.size) { return of_call(place.definition, name, before, place.depth) }
  outcome = of_term(place, terms[next])
  :value(value) = outcome else return outcome
  of_arguments(place, name, before + [value], terms, next + 1)
}

pub spec fn of_links(place: Place, before: Outcome, links: [Link], next: Int) -> Outcome {
  decreases (place.depth, 1, size_of_links(links, next), 0)

  if not (0 <= next < links.size) or before is not :value(_) { return before }
  total = combined(place, before, links[next].operator, of_term(place, links[next].operand))
  of_links(place, total, links, next + 1)
}

pub spec fn of_others(
  place: Place,
  before: Outcome,
  operator: Operator,
  others: [Term],
  next: Int,
) -> Outcome {
  decreases (place.depth, 1, size_of_terms(others, next), 0)

  if not (0 <= next < others.size) or before is not :value(_) { return before }
  best = combined(place, before, operator, of_term(place, others[next]))
  of_others(place, best, operator, others, next + 1)
}

// A range's ends and its condition make no calls.
pub spec fn Place.without_calls(self) -> Place { Place { ..self, depth: 0 } }

pub spec fn Place.with_letter(self, letter: Int) -> Place {
  Place { ..self, arguments: @arguments + [letter] }
}

pub spec fn of_range(place: Place, range: Range) -> Outcome {
  decreases (place.depth, 1, size_of_range(range), 1001)

  from = of_term(place.without_calls(), range.first)
  to = of_term(place.without_calls(), range.last)
  :value(first) = from else return from
  :value(last) = to else return to
  if last - first + 1 > 1000 { return :stuck(:arithmetic(:too_many_values)) }
  of_values(place, none, range, first, last)
}

// Goes on from `letter` to `last`, given what the terms before it came to, if there were any.
pub spec fn of_values(place: Place, before: Int?, range: Range, letter: Int, last: Int) -> Outcome {
  decreases (place.depth, 1, size_of_range(range), max(last - letter + 1, 0))

  if letter > last {
    return if before is some(total) { :value(total) } else { of_nothing(range) }
  }

  match truth_at(place, range, letter) {
    :undecided(outcome) => outcome
    :no => of_values(place, before, range, letter + 1, last)
    :yes => {
      term = of_term(place.with_letter(letter), range.term)
      operator: Operator = match range.kind {
        :sum => :add
        :product => :multiply
        :min => :min
        :max => :max
      }

      outcome = if before is some(so_far) {
        combined(place, :value(so_far), operator, term)
      } else {
        term
      }

      :value(total) = outcome else return outcome
      of_values(place, total, range, letter + 1, last)
    }
  }
}

pub spec fn truth_at(place: Place, range: Range, letter: Int) -> Truth {
  decreases (place.depth, 1, size_of_range(range) - 1, 0)

  condition = range.condition else return :yes
  any_holds(place.with_letter(letter).without_calls(), condition.alternatives, 0)
}

pub spec fn of_nothing(range: Range) -> Outcome {
  match range.kind {
    :sum => :value(0)
    :product => :value(1)
    :min => :stuck(:arithmetic(:min_of_nothing))
    :max => :stuck(:arithmetic(:max_of_nothing))
  }
}

pub spec fn combined(place: Place, left: Outcome, operator: Operator, right: Outcome) -> Outcome {
  :value(a) = left else return left
  :value(b) = right else return right
  value = arithmetic.exact(operator, a, b, place.definition.max_digits) catch error {
    return :stuck(:arithmetic(error))
  }

  :value(value)
}

// A choice is undecided if a condition on the way to it has no value.
pub spec type Choice = rule(Int) | nothing | undecided(Outcome)

pub spec fn rule_for(definition: Definition, name: Text, arguments: [Int]) -> Choice {
  decreases (0, 6, 0, 0)

  rule_from(definition, name, arguments, 0, 0)
}

// Goes through the rules from top to bottom, in three rounds.
pub spec fn rule_from(
  definition: Definition,
  name: Text,
  arguments: [Int],
  round: Int,
  next: Int,
) -> Choice {
  decreases (0, 5, 3 - round, definition.rules.size - next)
  claim if result is :rule(position) { 0 <= position < definition.rules.size }

  if round > 2 or next < 0 { return :nothing }
  if next >= definition.rules.size { return rule_from(definition, name, arguments, round + 1, 0) }
  rule = definition.rules[next]
  if round_of(rule) == round and fits(rule, name, arguments) {
    condition = rule.condition else return :rule(next)
    match any_holds(Place { definition, arguments, depth: 0 }, condition.alternatives, 0) {
      :yes => return :rule(next)
      :undecided(outcome) => return :undecided(outcome)
      :no => {}
    }
  }

  rule_from(definition, name, arguments, round, next + 1)
}

// Rules with only numbers on the left come first, and those with only different letters and no
// condition come last.
pub spec fn round_of(rule: Rule) -> Int {
  if every pattern in rule.patterns { pattern is :exactly(_) } { return 0 }
  if rule.condition is none and every pattern in rule.patterns { pattern is :anything } { return 2 }
  1
}

pub spec fn fits(rule: Rule, name: Text, arguments: [Int]) -> Bool {
  rule.name == name and rule.patterns.size == arguments.size and every at in 0..arguments.size {
    match rule.patterns[at] {
      :exactly(number) => arguments[at] == number.value()
      :anything => true
      :same_as(earlier) => arguments.get(earlier) == arguments[at]
    }
  }
}

pub spec type Truth = yes | no | undecided(Outcome)

// A condition stops at the first comparison that settles it.
pub spec fn any_holds(place: Place, alternatives: [List<Comparison>], next: Int) -> Truth {
  decreases (place.depth, 1, size_of_alternatives(alternatives, next), 0)

  if not (0 <= next < alternatives.size) { return :no }
  truth = all_hold(place, alternatives[next], 0)
  if truth is :no { any_holds(place, alternatives, next + 1) } else { truth }
}

pub spec fn all_hold(place: Place, comparisons: [Comparison], next: Int) -> Truth {
  decreases (place.depth, 1, size_of_comparisons(comparisons, next), 0)

  if not (0 <= next < comparisons.size) { return :yes }
  truth = truth_of(place, comparisons[next])
  if truth is :yes { all_hold(place, comparisons, next + 1) } else { truth }
}

pub spec fn truth_of(place: Place, comparison: Comparison) -> Truth {
  decreases (place.depth, 1, size_of(comparison.left) + size_of(comparison.right), 0)

  (left, right) = (of_term(place, comparison.left), of_term(place, comparison.right))
  :value(a) = left else return :undecided(left)
  :value(b) = right else return :undecided(right)
  holds = match comparison.relation {
    :less => a < b
    :at_most => a <= b
    :equal => a == b
    :unequal => a != b
    :at_least => a >= b
    :greater => a > b
  }

  if holds { :yes } else { :no }
}

// These sizes only show that the recursion above ends.
pub spec fn size_of(term: Term) -> Int {
  claim result > 0

  1 + match term {
    :number(_) | :argument(_) => 0
    :negated(inner) | :bracketed(inner) => size_of(inner)
    :call(_, terms) => size_of_terms(terms, 0)
    :chain(first, links) => size_of(first) + size_of_links(links, 0)
    :extreme(_, first, others) => size_of(first) + size_of_terms(others, 0)
    :range(range) => size_of_range(range)
  }
}

pub spec fn size_of_range(range: Range) -> Int {
  claim result > 0

  size_of(range.term)
    + size_of(range.first)
    + size_of(range.last)
    + if range.condition is some(condition) {
      size_of_alternatives(condition.alternatives, 0)
    } else {
      0
    }
}

pub spec fn size_of_terms(terms: [Term], next: Int) -> Int {
  claim result >= 0

  if 0 <= next < terms.size { 1 + size_of(terms[next]) + size_of_terms(terms, next + 1) } else { 0 }
}

pub spec fn size_of_links(links: [Link], next: Int) -> Int {
  claim result >= 0

  if not (0 <= next < links.size) { return 0 }
  1 + size_of(links[next].operand) + size_of_links(links, next + 1)
}

pub spec fn size_of_alternatives(alternatives: [List<Comparison>], next: Int) -> Int {
  claim result >= 0

  if not (0 <= next < alternatives.size) { return 0 }
  1 + size_of_comparisons(alternatives[next], 0) + size_of_alternatives(alternatives, next + 1)
}

pub spec fn size_of_comparisons(comparisons: [Comparison], next: Int) -> Int {
  claim result >= 0

  if not (0 <= next < comparisons.size) { return 0 }
  sides = size_of(comparisons[next].left) + size_of(comparisons[next].right)
  1 + sides + size_of_comparisons(comparisons, next + 1)
}
