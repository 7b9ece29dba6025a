// Lines the evaluator up with plain recursion. The evaluator is handed its answers in a list, and
// plain recursion makes the calls itself, so this says when the two are the same.
import big { Integer }
import ./arithmetic { Operator }
import ./evaluate { Definition, Step }
import ./formula { Call, Link, Range, Term }
import ./meaning { Outcome, Place }

// Lists how each call in a term turns out, in the order that they're made.
pub spec fn calls_in(place: Place, term: Term) -> [Outcome] {
  match term {
    :number(_) | :argument(_) => []
    :negated(inner) | :bracketed(inner) => calls_in(place, inner)
    :call(name, terms) => calls_in_arguments(place, name, [], terms, 0)
    :chain(first, links) => calls_in(place, first) + calls_in_links(place, links, 0)
    :extreme(_, first, others) => calls_in(place, first) + calls_in_others(place, others, 0)
    :range(range) => calls_in_range(place, range)
  }
}

pub spec fn calls_in_arguments(
  place: Place,
  name: Text,
  before: [Int],
  terms: [Term],
  next: Int,
) -> [Outcome] {
  if not (0 <= next < terms.size) {
    return [meaning.of_call(place.definition, name, before, place.depth)]
  }

  :value(value) = meaning.of_term(place, terms[next]) else return calls_in(place, terms[next])
  calls_in(place, terms[next]) + calls_in_arguments(place, name, before + [value], terms, next + 1)
}

pub spec fn calls_in_links(place: Place, links: [Link], next: Int) -> [Outcome] {
  if not (0 <= next < links.size) { return [] }
  calls_in(place, links[next].operand) + calls_in_links(place, links, next + 1)
}

pub spec fn calls_in_others(place: Place, others: [Term], next: Int) -> [Outcome] {
  if not (0 <= next < others.size) { return [] }
  calls_in(place, others[next]) + calls_in_others(place, others, next + 1)
}

pub spec fn calls_in_range(place: Place, range: Range) -> [Outcome] {
  :value(first) = meaning.of_term(place.without_calls(), range.first) else return []
  :value(last) = meaning.of_term(place.without_calls(), range.last) else return []
  calls_in_values(place, range, first, last)
}

pub spec fn calls_in_values(place: Place, range: Range, letter: Int, last: Int) -> [Outcome] {
  if letter > last { return [] }
  rest = calls_in_values(place, range, letter + 1, last)
  if meaning.truth_at(place, range, letter) is not :yes { return rest }
  calls_in(place.with_letter(letter), range.term) + rest
}

// The answers are those that the calls give, for as far as both lists go.
pub spec fn agree(answers: [Integer], calls: [Outcome]) -> Bool {
  every k in 0..min(answers.size, calls.size) { calls[k] == :value(answers[k].value()) }
}

// Some work, such as a term or the rest of one: the calls that it makes, and how it turns out.
pub spec data Work { calls: [Outcome], outcome: Outcome }

pub spec fn work_of(place: Place, term: Term) -> Work {
  Work { calls: calls_in(place, term), outcome: meaning.of_term(place, term) }
}

pub spec fn rest_of_call(
  place: Place,
  name: Text,
  arguments: [Integer],
  terms: [Term],
  next: Int,
) -> Work {
  before = meaning.values_of(arguments)
  Work {
    calls: calls_in_arguments(place, name, before, terms, next),
    outcome: meaning.of_arguments(place, name, before, terms, next),
  }
}

pub spec fn rest_of_chain(place: Place, total: Integer, links: [Link], next: Int) -> Work {
  Work {
    calls: calls_in_links(place, links, next),
    outcome: meaning.of_links(place, :value(total.value()), links, next),
  }
}

pub spec fn rest_of_extreme(
  place: Place,
  best: Integer,
  operator: Operator,
  others: [Term],
  next: Int,
) -> Work {
  Work {
    calls: calls_in_others(place, others, next),
    outcome: meaning.of_others(place, :value(best.value()), operator, others, next),
  }
}

pub spec fn work_of_range(place: Place, range: Range) -> Work {
  Work { calls: calls_in_range(place, range), outcome: meaning.of_range(place, range) }
}

pub spec fn rest_of_range(
  place: Place,
  total: Integer?,
  range: Range,
  letter: Int,
  last: Int,
) -> Work {
  before: Int? = if total is some(so_far) { so_far.value() } else { none }
  Work {
    calls: calls_in_values(place, range, letter, last),
    outcome: meaning.of_values(place, before, range, letter, last),
  }
}

pub spec fn finished(value: Integer) -> Work { Work { calls: [], outcome: :value(value.value()) } }

// If the `answers` were right, each call so far has used one, and the `rest` comes to the same.
pub spec fn Work.leaves(self, answers: [Integer], rest: Work, unused: [Integer]) -> Bool {
  used = answers.size - unused.size
  if agree(answers, @calls) {
    0 <= used <= @calls.size
      and unused == answers[used..]
      and rest.calls == @calls[used..]
      and rest.outcome == @outcome
  } else {
    true
  }
}

// If the `answers` were right, the next call turns out as `needed`, and nothing else stops it
// first.
pub spec fn Work.waits_for(self, answers: [Integer], needed: Outcome) -> Bool {
  if agree(answers, @calls) {
    answers.size < @calls.size
      and @calls[answers.size] == needed
      and (needed is :value(_) or @outcome == needed)
  } else {
    true
  }
}

pub spec fn Work.ends_as(self, answers: [Integer], outcome: Outcome) -> Bool {
  not agree(answers, @calls) or @outcome == outcome
}

// The work in a call's rule, whose own calls may nest `depth` deep.
pub spec fn work_in(definition: Definition, call: Call, depth: Size) -> Work {
  arguments = meaning.values_of(call.arguments)
  calls = match meaning.rule_for(definition, call.name, arguments) {
    :rule(position) =>
      calls_in(Place { definition, arguments, depth }, definition.rules[position].body)
    :nothing | :undecided(_) => []
  }

  Work { calls, outcome: meaning.of(definition, call, depth + 1) }
}

// Plain recursion takes this `step` too, once its first calls have given these `answers`.
pub spec fn is_right(
  definition: Definition,
  call: Call,
  answers: [Integer],
  step: Step,
  depth: Size,
) -> Bool {
  work = work_in(definition, call, depth)
  match step {
    :needs(next) => work.waits_for(answers, meaning.of(definition, next, depth))
    :gives(value) => work.ends_as(answers, :value(value.value()))
      and (answers.size >= work.calls.size or not agree(answers, work.calls))
    :stuck(obstacle) => work.ends_as(answers, :stuck(obstacle))
  }
}
