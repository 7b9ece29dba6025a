// Works on one call at a time. It never follows a call: it says which one it needs answered next.
import big { Integer }
import ./arithmetic { ArithmeticError, DigitLimit }
import ./formula { Call, Comparison, Condition, Pattern, Range, RangeKind, Rule, Term }
import ./lockstep { work_of, work_of_range }
import ./meaning { Place }

// All that a call's answer can depend on.
pub data Definition { rules: List<Rule>, max_digits: DigitLimit }

pub type Step = needs(Call) | gives(Integer) | stuck(Obstacle)
pub type Obstacle = no_rule | arithmetic(ArithmeticError)

// Rules are tried in this order, and from top to bottom within a rank. So a tutor can write the
// stopping cases before or after the general rule.
type Rank = only_numbers | special | general

// Says what `call` does next, once the first calls in its rule have given these `answers`.
pub fn Definition.next_step(self, call: Call, answers: [Integer]) -> Step {
  claim every depth: Size { lockstep.is_right(self, call, answers, result, depth) }

  @answer(call, answers) catch e {
    match e {
      Unanswered(unanswered) => :needs(unanswered.call)
      NoRule(_) => :stuck(:no_rule)
      ArithmeticError(error) => :stuck(:arithmetic(error))
    }
  }
}

type Unanswered { call: Call }
type NoRule {}

fn Definition.answer(self, call: Call, answers: [Integer]) -> Step {
  rule = @rules[@find_rule(call) else fail NoRule {}]
  var scope = Scope { definition: self, arguments: call.arguments, answers }
  :gives(scope.value(rule.body))
}

// Returns the position of the rule that applies to `call`. Fails if a condition can't be worked
// out.
pub fn Definition.find_rule(self, call: Call) -> Size? {
  spec arguments = meaning.values_of(call.arguments)
  spec choice = meaning.rule_for(self, call.name, arguments)
  claim if succeeds {
    if result is some(position) { choice == :rule(position) } else { choice is :nothing }
  }

  claim if fails error { choice == :undecided(:stuck(:arithmetic(error))) }

  for round, rank in Rank.all {
    for position, rule in @rules {
      invariant choice == meaning.rule_from(self, call.name, arguments, round, position)

      if rank_of(rule) != rank or not matches(rule, call) { continue }
      condition = rule.condition else return position
      if @holds(condition, call.arguments) { return position }
    }
  }

  none
}

fn rank_of(rule: Rule) -> Rank {
  claim Int(result) == meaning.round_of(rule)

  if rule.patterns.all(pattern => pattern is :exactly(_)) { return :only_numbers }
  if rule.is_general() { :general } else { :special }
}

fn matches(rule: Rule, call: Call) -> Bool {
  claim result == meaning.fits(rule, call.name, meaning.values_of(call.arguments))

  if rule.name != call.name or rule.patterns.size != call.arguments.size { return false }
  for position, pattern in rule.patterns {
    proof if pattern is :exactly(number) { call.arguments[position].equals_by_value(number) }
    proof if pattern is :same_as(earlier) and earlier < call.arguments.size {
      call.arguments[position].equals_by_value(call.arguments[earlier])
    }

    fits = match pattern {
      :exactly(number) => call.arguments[position] == number
      :anything => true
      :same_as(earlier) => call.arguments[position] == call.arguments[earlier]
    }

    if not fits { return false }
  }

  true
}

fn Definition.holds(self, condition: Condition, arguments: [Integer]) -> Bool {
  spec truth = meaning.any_holds(@place(arguments), condition.alternatives, 0)
  claim if succeeds {
    truth == if result { :yes } else { :no }
  }

  claim if fails error { truth == :undecided(:stuck(:arithmetic(error))) }

  for comparisons in condition.alternatives {
    if @are_true(comparisons, arguments) { return true }
  }

  false
}

fn Definition.are_true(self, comparisons: [Comparison], arguments: [Integer]) -> Bool {
  spec truth = meaning.all_hold(@place(arguments), comparisons, 0)
  claim if succeeds {
    truth == if result { :yes } else { :no }
  }

  claim if fails error { truth == :undecided(:stuck(:arithmetic(error))) }

  for comparison in comparisons {
    if not @is_true(comparison, arguments) { return false }
  }

  true
}

fn Definition.is_true(self, comparison: Comparison, arguments: [Integer]) -> Bool {
  order =
    @plain_value(comparison.left, arguments).compare(@plain_value(comparison.right, arguments))
  match comparison.relation {
    :less => order < 0
    :at_most => order <= 0
    :equal => order == 0
    :unequal => order != 0
    :at_least => order >= 0
    :greater => order > 0
  }
}

// Works out a part of a rule that makes no calls. Its letters stand for the `arguments`.
pub fn Definition.plain_value(self, term: Term, arguments: [Integer]) -> Integer {
  spec outcome = meaning.of_term(@place(arguments), term)
  claim if succeeds { outcome == :value(result.value()) }
  claim if fails error { outcome == :stuck(:arithmetic(error)) }

  var scope = Scope { definition: self, arguments, answers: [] }
  scope.value(term) catch Unanswered(_) { panic("the term makes a call") }
}

// Works out a part of a rule whose calls have given these `answers`. Returns none if it's stuck, or
// needs another.
pub fn Definition.value_given(
  self,
  term: Term,
  arguments: [Integer],
  answers: [Integer],
) -> Integer? {
  var scope = Scope { definition: self, arguments, answers }
  scope.value(term) catch _ { none }
}

spec fn Definition.place(self, arguments: [Integer]) -> Place {
  Place { definition: self, arguments: meaning.values_of(arguments), depth: 0 }
}

// `answers` has those that haven't been used yet. Calls use them from left to right, and a call in
// the arguments of another comes before it.
data Scope { definition: read Definition, arguments: [Integer], answers: [Integer] }

spec fn Scope.place(self, depth: Size) -> Place {
  Place { definition: @definition, arguments: meaning.values_of(@arguments), depth }
}

fn Scope.value(edit self, term: Term) -> Integer {
  spec start = old self
  claim @definition == start.definition and @arguments == start.arguments
  claim if succeeds {
    every depth: Size {
      work_of(start.place(depth), term).leaves(start.answers, lockstep.finished(result), @answers)
    }
  }

  claim if fails Unanswered(next) {
    every depth: Size {
      work_of(start.place(depth), term)
        .waits_for(start.answers, meaning.of(start.definition, next.call, depth))
    }
  }

  claim if fails ArithmeticError(error) {
    every depth: Size {
      work_of(start.place(depth), term).ends_as(start.answers, :stuck(:arithmetic(error)))
    }
  }

  match term {
    :number(number) => number
    :argument(position) => @arguments[position]
    :negated(inner) => @value(inner).neg()
    :bracketed(inner) => @value(inner)
    :call(name, terms) => {
      var arguments = List<Integer>()
      for next, argument in terms {
        invariant @definition == start.definition and @arguments == start.arguments
        invariant every depth: Size {
          work_of(start.place(depth), term).leaves(
            start.answers,
            lockstep.rest_of_call(start.place(depth), name, arguments, terms, next),
            @answers,
          )
        }

        arguments.push(@value(argument))
      }

      answer: Integer = @answers.first() else fail Unanswered { call: Call { name, arguments } }
      @answers = @answers[1..]
      answer
    }
    :chain(first, links) => {
      var total = @value(first)
      for next, link in links {
        invariant @definition == start.definition and @arguments == start.arguments
        invariant every depth: Size {
          work_of(start.place(depth), term).leaves(
            start.answers,
            lockstep.rest_of_chain(start.place(depth), total, links, next),
            @answers,
          )
        }

        total = link.operator.apply(total, @value(link.operand), @definition.max_digits)
      }

      total
    }
    :extreme(operator, first, others) => {
      var best = @value(first)
      for next, other in others {
        invariant @definition == start.definition and @arguments == start.arguments
        invariant every depth: Size {
          work_of(start.place(depth), term).leaves(
            start.answers,
            lockstep.rest_of_extreme(start.place(depth), best, operator, others, next),
            @answers,
          )
        }

        best = operator.apply(best, @value(other), @definition.max_digits)
      }

      best
    }
    :range(range) => @range_value(range)
  }
}

fn Scope.range_value(edit self, range: Range) -> Integer {
  spec start = old self
  claim @definition == start.definition and @arguments == start.arguments
  claim if succeeds {
    every depth: Size {
      work_of_range(start.place(depth), range)
        .leaves(start.answers, lockstep.finished(result), @answers)
    }
  }

  claim if fails Unanswered(next) {
    every depth: Size {
      work_of_range(start.place(depth), range)
        .waits_for(start.answers, meaning.of(start.definition, next.call, depth))
    }
  }

  claim if fails ArithmeticError(error) {
    every depth: Size {
      work_of_range(start.place(depth), range).ends_as(start.answers, :stuck(:arithmetic(error)))
    }
  }

  values = @definition.values_in(range, @arguments)
  spec first = values.first.value()

  // The first term isn't added to 0, just as it wouldn't be by hand, so it meets no digit limit.
  var total: Integer? = none
  for step in 0..values.count {
    invariant @definition == start.definition and @arguments == start.arguments
    invariant every depth: Size {
      work_of_range(start.place(depth), range).leaves(
        start.answers,
        lockstep.rest_of_range(
          start.place(depth),
          total,
          range,
          first + step,
          first + values.count - 1,
        ),
        @answers,
      )
    }

    arguments = values.arguments_at(step, @arguments)
    if not @definition.passes(range, arguments) { continue }
    var inner = Scope { definition: @definition, arguments, answers: @answers }
    total = @definition.combine(total, range.kind, inner.value(range.term))
    @answers = @answers[@answers.size - inner.answers.size..]
  }

  total else of_nothing(range.kind)
}

const most_values = 1000

// What a range's letter goes through, before any `if`.
pub data Values { first: Integer, count: Size }

pub fn Definition.values_in(self, range: Range, arguments: [Integer]) -> Values {
  first = @plain_value(range.first, arguments)
  count = @plain_value(range.last, arguments).sub(first).add_int(1)
  if count.negative { return Values { first, count: 0 } }
  small = count.to_int() else fail ArithmeticError.too_many_values
  if small > most_values { fail ArithmeticError.too_many_values }
  Values { first, count: small }
}

// Puts the letter's value after the call's own `arguments`.
pub fn Values.arguments_at(self, step: Size, arguments: [Integer]) -> List<Integer> {
  claim meaning.values_of(result) == meaning.values_of(arguments) + [@first.value() + step]

  arguments + [@first.add_int(step)]
}

pub fn Definition.passes(self, range: Range, arguments: [Integer]) -> Bool {
  @holds(range.condition else return true, arguments)
}

// Takes one more term into a range's running result.
pub fn Definition.combine(self, total: Integer?, kind: RangeKind, take term: Integer) -> Integer {
  kind.operator.apply(total else return term, term, @max_digits)
}

fn of_nothing(kind: RangeKind) -> Integer {
  match kind {
    :sum => Integer.from_int(0)
    :product => Integer.from_int(1)
    :min => fail ArithmeticError.min_of_nothing
    :max => fail ArithmeticError.max_of_nothing
  }
}
