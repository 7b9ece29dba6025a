// What's written inside a box: the right side of its rule, with the call's numbers filled in.
import big { Integer }
import ./binding { Binding, grip_of }
import ./evaluate { Definition }
import ./formula { Call, Range, Term }
import ./labels

const most_terms = 8  // of a range, counting any running result

// `call` counts the rule's calls in the order that they're made. A call is usually one piece, which
// is drawn as a chip. One with calls in its arguments can't be named yet, so it runs from the first
// piece that has its number to the last.
pub data Piece {
  text: Text,
  is_chip: Bool = false,
  call: Size? = none,
  is_answer: Bool = false,  // a chip with a call's answer, or with a running result
  calls_before: Size = 0,   // This tells plain pieces apart, such as one + from the next.
}

// The calls that a range makes. Those from `first_unseen` on are still behind its `…`.
pub data RangeCalls { first: Size, first_unseen: Size, end: Size }

// `calls` is how many calls the rule makes, and `answered` is how many of them are done. `folded`
// is how many terms are in running results.
pub data Row {
  calls: Size = 0,
  answered: Size = 0,
  pieces: List<Piece> = [],
  ranges: List<RangeCalls> = [],
  folded: Size = 0,
}

pub fn Row.calls_seen(self) -> Int {
  @calls - @ranges.sum(range => range.end - range.first_unseen)
}

// Returns the row as its box opens. With `answers`, it's the row once the first calls have given
// them, and all the terms that are finished have folded.
pub fn of(definition: Definition, call: Call, answers: [Integer]? = none) -> Row {
  // The run stops at a call whose rule can't be chosen, and the verdict says why.
  found = definition.find_rule(call) catch _ { none }
  rule = found else return Row { pieces: [Piece { text: "?" }] }

  var writer = Writer { definition, arguments: call.arguments, answers }
  writer.add_term(definition.rules[rule].body)
  Row {
    calls: writer.calls,
    answered: answers?.size else 0,
    pieces: writer.pieces.map(piece => Piece { ..piece, text: piece.text.trim() }),
    ranges: writer.ranges,
    folded: writer.folded,
  }
}

type Writer {
  definition: read Definition,
  arguments: List<Integer>,
  answers: [Integer]? = none,
  pieces: List<Piece> = [],
  calls: Size = 0,
  ranges: List<RangeCalls> = [],
  folded: Size = 0,
}

fn Writer.add(edit self, text: Str) {
  if @pieces.last() is some(last) and last.call is none and not last.is_chip {
    @pieces[@pieces.size - 1].text.add(text)
  } else {
    @pieces.push(Piece { text, calls_before: @calls })
  }
}

fn Writer.add_answer(edit self, answer: Integer, call: Size?) {
  @pieces.push(Piece { text: labels.of_number(answer), is_chip: true, call, is_answer: true })
}

// A range gets brackets if it would be looser than is `needed` here.
fn Writer.add_term(edit self, term: Term, needed: Binding = :sum) {
  match term {
    :number(number) => @add(labels.of_number(number))
    :argument(position) => {
      number = @arguments[position]
      @add(if number.negative { "({labels.of_number(number)})" } else { labels.of_number(number) })
    }
    :negated(inner) => {
      @add("−")
      @add_term(inner, :power)
    }
    :bracketed(inner) => @add_bracketed(inner)
    :chain(first, links) => {
      @add_term(first, grip_of(links[0].operator).left)
      for link in links {
        @add(" {link.operator.symbol} ")
        @add_term(link.operand, grip_of(link.operator).right)
      }
    }
    :extreme(operator, first, others) => {
      @add("{operator.symbol}(")
      @add_arguments([first] + others)
    }
    :call(name, arguments) => @add_call(name, arguments)
    :range(range) => @add_range(range, needed)
  }
}

fn Writer.add_bracketed(edit self, term: Term) {
  @add("(")
  @add_term(term)
  @add(")")
}

fn Writer.add_call(edit self, name: Str, arguments: [Term]) {
  first = @pieces.size
  @pieces.push(Piece { text: "{name}(" })
  @add_arguments(arguments)

  if @answers?.get(@calls) is some(answer) {
    @pieces.truncate(first)
    @add_answer(answer, @calls)
  } else {
    last = @pieces.size - 1
    @pieces[first].is_chip = first == last
    @pieces[first].call = @calls
    @pieces[last].call = @calls
  }

  @calls += 1
}

fn Writer.add_arguments(edit self, arguments: [Term]) {
  for position, argument in arguments {
    if position > 0 { @add(", ") }
    @add_argument(argument)
  }

  @add(")")
}

// An argument that makes a call, or has no value as 1 / 0 hasn't, is left as it's written.
fn Writer.add_argument(edit self, argument: Term) {
  if @definition.value_given(argument, @arguments, []) is some(value) {
    @add(labels.of_number(value))
  } else {
    @add_term(argument)
  }
}

// `terms` has what the letters stand for in each term of a range. The list is cut short where the
// run would stop, at its ends or its `if`.
data Listing { terms: List<List<Integer>> = [], is_cut_short: Bool = false }

fn Writer.listing(self, range: Range) -> Listing {
  var listing = Listing {}
  values = @definition.values_in(range, @arguments) catch _ {
    return Listing { is_cut_short: true }
  }

  for step in 0..values.count {
    arguments = values.arguments_at(step, @arguments)
    passes = @definition.passes(range, arguments) catch _ {
      return Listing { ..listing, is_cut_short: true }
    }

    if passes { listing.terms.push(arguments) }
  }

  listing
}

fn Writer.add_range(edit self, range: Range, needed: Binding) {
  listing = @listing(range)
  if listing.terms.is_empty() and not listing.is_cut_short and range.kind is :sum | :product {
    return @add(if range.kind is :sum { "0" } else { "1" })
  }

  grip = grip_of(range.kind.operator)
  is_extreme = range.kind is :min | :max
  is_lone = not is_extreme and listing.terms.size + Int(listing.is_cut_short) == 1
  has_brackets = is_extreme or (not is_lone and grip.whole.is_looser_than(needed))

  if is_extreme { @add(range.kind.name) }
  if has_brackets { @add("(") }
  @add_range_terms(range, listing, if is_lone { needed } else { grip.right })
  if has_brackets { @add(")") }
}

// Writes any running result, the next few terms, and a sign for any that are left.
fn Writer.add_range_terms(edit self, range: Range, listing: Listing, needed: Binding) {
  (terms, first_call) = (listing.terms, @calls)
  calls_each = @calls_in_each(range, terms)
  fold = if terms.size > most_terms { @fold(range, terms, calls_each) } else { Fold {} }
  if fold.total is some(total) { @add_answer(total, none) }
  @folded += fold.terms
  @calls += fold.terms * calls_each

  joint: Text = if range.kind is :min | :max { ", " } else { " {range.kind.operator.symbol} " }
  end = min(fold.terms + most_terms - Int(fold.total is not none), terms.size)
  for position in fold.terms..end {
    if position > 0 { @add(joint) }
    @add_range_term(range, terms[position], needed)
  }

  if end < terms.size or listing.is_cut_short {
    if end > 0 { @add(joint) }
    @add(if end < terms.size { "…" } else { "?" })
  }

  end_call = first_call + terms.size * calls_each
  @ranges.push(RangeCalls { first: first_call, first_unseen: @calls, end: end_call })
  @calls = end_call
}

// A term has no range in it, so it makes as many calls for one value as for any other.
fn Writer.calls_in_each(self, range: Range, terms: [List<Integer>]) -> Size {
  var trial = Writer { definition: @definition, arguments: terms.first() else return 0 }
  trial.add_term(range.term)
  trial.calls
}

// How many of a range's first terms are finished, and what they come to.
data Fold { terms: Size = 0, total: Integer? = none }

// A term that stops the run isn't finished, so it stays in view.
fn Writer.fold(self, range: Range, terms: [List<Integer>], calls_each: Size) -> Fold {
  var fold = Fold {}
  answers = @answers else return fold
  if answers.size < @calls { return fold }
  for position, arguments in terms {
    own_answers = answers[@calls + position * calls_each..]
    value = @definition.value_given(range.term, arguments, own_answers) else break
    total = @definition.combine(fold.total, range.kind, value) catch _ { break }
    fold = Fold { terms: position + 1, total }
  }

  fold
}

fn Writer.add_range_term(edit self, range: Range, arguments: [Integer], needed: Binding) {
  own = replace(edit @arguments, arguments)
  if range.kind is :min | :max {
    @add_argument(range.term)
  } else if binding.of(range.term).is_looser_than(needed) {
    @add_bracketed(range.term)
  } else {
    @add_term(range.term)
  }

  @arguments = own
}
