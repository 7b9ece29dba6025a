// What's written inside a box: the right side of its rule, with the call's numbers filled in.
import big { Integer }
import ./binding { Binding, grip_of }
import ./evaluate { Definition }
import ./formula { Call, Range, Term }
import ./labels

const most_terms = 8  // of a range, counting any running result

// A piece that's equal to one in the box's earlier row is that same piece, and stays on the stage.
pub data Piece { text: Text, kind: Kind }

// A rule's calls are numbered in the order that they're made. One with calls in its arguments can't
// be named yet, so it runs from its `call_opening` to its `call_closing`.
pub type Kind =
  | symbols(SymbolsId)
  | call(number: Size)
  | call_opening(number: Size)
  | call_closing(number: Size, SymbolsId)
  | answer(number: Size)
  | running_result

// Tells symbols that read alike apart, such as one + from the next. It's the number of calls that
// come before them, since that doesn't change when earlier terms fold.
pub type SymbolsId = Size

// A chip is drawn on a card.
pub fn Piece.is_chip(self) -> Bool { @kind is :call(_) or @is_result() }

pub fn Piece.is_result(self) -> Bool { @kind is :answer(_) | :running_result }

pub fn Piece.call_number(self) -> Size? {
  match @kind {
    :call(number) | :call_opening(number) | :call_closing(number, _) | :answer(number) => number
    :symbols(_) | :running_result => none
  }
}

// The calls that a range makes. Those from `first_unseen` on are still behind its `…`.
pub data RangeCalls { first: Size, first_unseen: Size, end: Size }

// The rule makes `total_calls`, of which `answered` are done. `folded` is how many terms are in
// running results.
pub data Row {
  total_calls: Size = 0,
  answered: Size = 0,
  pieces: List<Piece> = [],
  ranges: List<RangeCalls> = [],
  folded: Size = 0,
}

pub fn Row.calls_seen(self) -> Int {
  @total_calls - @ranges.sum(range => range.end - range.first_unseen)
}

// Returns the row as its box opens. With `answers`, it's the row once the first calls have given
// them, and all the terms that are finished have folded.
pub fn of(definition: Definition, call: Call, answers: [Integer]? = none) -> Row {
  // The run stops at a call whose rule can't be chosen, and the verdict says why.
  found = definition.find_rule(call) catch _ { none }
  rule = found else return Row { pieces: [Piece { text: "?", kind: :symbols(0) }] }

  var writer = Writer { definition, arguments: call.arguments, answers }
  writer.add_term(definition.rules[rule].body)
  Row {
    total_calls: writer.next_call,
    answered: answers?.size else 0,
    pieces: writer.pieces.map(piece => Piece { ..piece, text: piece.text.trim() }),
    ranges: writer.ranges,
    folded: writer.folded,
  }
}

type Writer {
  definition: read Definition,
  arguments: List<Integer>,
  answers: [Integer]? = none,
  pieces: List<Piece> = [],
  next_call: Size = 0,
  ranges: List<RangeCalls> = [],
  folded: Size = 0,
}

fn Writer.add(edit self, text: Str) {
  if edit @pieces.last() is some(last) and last.kind is :symbols(_) {
    last.text.add(text)
  } else {
    @start_symbols(text)
  }
}

fn Writer.start_symbols(edit self, take text: Text) {
  @pieces.push(Piece { text, kind: :symbols(@next_call) })
}

fn Writer.add_result(edit self, value: Integer, kind: Kind) {
  @pieces.push(Piece { text: labels.of_number(value), kind })
}

// A range gets brackets if it would be looser than is `needed` here.
fn Writer.add_term(edit self, term: Term, needed: Binding = :sum) {
  match term {
    :number(number) => @add(labels.of_number(number))
    :argument(position) => {
      number = @arguments[position]
      @add(if number.negative { "({labels.of_number(number)})" } else { labels.of_number(number) })
    }
    :negated(inner) => {
      @add("−")
      @add_term(inner, :power)
    }
    :bracketed(inner) => @add_bracketed(inner)
    :chain(first, links) => {
      @add_term(first, grip_of(links[0].operator).left)
      for link in links {
        @add(" {link.operator.symbol} ")
        @add_term(link.operand, grip_of(link.operator).right)
      }
    }
    :extreme(operator, first, others) => {
      @add("{operator.symbol}(")
      @add_arguments([first] + others)
    }
    :call(name, arguments) => @add_call(name, arguments)
    :range(range) => @add_range(range, needed)
  }
}

fn Writer.add_bracketed(edit self, term: Term) {
  @add("(")
  @add_term(term)
  @add(")")
}

fn Writer.add_call(edit self, name: Str, arguments: [Term]) {
  first = @pieces.size
  @start_symbols("{name}(")
  @add_arguments(arguments)
  last = @pieces.size - 1

  if @answers?.get(@next_call) is some(answer) {
    @pieces.truncate(first)
    @add_result(answer, :answer(@next_call))
  } else if first == last {
    @pieces[first].kind = :call(@next_call)
  } else {
    :symbols(id) = @pieces[last].kind else panic("a call ends with a bracket")
    @pieces[first].kind = :call_opening(@next_call)
    @pieces[last].kind = :call_closing(@next_call, id)
  }

  @next_call += 1
}

fn Writer.add_arguments(edit self, arguments: [Term]) {
  for position, argument in arguments {
    if position > 0 { @add(", ") }
    @add_argument(argument)
  }

  @add(")")
}

// An argument that makes a call, or has no value as 1 / 0 hasn't, is left as it's written.
fn Writer.add_argument(edit self, argument: Term) {
  if @definition.value_given(argument, @arguments, []) is some(value) {
    @add(labels.of_number(value))
  } else {
    @add_term(argument)
  }
}

// `terms` has what the letters stand for in each term of a range. The list is cut short where the
// run would stop, at its ends or its `if`.
data Listing { terms: List<List<Integer>> = [], is_cut_short: Bool = false }

fn Writer.listing(self, range: Range) -> Listing {
  var listing = Listing {}
  values = @definition.values_in(range, @arguments) catch _ {
    return Listing { is_cut_short: true }
  }

  for step in 0..values.count {
    arguments = values.arguments_at(step, @arguments)
    passes = @definition.passes(range, arguments) catch _ {
      return Listing { ..listing, is_cut_short: true }
    }

    if passes { listing.terms.push(arguments) }
  }

  listing
}

fn Writer.add_range(edit self, range: Range, needed: Binding) {
  listing = @listing(range)
  if listing.terms.is_empty() and not listing.is_cut_short and range.kind is :sum | :product {
    return @add(if range.kind is :sum { "0" } else { "1" })
  }

  grip = grip_of(range.kind.operator)
  is_extreme = range.kind is :min | :max
  is_lone = not is_extreme and listing.terms.size + Int(listing.is_cut_short) == 1
  has_brackets = is_extreme or (not is_lone and grip.whole.is_looser_than(needed))

  if is_extreme { @add(range.kind.name) }
  if has_brackets { @add("(") }
  @add_range_terms(range, listing, if is_lone { needed } else { grip.right })
  if has_brackets { @add(")") }
}

// Writes any running result, the next few terms, and a sign for any that are left.
fn Writer.add_range_terms(edit self, range: Range, listing: Listing, needed: Binding) {
  (terms, first_call) = (listing.terms, @next_call)
  calls_each = @calls_in_each(range, terms)
  fold = if terms.size > most_terms { @fold(range, terms, calls_each) } else { Fold {} }
  if fold.total is some(total) { @add_result(total, :running_result) }
  @folded += fold.terms
  @next_call += fold.terms * calls_each

  joint: Text = if range.kind is :min | :max { ", " } else { " {range.kind.operator.symbol} " }
  end = min(fold.terms + most_terms - Int(fold.total is not none), terms.size)
  for position in fold.terms..end {
    if position > 0 { @add(joint) }
    @add_range_term(range, terms[position], needed)
  }

  if end < terms.size or listing.is_cut_short {
    if end > 0 { @add(joint) }
    @add(if end < terms.size { "…" } else { "?" })
  }

  end_call = first_call + terms.size * calls_each
  @ranges.push(RangeCalls { first: first_call, first_unseen: @next_call, end: end_call })
  @next_call = end_call
}

// A term has no range in it, so it makes as many calls for one value as for any other.
fn Writer.calls_in_each(self, range: Range, terms: [List<Integer>]) -> Size {
  var trial = Writer { definition: @definition, arguments: terms.first() else return 0 }
  trial.add_term(range.term)
  trial.next_call
}

// How many of a range's first terms are finished, and what they come to.
data Fold { terms: Size = 0, total: Integer? = none }

// A term that stops the run isn't finished, so it stays in view.
fn Writer.fold(self, range: Range, terms: [List<Integer>], calls_each: Size) -> Fold {
  var fold = Fold {}
  answers = @answers else return fold
  if answers.size < @next_call { return fold }
  for position, arguments in terms {
    own_answers = answers[@next_call + position * calls_each..]
    value = @definition.value_given(range.term, arguments, own_answers) else break
    total = @definition.combine(fold.total, range.kind, value) catch _ { break }
    fold = Fold { terms: position + 1, total }
  }

  fold
}

fn Writer.add_range_term(edit self, range: Range, arguments: [Integer], needed: Binding) {
  own = replace(edit @arguments, arguments)
  if range.kind is :min | :max {
    @add_argument(range.term)
  } else if binding.of(range.term).is_looser_than(needed) {
    @add_bracketed(range.term)
  } else {
    @add_term(range.term)
  }

  @arguments = own
}
