// What's written inside a box: the right side of its rule, with the call's numbers filled in.
import big { Integer }
import ./binding { Binding, grip_of }
import ./evaluate { Definition }
import ./formula { Call, Range, Term }
import ./labels

// `call` counts the rule's calls in the order that they're made. A call is usually one piece, which
// is drawn as a chip. One with calls in its arguments can't be named yet, so it runs from the first
// piece that has its number to the last.
pub data Piece { text: Text, is_chip: Bool = false, call: Size? = none }

// `calls` is how many calls the rule makes.
pub data Row { calls: Size, pieces: List<Piece> }

pub fn of(definition: Definition, call: Call) -> Row {
  // The run stops at a call whose rule can't be chosen, and the verdict says why.
  found = definition.find_rule(call) catch _ { none }
  rule = found else return Row { calls: 0, pieces: [Piece { text: "?" }] }

  var writer = Writer { definition, arguments: call.arguments }
  writer.add_term(definition.rules[rule].body)
  Row {
    calls: writer.calls,
    pieces: writer.pieces.map(piece => Piece { ..piece, text: piece.text.trim() }),
  }
}

type Writer {
  definition: read Definition,
  arguments: List<Integer>,
  pieces: List<Piece> = [],
  calls: Size = 0,
}

fn Writer.add(edit self, text: Str) {
  if @pieces.last() is some(last) and last.call is none {
    @pieces[@pieces.size - 1].text.add(text)
  } else {
    @pieces.push(Piece { text })
  }
}

// A range gets brackets if it would be looser than is `needed` here.
fn Writer.add_term(edit self, term: Term, needed: Binding = :sum) {
  match term {
    :number(number) => @add(labels.of_number(number))
    :argument(position) => {
      number = @arguments[position]
      @add(if number.negative { "({labels.of_number(number)})" } else { labels.of_number(number) })
    }
    :negated(inner) => {
      @add("−")
      @add_term(inner, :power)
    }
    :bracketed(inner) => @add_bracketed(inner)
    :chain(first, links) => {
      @add_term(first, grip_of(links[0].operator).left)
      for link in links {
        @add(" {link.operator.symbol} ")
        @add_term(link.operand, grip_of(link.operator).right)
      }
    }
    :extreme(operator, first, others) => {
      @add("{operator.symbol}(")
      @add_arguments([first] + others)
    }
    :call(name, arguments) => @add_call(name, arguments)
    :range(range) => @add_range(range, needed)
  }
}

fn Writer.add_bracketed(edit self, term: Term) {
  @add("(")
  @add_term(term)
  @add(")")
}

fn Writer.add_call(edit self, name: Str, arguments: [Term]) {
  first = @pieces.size
  @pieces.push(Piece { text: "{name}(" })
  @add_arguments(arguments)

  last = @pieces.size - 1
  @pieces[first].is_chip = first == last
  @pieces[first].call = @calls
  @pieces[last].call = @calls
  @calls += 1
}

fn Writer.add_arguments(edit self, arguments: [Term]) {
  for position, argument in arguments {
    if position > 0 { @add(", ") }
    @add_argument(argument)
  }

  @add(")")
}

// An argument that makes a call, or has no value as 1 / 0 hasn't, is left as it's written.
fn Writer.add_argument(edit self, argument: Term) {
  if @definition.value_given(argument, @arguments, []) is some(value) {
    @add(labels.of_number(value))
  } else {
    @add_term(argument)
  }
}

// `terms` has what the letters stand for in each term of a range. The list is cut short where the
// run would stop, at its ends or its `if`.
data Listing { terms: List<List<Integer>> = [], is_cut_short: Bool = false }

fn Writer.listing(self, range: Range) -> Listing {
  var listing = Listing {}
  values = @definition.values_in(range, @arguments) catch _ {
    return Listing { is_cut_short: true }
  }

  for step in 0..values.count {
    arguments = values.arguments_at(step, @arguments)
    passes = @definition.passes(range, arguments) catch _ {
      return Listing { ..listing, is_cut_short: true }
    }

    if passes { listing.terms.push(arguments) }
  }

  listing
}

fn Writer.add_range(edit self, range: Range, needed: Binding) {
  listing = @listing(range)
  if listing.terms.is_empty() and not listing.is_cut_short and range.kind is :sum | :product {
    return @add(if range.kind is :sum { "0" } else { "1" })
  }

  grip = grip_of(range.kind.operator)
  is_extreme = range.kind is :min | :max
  is_lone = not is_extreme and listing.terms.size + Int(listing.is_cut_short) == 1
  has_brackets = is_extreme or (not is_lone and grip.whole.is_looser_than(needed))
  joint: Text = if is_extreme { ", " } else { " {range.kind.operator.symbol} " }

  if is_extreme { @add(range.kind.name) }
  if has_brackets { @add("(") }
  for position, arguments in listing.terms {
    if position > 0 { @add(joint) }
    @add_range_term(range, arguments, if is_lone { needed } else { grip.right })
  }

  if listing.is_cut_short {
    @add(if listing.terms.is_empty() { "?" } else { "{joint}?" })
  }

  if has_brackets { @add(")") }
}

fn Writer.add_range_term(edit self, range: Range, arguments: [Integer], needed: Binding) {
  own = replace(edit @arguments, arguments)
  if range.kind is :min | :max {
    @add_argument(range.term)
  } else if binding.of(range.term).is_looser_than(needed) {
    @add_bracketed(range.term)
  } else {
    @add_term(range.term)
  }

  @arguments = own
}
