// A recursive formula, as the tutor typed it.
import big { Integer }
import ./arithmetic { Operator }

pub data Formula { title: Text?, rules: List<Rule>, question: Call }

pub data Call { name: Text, arguments: List<Integer> }

// One line of the definition, such as `ways(n) = 1 if n < 2`. `text` is how it was typed.
pub data Rule { text: Text, name: Text, patterns: List<Pattern>, condition: Condition?, body: Term }

// What an argument has to be. `same_as` is a letter that's written again, as in `choose(n, n)`.
pub type Pattern = exactly(Integer) | anything | same_as(Size)

// It holds if all the comparisons of any one alternative do.
pub data Condition { alternatives: List<List<Comparison>> }

pub data Comparison { left: Term, relation: Relation, right: Term }
pub type Relation = less | at_most | equal | unequal | at_least | greater

pub type Term =
  | number(Integer)
  | argument(Size)
  | call(Text, List<Term>)
  | negated(Term)
  | bracketed(Term)
  | chain(Term, List<Link>)              // This is worked out from left to right.
  | extreme(Operator, Term, List<Term>)  // This is min or max.
  | range(Range)

pub data Link { operator: Operator, operand: Term }

// This is `sum(term for k = first to last if condition)`, or another kind. In its term and its
// condition, the letter is one more argument, after the call's own.
pub data Range { kind: RangeKind, term: Term, first: Term, last: Term, condition: Condition? }

pub table RangeKind | operator: Operator {
  sum               | :add
  product           | :multiply
  min               | :min
  max               | :max
}

// The general rule has only different letters and no condition, and is tried last.
pub fn Rule.is_general(self) -> Bool {
  @condition is none and @patterns.all(pattern => pattern is :anything)
}

pub fn Term.has_calls(self) -> Bool {
  match self {
    :number(_) | :argument(_) => false
    :call(_, _) => true
    :negated(inner) | :bracketed(inner) => inner.has_calls()
    :chain(first, links) => first.has_calls() or links.any(link => link.operand.has_calls())
    :extreme(_, first, others) => first.has_calls() or others.any(other => other.has_calls())
    :range(range) => range.term.has_calls()
  }
}

pub fn Call.text(self) -> Text {
  "{@name}({@arguments.map(argument => argument.decimal()).join(", ")})"
}
