// How tightly arithmetic holds together when it's read. The tutor's own brackets are kept, so this
// is only needed where a range is written out.
import ./arithmetic { Operator }
import ./formula { Term }

// These go from the loosest. A `quotient` has a division or a remainder among its factors, so it
// can't follow a × as a `product` can: 3 × 1 // 2 isn't 3 × (1 // 2). A minus sign binds as a
// `power`.
pub type Binding = sum | quotient | product | power | atom

pub fn Binding.is_looser_than(self, needed: Binding) -> Bool { Int(self) < Int(needed) }

// `left` and `right` are the loosest operands that need no brackets.
pub data Grip { left: Binding, whole: Binding, right: Binding }

pub table grip_of(operator: Operator) -> Grip {
  :add                                   => Grip { left: :sum, whole: :sum, right: :sum }
  :subtract                              => Grip { left: :sum, whole: :sum, right: :quotient }
  :multiply                              => Grip { left: :quotient, whole: :product, right: :product }
  :divide or :floor_divide or :remainder => Grip { left: :quotient, whole: :quotient, right: :power }
  :power                                 => Grip { left: :atom, whole: :power, right: :power }
  :min or :max                           => Grip { left: :sum, whole: :atom, right: :sum }
}

pub fn of(term: Term) -> Binding {
  match term {
    :chain(_, links) => links.map(link => grip_of(link.operator).whole).min_by(whole => Int(whole))
      else panic("a chain has a link")
    :negated(_) => :power
    :number(_) | :argument(_) | :call(_, _) | :bracketed(_) | :extreme(_, _, _) => :atom
    :range(_) => panic("a range is never inside another")
  }
}
