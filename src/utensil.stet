// The things that diners share.

pub table Kind | symbol: Str {
  fork         | "Ψ"
  spoon        | "φ"
  knife        | "†"
}

// No two utensils on a table have the same number, whatever their kinds.
pub data Utensil { kind: Kind, number: Int }

pub fn fork(number: Int) -> Utensil { Utensil { kind: :fork, number } }

pub fn Utensil.label(self) -> Text { "{@kind.symbol}{@number}" }
