// What a molecule is made of.

// Hydrogen isn't here, since it's never drawn.
pub table Element | symbol: Str {
  carbon          | "C"
}

// 1 for a single bond, 2 for a double and 3 for a triple.
pub type Order = Int where 1 <= it <= 3
