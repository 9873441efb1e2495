// An observed mass, exactly as it was written. It's only rounded to be shown.

// An attodalton is the eighteenth decimal of a dalton, and a trillionth of a microdalton.
pub type Attodaltons = distinct i128

const per_microdalton = 1_000_000_000_000

pub fn from_microdaltons(mass: Int) -> Attodaltons { Attodaltons(i128(mass) * per_microdalton) }

// The nearest number of microdaltons, or the even one if two are as near.
pub spec fn nearest(mass: Attodaltons) -> Int {
  (below, rest) = (i128(mass).floor_div(1_000_000_000_000), i128(mass).floor_mod(1_000_000_000_000))
  if rest < 500_000_000_000 or (rest == 500_000_000_000 and below % 2 == 0) {
    below
  } else {
    below + 1
  }
}

pub fn Attodaltons.rounded(self) -> Int {
  claim result == nearest(self)

  // It never moves by more than half a microdalton, so a mass with six decimals doesn't move.
  claim -500_000_000_000 <= result * 1_000_000_000_000 - i128(self) <= 500_000_000_000

  Int(i128(self).div_round(per_microdalton, :half_even) else never)
}
