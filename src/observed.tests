fn rounded(femtodaltons: i128) -> Int { Femtodaltons(femtodaltons).rounded() }

test "a mass is rounded to the nearest microdalton, and a half to the even one" {
  expect rounded(2_499_999_999) == 2 and rounded(2_500_000_000) == 2 and rounded(2_500_000_001) == 3
  expect rounded(3_499_999_999) == 3 and rounded(3_500_000_000) == 4 and rounded(3_500_000_001) == 4
}

test "whole microdaltons are left as they are" (mass: Int) {
  expect from_microdaltons(mass).rounded() == mass
}
