fn labels_of(text: Str) -> List<Text> { labels(read_list(text, 3)) }

// Returns the modification that the list is refused for.
fn refused(text: Str) -> Text? {
  _ = read_list(text, 3) catch e { return at_fault(e) }
  none
}

expect labels_of(" YTS+79.966331 ,Q-17.026549,C+57.0214640")
  == ["YTS+79.966331", "Q-17.026549", "C+57.021464"]

expect labels_of("G-50,N+5000,A-.000001") == ["G-50.000000", "N+5000.000000", "A-0.000001"]
expect labels_of("I+1,J+2,L+5e1") == ["I+1.000000", "J+2.000000", "L+50.000000"]
expect labels_of("").is_empty() and labels_of("  ").is_empty()

test "a modification is letters, one sign and a shift that's in range" {
  mistakes = [
    "", "C", "C+", "+1", "C1", "C++1", "C+-1", "C +1", "C+ 1", "C+1 M+1", "C+1x", "C+0", "C-0.0",
    "C+5000.000001", "C-50.000001", "C+0.0000001", "C+1e999", "Cm+1", "B+1", "X+1", "Z+1", "*+1",
  ]

  wrong = each(mistakes)
  expect refused("W+1,{wrong}") == some(wrong)
}

expect refused("M+16,CM+32") == some("CM+32") and refused("STS+1") == some("STS+1")
expect refused("A+1,D+1,E+1") is none and refused("A+1,D+1,E+1,F+1") == some("F+1")

test "a modification reads back from its label" (first: Residue, second: Residue, shift: Shift) {
  modification = Modification { targets: [first, second], shift }
  if first == second or first.mass is none or second.mass is none {
    expect refused(modification.label()) == some(modification.label())
  } else {
    expect read_list(modification.label(), 1) == [modification]
  }
}
