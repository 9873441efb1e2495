fn refusal(file: Str) -> Text {
  _ = read(file) catch e { return e.public_message() }
  "it was read"
}

fn whole(microdaltons: [Int]) -> List<Femtodaltons> { microdaltons.map(observed.from_microdaltons) }

test "daltons are read exactly" {
  expect read("799.359964\n0.000001\n1000000\n57.1")
    == whole([799_359_964, 1, 1_000_000_000_000, 57_100_000])
  expect read("\u{feff}# spot 4\r\n\r\n 2.5 \r\n2.5\r\n") == whole([2_500_000, 2_500_000])
}

test "a comment ends at a lone CR" {
  expect read("# spot 1\r1\r2\r" + "# spot 2\n3\n") == whole([1_000_000, 2_000_000, 3_000_000])
}

test "a line that isn't a mass is refused, and never rounded" {
  line = each("1.0000001", "1,5", "800.4 1200", "NaN", "mass", "99999999999999999999")
  expect refusal("1\n{line}") == "line 2: it isn't one number with at most 6 decimals"
}

test "a mass has to be in range" {
  expect refusal(each("0", "-1", "1000000.000001"))
    == "line 1: a mass has to be over 0 and at most 1000000 daltons"
}

test "a list has 1 to 100,000 masses" {
  expect refusal("# none\n") == "it has no masses"
  expect read("1\n".repeat(100_000)).size == 100_000
  expect refusal("1\n".repeat(100_001)) == "it can have at most 100000 masses"
}
