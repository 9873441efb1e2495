fn rows_in_parts(rows: Str, max_bytes: Size) -> List<Text> {
  file = "head\n{rows}"
  split(file, 5, max_bytes).map(part => Text(file[part.start..part.end]))
}

test "each part takes as many whole lines as fit" {
  expect rows_in_parts("a\nbb\nc\n", 7) == ["a\nbb\nc\n"]
  expect rows_in_parts("a\nbb\nc\n", 6) == ["a\nbb\n", "c\n"]
  expect rows_in_parts("a\nbb\nc\n", 5) == ["a\nbb\n", "c\n"]
  expect rows_in_parts("a\nbb\nc\n", 3) == ["a\n", "bb\n", "c\n"]
}

test "a line that's too long gets a part to itself, and no part is empty" {
  expect rows_in_parts("a\nlong\nb\nc\n", 4) == ["a\n", "long\n", "b\nc\n"]
  expect rows_in_parts("long\nlonger\n", 4) == ["long\n", "longer\n"]
  expect rows_in_parts("long\n", 4) == ["long\n"]
}

expect rows_in_parts("", 3) == [""]
