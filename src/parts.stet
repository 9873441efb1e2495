// Splits a CSV file's rows into parts that each fit in an email.

pub data Part { start: Size, end: Size }

// Splits `file[from..]` at the ends of lines, none of which may be longer than `max_bytes`. If it's
// empty, there's still one part.
pub fn split(file: [u8], from: Size, max_bytes: Size) -> List<Part> {
  require from <= file.size

  // Every byte is in exactly one part, and no line is cut in two.
  claim result.size >= 1 and result[0].start == from and result[result.size - 1].end == file.size
  claim every i in 1..result.size {
    result[i].start == result[i - 1].end and file.get(result[i].start - 1) == some('\n')
  }

  claim every part in result { 0 <= part.end - part.start <= max_bytes }

  var parts = List<Part>(), start = from
  while file.size - start > max_bytes {
    line_end = file[start..start + max_bytes].find_last('\n') else panic("a line fits in a part")
    parts.push(Part { start, end: start + line_end + 1 })
    start += line_end + 1
  }

  parts.push(Part { start, end: file.size })
  parts
}
