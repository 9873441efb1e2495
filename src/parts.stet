// Splits a CSV file's rows into parts that each fit in an email.

pub data Part { start: Size, end: Size }

// Splits `file[from..]` at the ends of lines. A line that's longer than `max_bytes` gets a part to
// itself. If there are no lines, there's still one part.
pub fn split(file: [u8], from: Size, max_bytes: Size) -> List<Part> {
  require from <= file.size

  // Every byte is in exactly one part, and no line is cut in two.
  claim result.size >= 1 and result[0].start == from and result[result.size - 1].end == file.size
  claim every i in 1..result.size {
    result[i].start == result[i - 1].end and file.get(result[i].start - 1) == some('\n')
  }

  // Only a part of one line can be too large.
  claim every part in result {
    part.start <= part.end <= file.size
      and (part.end - part.start <= max_bytes
        or every at in part.start..part.end - 1 { file[at] != '\n' })
  }

  var parts = List<Part>(), start = from
  while file.size - start > max_bytes {
    rest = file[start..]
    line_end = rest[..max_bytes].find_last('\n') else rest.find_or_end('\n')
    end = start + line_end + 1
    if end >= file.size { break }
    parts.push(Part { start, end })
    start = end
  }

  parts.push(Part { start, end: file.size })
  parts
}
