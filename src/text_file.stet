// The lines of an uploaded file. Each may end in LF, CR LF or CR, and one file may mix them.

const line_ends = ascii_set("\r\n")

// Without their endings, or a byte-order mark.
pub spec fn lines_of(file: [u8]) -> [[u8]] { lines_in(file.strip_prefix("\u{feff}") else file) }

spec fn lines_in(text: [u8]) -> [[u8]] {
  // No line hides another, so skipping a header's description or a comment skips nothing else.
  claim every line in result { not line.has('\r') and not line.has('\n') }

  end = text.find_in(line_ends) else return [text]
  [text[..end]] + lines_in(text[end..].strip_prefix("\r\n") else text[end + 1..])
}

pub type Lines { unread: [u8]? }

pub fn lines(file: [u8]) -> Lines {
  claim result.remaining() == lines_of(file)

  Lines { unread: file.strip_prefix("\u{feff}") else file }
}

pub spec fn Lines.remaining(self) -> [[u8]] {
  text = @unread else return []
  lines_in(text)
}

pub Lines is Iterator {
  fn next(edit self) -> [u8]? {
    claim match result {
      some(line) => (old self).remaining() == [line] + @remaining()
      none => (old self).remaining().is_empty()
    }

    text = try @unread.take()
    end = text.find_in(line_ends) else return text
    @unread = text[end..].strip_prefix("\r\n") else text[end + 1..]
    text[..end]
  }
}
