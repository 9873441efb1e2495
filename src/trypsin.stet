// Where trypsin cuts a protein, and the peptides that come of it.
import ./residues { Residue }

// The part `start..end` of a protein's sequence.
pub data Peptide { start: Size, end: Size, missed_cleavages: Size }

// Whether trypsin cuts just before position `at`, in the words of SPEC.md.
spec fn is_site(sequence: [Residue], at: Int) -> Bool {
  0 < at < sequence.size and sequence[at - 1].letter is 'K' | 'R' and sequence[at].letter != 'P'
}

spec fn is_boundary(sequence: [Residue], at: Int) -> Bool {
  at == 0 or at == sequence.size or is_site(sequence, at)
}

spec fn sites_inside(sequence: [Residue], start: Int, end: Int) -> Int {
  range_list(start + 1, end).count(at => is_site(sequence, at))
}

// Whether a digest that misses at most `limit` cleavages yields `start..end`.
spec fn is_product(sequence: [Residue], start: Int, end: Int, limit: Int) -> Bool {
  0 <= start < end <= sequence.size
    and is_boundary(sequence, start)
    and is_boundary(sequence, end)
    and sites_inside(sequence, start, end) <= limit
}

// Where the last of these peptides ends.
spec fn reach(peptides: [Peptide]) -> Int { peptides.last()?.end else 0 }

proof fn longer_has_no_fewer_sites(sequence: [Residue], start: Int, end: Int, later: Int) {
  require start < end <= later
  claim sites_inside(sequence, start, end) <= sites_inside(sequence, start, later)
}

// Whether a peptide may start or end at this position.
fn can_cut(sequence: [Residue], at: Size) -> Bool {
  require at <= sequence.size
  claim result == is_boundary(sequence, at)

  if at == 0 or at == sequence.size { return true }
  sequence[at - 1] is :lysine | :arginine and sequence[at] is not :proline
}

// Returns the peptides that begin at `start`, shortest first.
fn peptides_from(sequence: [Residue], start: Size, limit: Size) -> List<Peptide> {
  proved require start < sequence.size and is_boundary(sequence, start)
  claim every peptide in result {
    peptide.start == start
      and is_product(sequence, start, peptide.end, limit)
      and peptide.missed_cleavages == sites_inside(sequence, start, peptide.end)
  }

  claim every end in 0..=sequence.size {
    if is_product(sequence, start, end, limit) {
      any peptide in result { peptide.end == end }
    }
  }

  claim every i in 1..result.size { result[i - 1].end < result[i].end }
  claim if limit == 0 {
    result.size == 1 and every at in start + 1..result[0].end { not is_boundary(sequence, at) }
  }

  var peptides = List<Peptide>(), end = start
  while end < sequence.size and peptides.size <= limit {
    invariant start <= end <= sequence.size
    invariant end == sequence.size or peptides.size == sites_inside(sequence, start, end + 1)
    invariant every peptide in peptides {
      peptide.start == start
        and peptide.end <= end
        and is_product(sequence, start, peptide.end, limit)
        and peptide.missed_cleavages == sites_inside(sequence, start, peptide.end)
    }

    invariant every at in start + 1..=end {
      if is_boundary(sequence, at) {
        any peptide in peptides { peptide.end == at }
      }
    }

    end += 1
    if can_cut(sequence, end) {
      peptides.push(Peptide { start, end, missed_cleavages: peptides.size })
    }
  }

  prove every later in end + 1..=sequence.size { sites_inside(sequence, start, later) > limit } by {
    longer_has_no_fewer_sites(sequence, start, end + 1, later)
  }

  peptides
}

// Returns the peptides that have at most `limit` missed cleavages, in order of position.
pub fn digest(sequence: [Residue], limit: Size) -> List<Peptide> {
  // Each peptide runs from one cut to another, and says truly how many it has inside.
  claim every peptide in result {
    is_product(sequence, peptide.start, peptide.end, limit)
      and peptide.missed_cleavages == sites_inside(sequence, peptide.start, peptide.end)
      and peptide.missed_cleavages <= limit
  }

  // None is left out.
  claim every start in 0..sequence.size {
    every end in 0..=sequence.size {
      if is_product(sequence, start, end, limit) {
        any peptide in result { peptide.start == start and peptide.end == end }
      }
    }
  }

  // They're in order, so none is listed twice.
  claim every i in 1..result.size {
    (result[i - 1].start, result[i - 1].end) < (result[i].start, result[i].end)
  }

  // With no missed cleavages, they join up to give the protein back.
  claim if limit == 0 {
    result.flat_map(peptide => sequence[peptide.start..peptide.end]) == sequence
  }

  var peptides = List<Peptide>()
  for start in 0..sequence.size {
    invariant if limit == 0 {
      start <= reach(peptides) <= sequence.size
        and is_boundary(sequence, reach(peptides))
        and (every at in start..reach(peptides) { not is_boundary(sequence, at) })
        and peptides.flat_map(peptide => sequence[peptide.start..peptide.end])
          == sequence[..reach(peptides)]
    }

    if can_cut(sequence, start) { peptides.append(peptides_from(sequence, start, limit)) }
  }

  peptides
}
