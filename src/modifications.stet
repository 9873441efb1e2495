// Chemical changes to residues, and how a researcher writes them, as in STY+79.966331.
import error
import ./residues { Residue }

// A change in mass, in daltons. Its `units` are microdaltons.
pub type UncheckedShift = Decimal(6)

// Every residue weighs over 50 daltons and has at most one shift, so a form's mass stays over 0.
pub type Shift = UncheckedShift where -50 <= it <= 5_000 and it != 0

// `targets` are the residues that it can be on, in the order that they were given.
pub data Modification { targets: List<Residue>, shift: Shift }

pub fn Modification.label(self) -> Text {
  "{residues.spell(@targets)}{if @shift > 0 { "+" } else { "" }}{@shift.text()}"
}

pub fn labels(modifications: [Modification]) -> List<Text> { modifications.map(it => it.label()) }

// How many of the peptide's residues it can be on. A letter stands only for itself.
pub spec fn sites(modification: Modification, peptide: [Residue]) -> Int {
  peptide.count(residue => modification.targets.any(target => target.letter == residue.letter))
}

pub fn Modification.sites_in(self, peptide: [Residue]) -> Size {
  claim result == sites(self, peptide)

  peptide.count(residue => @targets.has(residue))
}

// Reads at most `max_count` modifications, which are separated by commas. Fails with a 400 at the
// first that's wrong, or that repeats a letter of this list or of the `others`.
pub fn read_list(text: Str, max_count: Size, others: [Modification] = []) -> List<Modification> {
  var list = List<Modification>(), taken = others.flat_map(other => other.targets)
  if text.trim().is_empty() { return list }

  for untrimmed in text.split(',') {
    written = untrimmed.trim()
    if list.size == max_count {
      fail refusal(written, "is one too many, since the list can have at most {max_count}")
    }

    modification = read(written)
    for residue in modification.targets {
      if taken.has(residue) {
        fail refusal(written, "has a letter that's already been given")
      }

      taken.push(residue)
    }

    list.push(modification)
  }

  list
}

const signs = ascii_set("+-")

fn read(written: Str) -> Modification {
  sign_at = written.bytes.find_in(signs) else 0
  if sign_at == 0 {
    fail refusal(written, "has to be letters, a sign and a shift, as in C+57.021464")
  }

  var targets = List<Residue>()
  for letter in written.bytes[..sign_at] {
    residue = target_for(letter) else fail refusal(
      written,
      "can only have upper-case letters before its sign, and no B, X or Z",
    )
    targets.push(residue)
  }

  shift = parse_shift(written[sign_at..]) else fail refusal(
    written,
    "needs a shift from -50 to +5000 that isn't 0, with at most 6 decimals",
  )
  Modification { targets, shift }
}

fn target_for(letter: u8) -> Residue? {
  residue = try residues.from_letter(letter)
  if residue.letter == letter and residue.mass is not none { residue } else { none }
}

fn parse_shift(text: Str) -> Shift? { Shift.of(try UncheckedShift.read(text)) }

const quoted_name = "modification"

// An error's reason may be logged, so what the researcher wrote is kept beside it.
fn refusal(written: Str, reason: error.Sentence) -> error.Error {
  error.with_sentence(error.bad_request(reason), `{modification}`, [(quoted_name, written)])
}

// Returns the modification that this error refuses, as it was written.
pub fn at_fault(failure: error.Error) -> Text? {
  (_, values) = try failure.sentence()
  values.first_where(((name, _)) => name == quoted_name)?.1
}
