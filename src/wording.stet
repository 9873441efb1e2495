// What the emails about a digest say.
import smtp
import ./forms { Chemistry }
import ./modifications { Modification }
import ./outbox { Message }
import ./search
import ./state { Digest, Failure, Report }

// Each part begins with the header, so that it can be opened alone.
pub fn results_message(name: Str, digest: Digest, report: Report, rows: [u8]) -> Message {
  (number, total) = (digest.emails_sent + 1, report.parts.size)
  (label, suffix) = if total == 1 {
    ("", "")
  } else {
    (" (part {number} of {total})", "-part{number}")
  }

  Message {
    subject: "Digest {name}: {report.counts.matches.with_noun("match", "matches")}{label}",
    text: results_text(name, digest.settings, report.counts),
    attachments: [
      smtp.Attachment {
        name: "{name}{suffix}.csv",
        media_type: "text/csv",
        bytes: concat([digest.settings.header(), rows]),
      },
    ],
  }
}

fn results_text(name: Str, settings: search.Settings, counts: search.Counts) -> Text {
  chemistry = settings.chemistry
  """
    Your digest {name} is done. Its matches are attached.

    Ion: {chemistry.ion.label}
    Fixed modifications: {listed(chemistry.fixed)}
    Variable modifications: {listed(chemistry.variable)}
    Variable modifications on one peptide: at most {chemistry.shift_limit}
    Missed cleavages: at most {settings.missed_cleavages}
    Tolerance: {settings.tolerance.text().without_trailing_zeros()} ppm
    Proteins: {counts.proteins}
    Peptides: {counts.peptides}
    Peptides that have a B, an X or a Z, and so can't match: {counts.ambiguous_peptides}
    Matches: {counts.matches}

    Positions count from 1. {about_masses(chemistry)}
    Your masses were matched as you uploaded them, before any rounding.

    """
}

fn listed(list: [Modification]) -> Text {
  if list.is_empty() { "none" } else { modifications.labels(list).join(", ") }
}

fn about_masses(chemistry: Chemistry) -> Text {
  if chemistry.is_plain() {
    return """
      Masses are neutral and monoisotopic, in microdaltons.
      observed_uda is your mass, rounded to the nearest microdalton.
      An error is observed_uda less the peptide's mass.
      """
  }

  proton = match chemistry.ion {
    :neutral => ""
    :protonated => " and a proton"
  }

  """
    Masses are monoisotopic, in microdaltons.
    mass_uda is the peptide's neutral mass, without modifications.
    expected_uda is that plus the row's modifications{proton}, and is {chemistry.ion.label}.
    observed_uda is your mass, rounded to the nearest microdalton, and was taken to be {chemistry.ion.label}.
    An error is observed_uda less expected_uda.
    """
}

pub fn failure_message(name: Str, failure: Failure) -> Message {
  advice = match failure {
    :too_many_matches =>
      "it has too many matches. Try a lower tolerance, or fewer proteins or masses."
    :over_quota => "you have no room left for its results. Delete some other digests."
    :unreadable_upload(refusal) =>
      "the server no longer accepts one of its files. Download it, and correct this:\n\n{refusal}"
  }

  text = """
    Your digest {name} failed, because {advice}

    When you submit it again, give it another name, or delete this one first.

    """
  Message { subject: "Digest {name} failed", text }
}
