import server/scenarios
import ./samples { TestUpload, many_matches, one_protein, wide_header }
import ./scenes { attachment, email_for, finished, sign_up, submit, with_server, with_settings }

test "an email gives the digest's own settings and counts" with scenarios {
  with_server(() => {
    ann = sign_up("ann")
    email = email_for(ann, "gel", TestUpload { missed_cleavages: "2", tolerance_ppm: "2.5" })
    expect email.body.contains("""
      Missed cleavages: at most 2
      Tolerance: 2.5 ppm
      Proteins: 1
      Peptides: 6
      Peptides that have a B, an X or a Z, and so can't match: 3
      Matches: 0
      """)
  })
}

test "an email gives the digest's modifications, and has them in its rows" with scenarios {
  upload = one_protein("CMWCK", "799.281539", [
    ("fixed_modifications", "C+57.021464"),
    ("variable_modifications", "M+15.994915,YTS-1"),
    ("max_variable_modifications", "3"),
  ])

  with_server(() => {
    ann = sign_up("ann")
    email = email_for(ann, "gel", upload)
    expect email.body.contains("""
      Ion: neutral
      Fixed modifications: C+57.021464
      Variable modifications: M+15.994915, YTS-1.000000
      Variable modifications on one peptide: at most 3
      """)
    expect email.body.contains("is that plus the row's modifications, and is neutral.")
    expect attachment(email, "gel.csv")
      == wide_header
        + "a,1,1,5,CMWCK,0,669243696,1,799281539,0,0.000,2xC+57.021464 1xM+15.994915,799281539\r\n"
  })
}

test "an email says what its masses are" with scenarios {
  with_server(() => {
    ann = sign_up("ann")
    neutral = email_for(ann, "neutral", TestUpload { more: [("ion", "neutral")] })
    protonated = email_for(ann, "protonated", TestUpload { more: [("ion", "MH+")] })
    expect neutral.body.contains("Ion: neutral\n") and neutral.body.contains("""
      Positions count from 1. Masses are neutral and monoisotopic, in microdaltons.
      observed_uda is your mass, rounded to the nearest microdalton.
      An error is observed_uda less the peptide's mass.
      Your masses were matched as you uploaded them, before any rounding.
      """)
    expect protonated.body.contains("Ion: MH+\n") and protonated.body.contains("""
      Positions count from 1. Masses are monoisotopic, in microdaltons.
      mass_uda is the peptide's neutral mass, without modifications.
      expected_uda is that plus the row's modifications and a proton, and is MH+.
      observed_uda is your mass, rounded to the nearest microdalton, and was taken to be MH+.
      An error is observed_uda less expected_uda.
      Your masses were matched as you uploaded them, before any rounding.
      """)
  })
}

test "a researcher who does as an over-quota email says gets their results" with scenarios {
  with_settings(["QUOTA_BYTES=10000"], () => {
    (ann, upload) = (sign_up("ann"), many_matches(100))
    _ = email_for(ann, "old", TestUpload { sequences: ">p\n{"A".repeat(4_000)}" })
    email = email_for(ann, "gel", upload)
    expect email.contains("Delete some other digests") and email.contains("delete this one first")

    for name in ["old", "gel"] { expect ann.delete("/digests/{name}").status() == 204 }
    expect submit(ann, "gel", upload).status() == 201
    expect finished(ann, "gel").text_at("status") == "done"
  })
}

// Whatever went wrong, a digest keeps its name and its outcome, so a repeat isn't searched.
test "every failure's email says that the name has to be freed or changed" (failure: Failure) {
  text = failure_message("gel", failure).text
  expect text.contains("another name") and text.contains("delete this one first")
}
