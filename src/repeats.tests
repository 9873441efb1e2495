// What happens when an upload is sent under a name that its researcher has already used.
import tasks
import server/scenarios { checkpoint, consistently }
import ./samples { TestUpload, alkylated, observing, one_protein }
import ./scenes { email_for, finished, refused_field, sign_up, submit, with_server, with_settings }

test "an upload may be sent again, but its name can't be used for another" with scenarios {
  with_server(() => {
    ann = sign_up("ann")
    expect submit(ann, "gel").status() == 201
    expect submit(ann, "gel").status() == 200
    for other in [
      TestUpload { sequences: ">p\nK" },
      TestUpload { masses: "1" },
      TestUpload { tolerance_ppm: "1" },
    ] {
      expect submit(ann, "gel", other).status() == 409
    }

    expect ann.get("/digests").int_at("digests.size") == 1
  })
}

test "a repeat of an upload that failed is neither searched nor emailed again" with scenarios {
  with_settings(["MAX_RESULTS_BYTES=1000"], () => {
    (ann, upload) = (sign_up("ann"), observing("1162.62 ".repeat(100)))
    expect email_for(ann, "gel", upload).header("subject") == "Digest gel failed"

    since = checkpoint()
    again = submit(ann, "gel", upload)
    expect again.status() == 200 and again.text_at("email") == "sent"
    expect again.text_at("status") == "failed" and again.text_at("failure") == "too_many_matches"
    expect consistently(1m, () => since.outgoing_calls("MAIL").is_empty())
    matches = ann.get("/digests/gel/matches")
    expect matches.status() == 409 and matches.text_at("error") == "no_results"
  })
}

test "when two uploads race for a name, only one gets it" with scenarios {
  with_server(() => {
    ann = sign_up("ann")
    statuses = simulate(only: [], () => tasks.map_index(2, i => {
      submit(ann, "gel", TestUpload { missed_cleavages: "{i}" }).status()
    }))

    expect statuses.sorted() == [201, 409]
    expect statuses[ann.get("/digests/gel").int_at("missed_cleavages")] == 201
  })
}

test "an upload that's sent again with more masses as text isn't taken for a repeat"
    with scenarios {
  with_server(() => {
    (ann, upload) = (sign_up("ann"), observing("500"))
    _ = email_for(ann, "gel", upload)
    shown = ann.get("/digests/gel").body

    with_text = TestUpload { ..upload, more: [("masses", "1162.62")] }
    expect refused_field(submit(ann, "gel", with_text)) == "masses"
    expect ann.get("/digests/gel").body == shown
    expect ann.get("/digests/gel/masses").body == "500"
    expect submit(ann, "gel", upload).status() == 200
  })
}

test "masses aren't rounded to tell a repeat" with scenarios {
  with_server(() => {
    (ann, upload) = (sign_up("ann"), observing("1162.62000049 500.123456789"))
    expect submit(ann, "gel", upload).status() == 201
    _ = finished(ann, "gel")
    expect submit(ann, "gel", upload).status() == 200
    expect submit(ann, "gel", observing("1162.62 500.123457")).status() == 409
  })
}

fn fields(ion: Str, fixed: Str, variable: Str, limit: Str) -> List<(Text, Text)> {
  [
    ("ion", ion),
    ("fixed_modifications", fixed),
    ("variable_modifications", variable),
    ("max_variable_modifications", limit),
  ]
}

test "an upload is only a repeat if its ion and its modifications are the same" with scenarios {
  with_server(() => {
    (ann, upload) = (sign_up("ann"), one_protein("YICDNQDTISSK", "1443.642", alkylated))
    expect submit(ann, "gel", upload).status() == 201
    for (ion, fixed, variable, limit, status) in [
      ("MH+", "C+57.0214640", "", "2", 200),
      ("neutral", "C+57.021464", "", "", 409),
      ("MH+", "C+57.02", "", "", 409),
      ("MH+", "", "C+57.021464", "", 409),
      ("MH+", "C+57.021464", "", "3", 409),
    ] {
      again = TestUpload { ..upload, more: fields(ion, fixed, variable, limit) }
      expect submit(ann, "gel", again).status() == status
    }

    expect ann.get("/digests/gel").body.contains(
      `"ion":"MH+","fixed_modifications":["C+57.021464"],"variable_modifications":[],"max_variable_modifications":2`
    )
  })
}

test "a repeat has its modifications and their letters in the same order" with scenarios {
  with_server(() => {
    ann = sign_up("ann")
    for (fixed, variable, status) in [
      ("C+1,K+2", "ST+3,M+4", 201),
      (" C+1.0 , K+2", "ST+3.000000, M+4", 200),
      ("K+2,C+1", "ST+3,M+4", 409),
      ("C+1,K+2", "M+4,ST+3", 409),
      ("C+1,K+2", "TS+3,M+4", 409),
    ] {
      expect submit(ann, "gel", TestUpload { more: fields("", fixed, variable, "") }).status()
        == status
    }
  })
}
