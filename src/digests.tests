import server/scenarios {
  TestClient, anonymous, becomes_true, checkpoint, consistently, count_files_containing, day, kill,
  set_peer, start, wait,
}
import ./samples { TestUpload, observing, plain_header, with_sequences }
import ./scenes {
  delivered, email_for, finished, put_parts, refused_field, rows_for, sign_up, submit, with_server,
  with_settings,
}

test "a digest is saved with its settings, for its researcher alone" with scenarios {
  with_server(() => {
    (ann, bo) = (sign_up("ann"), sign_up("bo"))
    expect submit(ann, "gel", TestUpload { missed_cleavages: "9", tolerance_ppm: "4.5" }).status()
      == 201
    expect submit(anonymous(), "gel").status() == 401

    kill()
    start([])
    expect ann.get("/digests/gel").int_at("missed_cleavages") == 9
    expect ann.get("/digests").json_at("digests.0.tolerance_ppm") == "4.500"
    expect bo.get("/digests/gel").status() == 404
    expect submit(bo, "gel").status() == 201
  })
}

// Returns the names on each page of the client's list.
fn pages_of(client: TestClient, limit: Int) -> List<List<Text>> {
  var pages = List<List<Text>>(), from = ""
  loop {
    page = client.get("/digests?from={from}&limit={limit}")
    pages.push(List.filled_by(page.int_at("digests.size"), at => page.text_at("digests.{at}.name")))
    if page.json_at("next") == "null" { return pages }
    from = page.text_at("next")
  }
}

test "a list's pages have all of its researcher's digests, and never run on into another's"
    with scenarios {
  with_server(() => {
    // Whatever order their ids are in, two of them have another's rows after their own.
    clients = ["ann", "bo", "cy"].map(name => sign_up(name))
    for at, client in clients {
      for name in ["c", "a", "d", "b"] { expect submit(client, "{name}{at}").status() == 201 }
    }

    for at, client in clients {
      expect pages_of(client, 2) == [["a{at}", "b{at}"], ["c{at}", "d{at}"]]
      expect pages_of(client, 3) == [["a{at}", "b{at}", "c{at}"], ["d{at}"]]
    }
  })
}

test "a bad upload is refused, with the field at fault" with scenarios {
  with_server(() => {
    ann = sign_up("ann")
    for missed_cleavages in ["-1", "10", "1.5", ""] {
      expect refused_field(submit(ann, "gel", TestUpload { missed_cleavages }))
        == "missed_cleavages"
    }

    for tolerance_ppm in ["-0.001", "100000.001", "0.0001", "ten"] {
      expect refused_field(submit(ann, "gel", TestUpload { tolerance_ppm })) == "tolerance_ppm"
    }

    for ion in ["MH2+", "mh+", "MH", "protonated"] {
      expect refused_field(submit(ann, "gel", TestUpload { more: [("ion", ion)] })) == "ion"
    }

    upload = TestUpload {}
    for at, field in ["sequences", "masses", "missed_cleavages", "tolerance_ppm"] {
      var parts = upload.parts()
      _ = parts.remove(at)
      expect refused_field(put_parts(ann, "gel", parts)) == field
    }

    expect refused_field(submit(ann, "gel", TestUpload { masses: "1\nx" })) == "masses"
    reply = submit(ann, "gel", TestUpload { sequences: ">p\nK\n>q\nK2" })
    expect refused_field(reply) == "sequences" and reply.contains("line 4")

    for name in ["a%20b", "a%0Ab", "n".repeat(81)] { expect submit(ann, name).status() == 400 }
    expect ann.get("/digests").int_at("digests.size") == 0
  })
}

test "a wrong modification is refused, and quoted" with scenarios {
  with_server(() => {
    (ann, field) = (sign_up("ann"), "fixed_modifications")
    since = checkpoint()
    for wrong in [
      "C57.02",
      "c+57.02",
      "X+1",
      "C+0",
      "G-50.000001",
      "C+57.0214641",
      "CC+1",
      `é"+1`,
    ] {
      reply = submit(ann, "gel", TestUpload { more: [(field, "W+1, {wrong} ,Y+1")] })
      expect refused_field(reply) == field
      expect reply.text_at("message").starts_with("{field}: \"{wrong}\" ")
      expect reply.text_at("error")
        == submit(ann, "gel", TestUpload { masses: "x" }).text_at("error")
    }

    reply = submit(ann, "gel", TestUpload { more: [(field, "CC+1")] })
    expect reply.text_at("message")
      == `fixed_modifications: "CC+1" has a letter that's already been given`
    expect not since.was_logged("CC+1")
    expect ann.get("/digests").int_at("digests.size") == 0
    expect submit(ann, "gel", TestUpload { more: [(field, "G-50,N+5000")] }).status() == 201
  })
}

test "the lists of modifications have limits, and can't share a letter" with scenarios {
  (fixed, variable, limit) =
    ("fixed_modifications", "variable_modifications", "max_variable_modifications")
  (ten, four) = ("C+1,H+1,I+1,J+1,K+1,L+1,M+1,N+1,O+1,P+1", "A+1,D+1,E+1,F+1")

  // Each has the field at fault, what's quoted, and the fields that are sent.
  mistakes: List<(Text, Text, List<(Text, Text)>)> = [
    (fixed, `"G+1"`, [(fixed, "{ten},G+1")]),
    (variable, `"G+1"`, [(variable, "{four},G+1")]),
    (variable, `"M+32"`, [(variable, "M+16,M+32")]),
    (variable, `"MC+16"`, [(variable, "MC+16"), (fixed, "C+57.021464")]),
    (limit, "", [(limit, "4")]),
    (limit, "", [(limit, "-1")]),
    (limit, "", [(limit, "1.5")]),
  ]

  with_server(() => {
    ann = sign_up("ann")
    for (field, quoted, more) in mistakes {
      reply = submit(ann, "gel", TestUpload { more })
      expect refused_field(reply) == field and reply.text_at("message").contains(quoted)
    }

    expect ann.get("/digests").int_at("digests.size") == 0
    expect submit(ann, "gel", TestUpload { more: [(fixed, ten), (variable, four)] }).status() == 201
  })
}

test "a field that the search would ignore is refused, and named" with scenarios {
  with_server(() => {
    (ann, upload) = (sign_up("ann"), TestUpload {})
    for field in ["fixed_modification", "Masses", "é <b>"] {
      as_text = put_parts(ann, "gel", upload.parts() + [:field(field, "")])
      as_file = put_parts(ann, "gel", upload.parts() + [:file(field, "a.txt", "text/plain", "1")])
      for reply in [as_text, as_file] {
        expect refused_field(reply) == field
        expect reply.text_at("message") == "{field}: isn't a field of an upload"
      }
    }

    // A setting can't be a file, or be given twice.
    for field in [
      "missed_cleavages", "tolerance_ppm", "ion", "fixed_modifications", "variable_modifications",
      "max_variable_modifications",
    ] {
      reply = put_parts(ann, "gel", upload.parts() + [:file(field, "a.txt", "text/plain", "1")])
      expect refused_field(reply) == field
      expect refused_field(submit(ann, "gel", TestUpload { more: [(field, ""), (field, "")] }))
        == field
    }

    expect ann.get("/digests").int_at("digests.size") == 0
  })
}

fn as_text_and_file(field: Str) -> List<multipart.Part> {
  [:field(field, "1"), :file(field, "a.txt", "text/plain", "1")]
}

test "an unknown field is named before any other mistake in the upload's fields" with scenarios {
  with_server(() => {
    (ann, upload) = (sign_up("ann"), TestUpload {})
    for mistake in as_text_and_file("ion") + as_text_and_file("masses") {
      for unknown in as_text_and_file("note") {
        for extra in [[mistake, unknown], [unknown, mistake]] {
          expect refused_field(put_parts(ann, "gel", upload.parts() + extra)) == "note"
        }
      }
    }
  })
}

test "a file that's also sent as text is refused, whichever comes first" with scenarios {
  with_server(() => {
    (ann, upload) = (sign_up("ann"), observing("500"))
    for (field, filled) in [("masses", "1162.62"), ("sequences", ">b\nGGK")] {
      for text in [filled, ""] {
        for at in [0, upload.parts().size] {
          var parts = upload.parts()
          parts.insert(at, :field(field, text))
          expect refused_field(put_parts(ann, "gel", parts)) == field
          expect ann.get("/digests/gel").status() == 404
        }
      }
    }
  })
}

test "a name may have 80 characters, of every kind that's allowed" with scenarios {
  with_server(() => {
    (ann, name) = (sign_up("ann"), "Az09-_.".pad_end(80, 'n'))
    _ = email_for(ann, name)
  })
}

test "a digest keeps its files as they were uploaded" with scenarios {
  with_server(() => {
    (ann, bo, upload) = (sign_up("ann"), sign_up("bo"), TestUpload {})
    expect submit(ann, "gel", upload).status() == 201
    expect ann.get("/digests/gel/sequences").body == upload.sequences
    expect ann.get("/digests/gel/masses").body == upload.masses
    for path in ["sequences", "masses"] { expect bo.get("/digests/gel/{path}").status() == 404 }
    expect bo.delete("/digests/gel").status() == 404
  })
}

test "deleting a digest frees its room" with scenarios {
  with_settings(["QUOTA_BYTES=5000"], () => {
    ann = sign_up("ann")
    upload = TestUpload { sequences: ">p\n{"A".repeat(3_000)}" }
    expect submit(ann, "first", upload).status() == 201
    expect submit(ann, "first", upload).status() == 200  // A repeat takes no room.
    expect submit(ann, "second", upload).status() == 403
    expect ann.delete("/digests/first").status() == 204
    expect ann.get("/digests/first").status() == 404
    expect submit(ann, "second", upload).status() == 201
  })
}

test "deleting a digest or an account erases the files, and cancels the email" with scenarios {
  path = each("/digests/gel", "/me")
  with_server(() => {
    ann = sign_up("ann")
    set_peer("smtp", :down)
    expect submit(ann, "gel").status() == 201
    _ = finished(ann, "gel")
    expect count_files_containing("LVNELTEFAK") == 3  // the upload, the matches and the store

    since = checkpoint()
    expect ann.delete(path).status() == 204
    set_peer("smtp", :ok)
    expect becomes_true(1m, () => count_files_containing("LVNELTEFAK") <= 1)
    expect consistently(2m, () => since.outgoing_calls("MAIL").is_empty())

    wait(day)  // The store takes up to this long to erase the working copies.
    expect count_files_containing("LVNELTEFAK") == 0
  })
}

test "the working copies don't outlast the email" with scenarios {
  with_server(() => {
    ann = sign_up("ann")
    _ = email_for(ann, "gel")
    wait(day)
    expect count_files_containing("LVNELTEFAK") == 2  // the upload and the matches
  })
}

test "a digest never gets the results of a deleted one that had its name" with scenarios {
  with_server(() => {
    ann = sign_up("ann")
    since = checkpoint()
    simulate(only: [], () => {
      expect submit(ann, "gel").status() == 201
      expect ann.delete("/digests/gel").status() == 204
      expect submit(ann, "gel", TestUpload { masses: "500" }).status() == 201
      expect delivered(ann, "gel") == "sent"
    })

    expect ann.get("/digests/gel/matches").body == plain_header
    expect since.outgoing_calls("MAIL").count(email => email.contains("gel: 0 matches")) == 1
  })
}

// Returns why the sequences are refused.
fn refusal_of(client: TestClient, lines: Str) -> Text {
  reply = submit(client, "gel", with_sequences(lines))
  expect refused_field(reply) == "sequences"
  expect client.get("/digests/gel").status() == 404
  reply.text_at("message")
}

test "a PIR file is refused, and other names with a ; aren't" with scenarios {
  with_server(() => {
    (ann, reason) = (sign_up("ann"), "this looks like PIR, and has to be converted to FASTA")
    expect refusal_of(ann, ">P1;ALBU_BOVIN / Serum albumin / LVNELTEFAKGGK*")
      == "sequences: line 1: {reason}"
    expect refusal_of(ann, ">a / GGK / >F1;FRAG / Fragment / LVNELTEFAK*")
      == "sequences: line 3: {reason}"
    not_pir = with_sequences(">P12345;size=3 / LVNELTEFAK / >AB;1 P1;x / LVNELTEFAK")
    expect rows_for(ann, "gel", not_pir) == [
      `"P12345;size=3",1,1,10,LVNELTEFAK,0,1162623389,1,1162623389,0,0.000`,
      `"AB;1",2,1,10,LVNELTEFAK,0,1162623389,1,1162623389,0,0.000`,
    ]
  })
}

test "a ; line is refused between a protein's residues, and ignored anywhere else" with scenarios {
  with_server(() => {
    (ann, reason) =
      (sign_up("ann"), "a header has to begin with >, and a comment can't be inside a sequence")
    expect refusal_of(ann, ">first / GGK / ;second / LVNELTEFAK") == "sequences: line 3: {reason}"
    expect refusal_of(ann, ">first / GGK /  / ;second / ; a note / LVNELTEFAK")
      == "sequences: line 4: {reason}"
    lines = "; made today / >first / ; a note / GGK / ; next one / >second / LVNELTEFAK / ; end"
    expect rows_for(ann, "gel", with_sequences(lines))
      == ["second,2,1,10,LVNELTEFAK,0,1162623389,1,1162623389,0,0.000"]
  })
}
