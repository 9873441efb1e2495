// Which uploads are refused, and in what words.
import server/scenarios { Reply, TestClient, checkpoint }
import ./samples { TestUpload, observing, plain_header, with_sequences }
import ./scenes {
  email_for, finished, put_parts, refused_field, rows_for, sign_up, submit, with_server,
}

test "a bad upload is refused, with the field at fault" with scenarios {
  with_server(() => {
    ann = sign_up("ann")
    for missed_cleavages in ["-1", "10", "1.5", ""] {
      expect refused_field(submit(ann, "gel", TestUpload { missed_cleavages }))
        == "missed_cleavages"
    }

    for tolerance_ppm in ["-0.001", "100000.001", "0.0001", "ten"] {
      expect refused_field(submit(ann, "gel", TestUpload { tolerance_ppm })) == "tolerance_ppm"
    }

    for ion in ["MH2+", "mh+", "MH", "protonated"] {
      expect refused_field(submit(ann, "gel", TestUpload { more: [("ion", ion)] })) == "ion"
    }

    upload = TestUpload {}
    for field in ["sequences", "masses", "missed_cleavages", "tolerance_ppm"] {
      expect refused_field(put_parts(ann, "gel", upload.parts_without(field))) == field
    }

    expect refused_field(submit(ann, "gel", TestUpload { masses: "1\nx" })) == "masses"
    reply = submit(ann, "gel", TestUpload { sequences: ">p\nK\n>q\nK2" })
    expect refused_field(reply) == "sequences" and reply.contains("line 4")

    for name in ["a%20b", "a%0Ab", "n".repeat(81)] { expect submit(ann, name).status() == 400 }
    expect ann.get("/digests").int_at("digests.size") == 0
  })
}

test "a name may have 80 characters, of every kind that's allowed" with scenarios {
  with_server(() => {
    (ann, name) = (sign_up("ann"), "Az09-_.".pad_end(80, 'n'))
    _ = email_for(ann, name)
  })
}

test "a field that the search would ignore is refused, and named" with scenarios {
  with_server(() => {
    (ann, upload) = (sign_up("ann"), TestUpload {})
    for field in ["fixed_modification", "Masses", "é <b>"] {
      as_text = put_parts(ann, "gel", upload.parts() + [:field(field, "")])
      as_file = put_parts(ann, "gel", upload.parts() + [:file(field, "a.txt", "text/plain", "1")])
      for reply in [as_text, as_file] {
        expect refused_field(reply) == field
        expect reply.text_at("message") == "{field}: isn't a field of an upload"
      }
    }

    // A setting can't be a file, or be given twice.
    for field in [
      "missed_cleavages", "tolerance_ppm", "ion", "fixed_modifications", "variable_modifications",
      "max_variable_modifications",
    ] {
      reply = put_parts(ann, "gel", upload.parts() + [:file(field, "a.txt", "text/plain", "1")])
      expect refused_field(reply) == field
      expect refused_field(submit(ann, "gel", TestUpload { more: [(field, ""), (field, "")] }))
        == field
    }

    expect ann.get("/digests").int_at("digests.size") == 0
  })
}

fn as_text_and_file(field: Str) -> List<multipart.Part> {
  [:field(field, "1"), :file(field, "a.txt", "text/plain", "1")]
}

test "an unknown field is named before any other mistake in the upload's fields" with scenarios {
  with_server(() => {
    (ann, upload) = (sign_up("ann"), TestUpload {})
    for mistake in as_text_and_file("ion") + as_text_and_file("masses") {
      for unknown in as_text_and_file("note") {
        for extra in [[mistake, unknown], [unknown, mistake]] {
          expect refused_field(put_parts(ann, "gel", upload.parts() + extra)) == "note"
        }
      }
    }
  })
}

test "a file that's also sent as text is refused, whichever comes first" with scenarios {
  with_server(() => {
    (ann, upload) = (sign_up("ann"), observing("500"))
    for (field, filled) in [("masses", "1162.62"), ("sequences", ">b\nGGK")] {
      for text in [filled, ""] {
        for at in [0, upload.parts().size] {
          var parts = upload.parts()
          parts.insert(at, :field(field, text))
          expect refused_field(put_parts(ann, "gel", parts)) == field
          expect ann.get("/digests/gel").status() == 404
        }
      }
    }
  })
}

// Sends the parts, and a file input that was left empty. The library won't encode a file that has
// no name, so the name is taken out afterwards.
fn put_with_empty_input(client: TestClient, parts: [multipart.Part], field: Str) -> Reply {
  encoded = scenes.encode(parts + [:file(field, "NO-NAME", "", "")])
  scenes.put_body(client, "gel", encoded.content_type, encoded.body.replace("NO-NAME", ""))
}

test "a file input that was left empty wasn't sent, but an empty file was" with scenarios {
  with_server(() => {
    (ann, upload) = (sign_up("ann"), observing("1162.62"))
    reply = put_with_empty_input(ann, upload.parts_without("masses"), "masses")
    expect refused_field(reply) == "masses"
      and reply.text_at("message") == "masses: has to be a file"
    empty = submit(ann, "gel", observing(""))
    expect refused_field(empty) == "masses"
      and empty.text_at("message") == "masses: it has no masses"

    expect put_with_empty_input(ann, upload.parts(), "ion").status() == 201
    expect finished(ann, "gel").text_at("ion") == "neutral"
    expect ann.get("/digests/gel/matches").body
      == plain_header + "a,1,1,10,LVNELTEFAK,0,1162623389,1,1162620000,-3389,-2.915\r\n"
  })
}

// Each field has two good values, which give different searches.
table TestField              | is_file: Bool | usual: Str       | other: Str {
  sequences                  | true          | ">a\nLVNELTEFAK" | ">b\nGGK"
  masses                     | true          | "500"            | "1162.62"
  missed_cleavages           | false         | "0"              | "1"
  tolerance_ppm              | false         | "10"             | "20"
  ion                        | false         | "neutral"        | "MH+"
  fixed_modifications        | false         | "C+1"            | "C+2"
  variable_modifications     | false         | "M+1"            | "M+2"
  max_variable_modifications | false         | "1"              | "3"
  unknown                    | false         | "1"              | "2"
}

// So a new field can't be left out of the next test.
expect Field.all.all(field => TestField.from_name(field.name) is not none)

fn TestField.part(self, as_file: Bool, text: Str) -> multipart.Part {
  if as_file { :file(@name, "a.txt", "text/plain", text) } else { :field(@name, text) }
}

type Value = empty | usual | other
data Sent { field: TestField, is_file: Bool, value: Value }

fn Sent.part(self) -> multipart.Part {
  text = match @value {
    :empty => ""
    :usual => @field.usual
    :other => @field.other
  }

  @field.part(@is_file, text)
}

// Returns what would be searched, or none if the upload is refused.
fn search_for(sent: [Sent]) -> (List<u8>, List<u8>, search.Settings)? {
  encoded = multipart.encode(sent.map(it => it.part()))
  body = multipart.read_with_files(encoded.content_type, encoded.body)
  upload = read(body) catch error.Error { status: 400, .. } { return none }
  (copy upload.sequences, copy upload.masses, upload.settings)
}

type FewFields = List<Sent> where it.size <= 2

test "an upload is refused, or else each of its fields makes a difference to the search" (
  before: FewFields,
  after: FewFields,
) {
  required = [TestField.sequences, :masses, :missed_cleavages, :tolerance_ppm].map(field => Sent {
    field,
    is_file: field.is_file,
    value: :usual,
  })

  expect search_for(required) is not none

  sent = before + required + after
  accepted = search_for(sent) else return
  for at in 0..sent.size {
    var changed = copy sent
    changed[at].value = if sent[at].value is :other { :usual } else { :other }
    expect search_for(changed) is some(different) and different != accepted
  }
}

test "an upload's mistakes are named in one order, however its fields are sent" with scenarios {
  in_order: List<TestField> = [
    :missed_cleavages,
    :tolerance_ppm,
    :ion,
    :fixed_modifications,
    :variable_modifications,
    :max_variable_modifications,
    :masses,
    :sequences,
  ]

  known = TestField.all.filter(field => field is not :unknown)
  fields = each(known, known.reversed())
  with_server(() => {
    ann = sign_up("ann")
    for at, named in in_order {
      parts =
        fields.map(it => it.part(it.is_file, if in_order[..at].has(it) { it.usual } else { "x" }))
      expect refused_field(put_parts(ann, "gel", parts)) == named.name
    }

    expect put_parts(ann, "gel", fields.map(it => it.part(it.is_file, it.usual))).status() == 201
  })
}

test "a field of the wrong kind keeps its place in that order" with scenarios {
  with_server(() => {
    ann = sign_up("ann")
    as_file: multipart.Part = :file("ion", "a.txt", "text/plain", "MH+")
    for (parts, named) in [
      (TestUpload { missed_cleavages: "x" }.parts() + [as_file], "ion"),
      (TestUpload { tolerance_ppm: "x", more: [("sequences", "")] }.parts(), "tolerance_ppm"),
      (TestUpload { more: [("masses", ""), ("sequences", "")] }.parts(), "sequences"),
      (TestUpload { more: [("ion", "x"), ("masses", "")] }.parts(), "masses"),
    ] {
      expect refused_field(put_parts(ann, "gel", parts)) == named
    }
  })
}

test "a wrong modification is refused, and quoted" with scenarios {
  with_server(() => {
    (ann, field) = (sign_up("ann"), "fixed_modifications")
    since = checkpoint()
    for wrong in [
      "C57.02",
      "c+57.02",
      "X+1",
      "C+0",
      "G-50.000001",
      "C+57.0214641",
      "CC+1",
      `é"+1`,
    ] {
      reply = submit(ann, "gel", TestUpload { more: [(field, "W+1, {wrong} ,Y+1")] })
      expect refused_field(reply) == field
      expect reply.text_at("message").starts_with("{field}: \"{wrong}\" ")
      expect reply.text_at("error")
        == submit(ann, "gel", TestUpload { masses: "x" }).text_at("error")
    }

    reply = submit(ann, "gel", TestUpload { more: [(field, "CC+1")] })
    expect reply.text_at("message")
      == `fixed_modifications: "CC+1" has a letter that's already been given`
    expect not since.was_logged("CC+1")
    expect ann.get("/digests").int_at("digests.size") == 0
    expect submit(ann, "gel", TestUpload { more: [(field, "G-50,N+5000")] }).status() == 201
  })
}

test "a shift can't have the extra decimals that a mass can" with scenarios {
  with_server(() => {
    (ann, field) = (sign_up("ann"), "fixed_modifications")
    reply = submit(ann, "gel", TestUpload { more: [(field, "C+57.0214641")] })
    expect refused_field(reply) == field
    expect ann.get("/digests").int_at("digests.size") == 0
  })
}

test "the lists of modifications have limits, and can't share a letter" with scenarios {
  (fixed, variable, limit) =
    ("fixed_modifications", "variable_modifications", "max_variable_modifications")
  (ten, four) = ("C+1,H+1,I+1,J+1,K+1,L+1,M+1,N+1,O+1,P+1", "A+1,D+1,E+1,F+1")

  // Each has the field at fault, what's quoted, and the fields that are sent.
  mistakes: List<(Text, Text, List<(Text, Text)>)> = [
    (fixed, `"G+1"`, [(fixed, "{ten},G+1")]),
    (variable, `"G+1"`, [(variable, "{four},G+1")]),
    (variable, `"M+32"`, [(variable, "M+16,M+32")]),
    (variable, `"MC+16"`, [(variable, "MC+16"), (fixed, "C+57.021464")]),
    (limit, "", [(limit, "4")]),
    (limit, "", [(limit, "-1")]),
    (limit, "", [(limit, "1.5")]),
  ]

  with_server(() => {
    ann = sign_up("ann")
    for (field, quoted, more) in mistakes {
      reply = submit(ann, "gel", TestUpload { more })
      expect refused_field(reply) == field and reply.text_at("message").contains(quoted)
    }

    expect ann.get("/digests").int_at("digests.size") == 0
    expect submit(ann, "gel", TestUpload { more: [(fixed, ten), (variable, four)] }).status() == 201
  })
}

test "a mass that's too long or out of range is refused, with its line and the limit"
    with scenarios {
  with_server(() => {
    ann = sign_up("ann")
    for (mass, limit) in [
      ("1162.6233890000000000001", "at most 18 decimals"),
      ("0.0000009", "from 0.000001 to 1000000"),
      ("1000000.0000001", "from 0.000001 to 1000000"),
      ("1000000.000000000000000001", "from 0.000001 to 1000000"),
    ] {
      reply = submit(ann, "gel", observing("500 {mass}"))
      expect refused_field(reply) == "masses"
      expect reply.text_at("message").starts_with("masses: line 2: ") and reply.contains(limit)
    }

    expect ann.get("/digests").int_at("digests.size") == 0
    extremes = TestUpload {
      ..observing("0.000001 999999.999999999999999999"),
      tolerance_ppm: "100000",
    }

    expect rows_for(ann, "gel", extremes).is_empty()
  })
}

// Returns why the sequences are refused.
fn refusal_of(client: TestClient, lines: Str) -> Text {
  reply = submit(client, "gel", with_sequences(lines))
  expect refused_field(reply) == "sequences"
  expect client.get("/digests/gel").status() == 404
  reply.text_at("message")
}

test "a PIR file is refused, and other names with a ; aren't" with scenarios {
  with_server(() => {
    (ann, reason) = (sign_up("ann"), "this looks like PIR, and has to be converted to FASTA")
    expect refusal_of(ann, ">P1;ALBU_BOVIN / Serum albumin / LVNELTEFAKGGK*")
      == "sequences: line 1: {reason}"
    expect refusal_of(ann, ">a / GGK / >F1;FRAG / Fragment / LVNELTEFAK*")
      == "sequences: line 3: {reason}"
    not_pir = with_sequences(">P12345;size=3 / LVNELTEFAK / >AB;1 P1;x / LVNELTEFAK")
    expect rows_for(ann, "gel", not_pir) == [
      `"P12345;size=3",1,1,10,LVNELTEFAK,0,1162623389,1,1162623389,0,0.000`,
      `"AB;1",2,1,10,LVNELTEFAK,0,1162623389,1,1162623389,0,0.000`,
    ]
  })
}

test "a ; line is refused between a protein's residues, and ignored anywhere else" with scenarios {
  with_server(() => {
    (ann, reason) =
      (sign_up("ann"), "a header has to begin with >, and a comment can't be inside a sequence")
    expect refusal_of(ann, ">first / GGK / ;second / LVNELTEFAK") == "sequences: line 3: {reason}"
    expect refusal_of(ann, ">first / GGK /  / ;second / ; a note / LVNELTEFAK")
      == "sequences: line 4: {reason}"
    lines = "; made today / >first / ; a note / GGK / ; next one / >second / LVNELTEFAK / ; end"
    expect rows_for(ann, "gel", with_sequences(lines))
      == ["second,2,1,10,LVNELTEFAK,0,1162623389,1,1162623389,0,0.000"]
  })
}
