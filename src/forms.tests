// Searches for ions and modified peptides, through the server.
import server/scenarios
import ./samples { TestUpload, albumin_row, alkylated, one_protein, plain_header }
import ./scenes { rows_for, sign_up, with_server }

test "the tolerance and the errors are measured from the mass of MH+" with scenarios {
  with_server(() => {
    ann = sign_up("ann")
    upload = one_protein("LVNELTEFAK", "1163.642301 1163.642302 1162.623389", [("ion", "MH+")])
    expect rows_for(ann, "gel", upload)
      == ["a,1,1,10,LVNELTEFAK,0,1162623389,1,1163642301,11636,10.000,,1163630665"]
    expect ann.get("/digests/gel").text_at("ion") == "MH+"
  })
}

test "an alkylated peptide's MH+ only matches if the upload says so" with scenarios {
  with_server(() => {
    ann = sign_up("ann")
    expect rows_for(ann, "gel", one_protein("YICDNQDTISSK", "1443.642", alkylated))
      == ["a,1,1,12,YICDNQDTISSK,0,1385613295,1,1443642000,-35,-0.024,1xC+57.021464,1443642035"]

    expect rows_for(ann, "plain", one_protein("YICDNQDTISSK", "1443.642")).is_empty()
  })
}

test "a modification's letter stands only for itself" with scenarios {
  with_server(() => {
    upload = one_protein("IJLLK", "598.441784 600.441784", [("fixed_modifications", "L+1, W+5")])
    expect rows_for(sign_up("ann"), "gel", upload)
      == ["a,1,1,5,IJLLK,0,598441784,2,600441784,0,0.000,2xL+1.000000,600441784"]
  })
}

test "a peptide has a form for each count that its residues and the limit allow" with scenarios {
  rows = [
    "a,1,1,4,AMMK,0,479223612,1,479223612,0,0.000,,479223612",
    "a,1,1,4,AMMK,0,479223612,2,495218527,0,0.000,1xM+15.994915,495218527",
    "a,1,1,4,AMMK,0,479223612,3,511213442,0,0.000,2xM+15.994915,511213442",
  ]

  with_server(() => {
    ann = sign_up("ann")
    for (limit, count) in [("3", 3), ("1", 2), ("0", 1), ("", 3)] {
      upload = one_protein("AMMK", "479.223612 495.218527 511.213442 527.208357", [
        ("variable_modifications", "M+15.994915"),
        ("max_variable_modifications", limit),
      ])

      expect rows_for(ann, "gel{limit}", upload) == rows[..count].map(row => Text(row))
      expect ann.get("/digests/gel{limit}").json_at("counts")
        == "\{\"proteins\":1,\"peptides\":1,\"ambiguous_peptides\":0,\"matches\":{count}}"
    }
  })
}

fn cmwck(variable: Str) -> TestUpload {
  one_protein("CMWCK", "799.281539 669.243696", [
    ("fixed_modifications", "C+57.021464"),
    ("variable_modifications", variable),
  ])
}

test "forms of equal mass stay separate, but a modification's sites don't" with scenarios {
  with_server(() => {
    ann = sign_up("ann")
    expect rows_for(ann, "two", cmwck("M+15.994915, W+15.994915")) == [
      "a,1,1,5,CMWCK,0,669243696,1,799281539,0,0.000,2xC+57.021464 1xW+15.994915,799281539",
      "a,1,1,5,CMWCK,0,669243696,1,799281539,0,0.000,2xC+57.021464 1xM+15.994915,799281539",
    ]
    expect rows_for(ann, "one", cmwck("MW+15.994915"))
      == ["a,1,1,5,CMWCK,0,669243696,1,799281539,0,0.000,2xC+57.021464 1xMW+15.994915,799281539"]
  })
}

test "trypsin cuts after a modified residue, and fixed shifts are outside the limit"
    with scenarios {
  more: List<(Text, Text)> = [
    ("fixed_modifications", "K+8.014199"),
    ("variable_modifications", "Q-17.026549"),
    ("max_variable_modifications", "1"),
  ]

  upload = TestUpload {
    ..one_protein("GGKQGK", "268.162655 572.32531", more),
    missed_cleavages: "1",
  }

  with_server(() => {
    ann = sign_up("ann")
    expect rows_for(ann, "gel", upload) == [
      "a,1,1,3,GGK,0,260148456,1,268162655,0,0.000,1xK+8.014199,268162655",
      "a,1,1,6,GGKQGK,1,573323461,2,572325310,0,0.000,2xK+8.014199 1xQ-17.026549,572325310",
    ]
    reply = ann.get("/digests/gel")
    expect reply.int_at("counts.peptides") == 3 and reply.int_at("counts.matches") == 2
    expect reply.json_at("variable_modifications") == `["Q-17.026549"]`
    expect reply.int_at("max_variable_modifications") == 1
  })
}

test "without modifications or an ion, the limit adds no columns" with scenarios {
  more: List<(Text, Text)> = [
    ("ion", "neutral"),
    ("fixed_modifications", ""),
    ("variable_modifications", ""),
    ("max_variable_modifications", "3"),
  ]

  with_server(() => {
    ann = sign_up("ann")
    _ = rows_for(ann, "gel", TestUpload { more })
    expect ann.get("/digests/gel/matches").body == plain_header + albumin_row
  })
}
