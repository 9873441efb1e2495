import server/scenarios {
  TestClient, becomes_true, count_files_containing, kill, set_disk_fault, start, wait,
}
import ./samples { TestUpload, albumin_row, many_matches, observing, one_protein, plain_header }
import ./scenes { finished, rows_for, sign_up, submit, with_server, with_settings }

test "a digest is done in the background, and its results can be downloaded" with scenarios {
  with_server(() => {
    ann = sign_up("ann")
    expect submit(ann, "gel").text_at("status") == "waiting"
    reply = finished(ann, "gel")
    expect reply.text_at("status") == "done"
    expect reply.json_at("counts")
      == `{"proteins":1,"peptides":5,"ambiguous_peptides":2,"matches":1}`
    expect ann.get("/digests/gel/matches").body == plain_header + albumin_row
    expect sign_up("bo").get("/digests/gel/matches").status() == 404
  })
}

test "the second line of a wrapped header is searched as residues" with scenarios {
  upload = TestUpload {
    ..observing("1162.62 1860.946907"),
    sequences: ">a Serum albumin, Homo\nsapiens\nLVNELTEFAK",
  }

  with_server(() => {
    expect rows_for(sign_up("ann"), "gel", upload)
      == ["a,1,1,17,SAPIENSLVNELTEFAK,0,1860946907,2,1860946907,0,0.000"]
  })
}

test "only the lines that have masses are numbered" with scenarios {
  upload = TestUpload { ..observing(""), masses: "# spot 4\n500\n\n# again\n1162.62" }
  with_server(() => {
    expect rows_for(sign_up("ann"), "gel", upload)
      == ["a,1,1,10,LVNELTEFAK,0,1162623389,2,1162620000,-3389,-2.915"]
  })
}

test "a peptide with U, O and J matches, and one with a B or a Z is only counted" with scenarios {
  with_server(() => {
    ann = sign_up("ann")
    expect rows_for(ann, "gel", one_protein("UOJKBKZRGR", "647.290955 231.133140")) == [
      "a,1,1,4,UOJK,0,647290955,1,647290955,0,0.000",
      "a,1,9,10,GR,0,231133140,2,231133140,0,0.000",
    ]
    expect ann.get("/digests/gel").json_at("counts")
      == `{"proteins":1,"peptides":4,"ambiguous_peptides":2,"matches":2}`
  })
}

// Trypsin cuts this protein into 11 GKs, and then 11 - m of its peptides have m missed cleavages.
// The masses are those peptides' own, and then that of GK with errors of 4.5 ppm, a little more,
// and 10%.
fn gk_upload(missed_cleavages: Int, tolerance_ppm: Str) -> TestUpload {
  var masses = ""
  for count in 1..=11 {
    mass = count * 185_116_427 + 18_010_565
    masses.add("{mass / 1_000_000}.{(mass % 1_000_000).zero_pad(6)}\n")
  }

  TestUpload {
    sequences: ">p\n{"GK".repeat(11)}",
    masses: masses + "203.127906\n203.127907\n223.439691\n",
    missed_cleavages: "{missed_cleavages}",
    tolerance_ppm,
  }
}

test "each digest is searched with its own settings, even after a restart" with scenarios {
  // Each has the researcher's two settings, and the peptides and the matches that they give.
  cases = [
    (0, "0", 11, 11),
    (0, "4.499", 11, 11),
    (0, "4.5", 11, 22),
    (0, "99999.999", 11, 33),
    (0, "100000", 11, 44),
    (1, "0", 21, 21),
    (2, "4.5", 30, 41),
    (9, "10", 65, 87),
  ]

  with_server(() => {
    researchers = [sign_up("ann"), sign_up("bo")]
    set_disk_fault(:slow(1s))  // They're all in the line at once.
    tasks.each_index(cases.size, at => {
      upload = gk_upload(cases[at].0, cases[at].1)
      expect submit(researchers[at % 2], "gel{at / 2}", upload).status() == 201
    })

    expect researchers.sum(client => count_waiting(client)) >= 4
    kill()
    set_disk_fault(:ok)
    start([])

    for at, (_, _, peptides, matches) in cases {
      (client, name) = (researchers[at % 2], "gel{at / 2}")
      reply = finished(client, name)
      expect reply.int_at("counts.peptides") == peptides
      expect reply.int_at("counts.matches") == matches
      expect client.get("/digests/{name}/matches").body.lines().size == 1 + matches
    }
  })
}

test "a digest fails if its results are too large, or there's no room for them" with scenarios {
  (setting, failure) =
    each(("MAX_RESULTS_BYTES=5000", "too_many_matches"), ("QUOTA_BYTES=5000", "over_quota"))
  with_settings([setting], () => {
    ann = sign_up("ann")
    expect submit(ann, "gel", many_matches(100)).status() == 201
    reply = finished(ann, "gel")
    expect reply.text_at("status") == "failed" and reply.text_at("failure") == failure
    expect ann.get("/digests/gel/matches").status() == 409

    expect submit(ann, "small").status() == 201
    expect finished(ann, "small").text_at("status") == "done"
  })
}

fn count_waiting(client: TestClient) -> Int { client.get("/digests").body.count(`"waiting"`) }

test "two labs' backlogs don't hold up a third lab, however many researchers they have"
    with scenarios {
  with_server(() => {
    busy = ["a", "b", "c", "d", "e", "f", "g", "h"].map(name => {
      sign_up(name, lab: if name < "e" { "big.example.com" } else { "huge.example.com" })
    })

    ann = sign_up("ann")

    set_disk_fault(:slow(200ms))  // The work itself takes no simulated time.
    tasks.each_index(24, i => expect submit(busy[i % 8], "gel{i}").status() == 201)
    expect submit(ann, "gel").status() == 201
    ahead = busy.sum(client => count_waiting(client))
    expect ahead >= 16

    // She waits for the two that are running, and at most one more turn for each lab.
    _ = finished(ann, "gel")
    expect busy.sum(client => count_waiting(client)) >= ahead - 5
    expect becomes_true(5m, () => busy.all(client => count_waiting(client) == 0))
  })
}

test "a digest doesn't wait out other labs' backlogs because its lab's was deleted" with scenarios {
  with_server(() => {
    busy = [sign_up("a", lab: "big.example.com"), sign_up("b", lab: "huge.example.com")]
    ann = sign_up("ann")

    set_disk_fault(:slow(200ms))
    tasks.each_index(40, i => expect submit(busy[i % 2], "gel{i}").status() == 201)
    tasks.each_index(30, i => expect submit(ann, "mistake{i}").status() == 201)
    tasks.each_index(30, i => expect ann.delete("/digests/mistake{i}").status() == 204)
    expect submit(ann, "gel").status() == 201
    ahead = busy.sum(client => count_waiting(client))
    expect ahead >= 20

    // She waits for the two that are running, and at most two more turns for each lab.
    _ = finished(ann, "gel")
    expect busy.sum(client => count_waiting(client)) >= ahead - 6
  })
}

type Withdrawal = deleted | replaced | researcher_left

test "a lab's wait depends on the digests that it wants, however the others were withdrawn"
    with scenarios {
  set_time_limit(120s)
  (withdrawal, restarts) = (each(Withdrawal.all), each(false, true))
  with_server(() => {
    busy = [sign_up("a", lab: "big.example.com"), sign_up("b", lab: "huge.example.com")]
    (ann, bo) = (sign_up("ann"), sign_up("bo"))

    // Bo has 15 digests ahead of each of Ann's two, in the same lab.
    set_disk_fault(:slow(200ms))
    tasks.each_index(60, i => expect submit(busy[i % 2], "gel{i}").status() == 201)
    for batch in 0..2 {
      tasks.each_index(15, i => expect submit(bo, "gel{15 * batch + i}").status() == 201)
      expect submit(ann, "gel{batch}").status() == 201
    }

    if withdrawal is :researcher_left {
      expect bo.delete("/me").status() == 204
    } else {
      tasks.each_index(30, i => {
        expect bo.delete("/digests/gel{i}").status() == 204
        if withdrawal is :replaced { expect submit(bo, "gel{i}").status() == 201 }
      })
    }

    if restarts {
      kill()
      start([])
    }

    ahead = busy.sum(client => count_waiting(client))
    expect ahead >= 30 and count_waiting(ann) >= 1

    // She waits for the two that are running, and at most three more turns for each lab.
    for batch in 0..2 {
      expect finished(ann, "gel{batch}").text_at("status") == "done"
    }

    expect busy.sum(client => count_waiting(client)) >= ahead - 8

    // Nothing that's still wanted has left the line.
    expect becomes_true(5m, () => busy.all(client => count_waiting(client) == 0))
    if withdrawal is :replaced { expect becomes_true(5m, () => count_waiting(bo) == 0) }
  })
}

// Submits two digests for each researcher at once, and returns the most that are ever seen running
// together, in all and for one lab. A digest is seen running while its results are in their own
// file, and not yet in the store.
fn most_running(researchers: [(Str, Str)]) -> (Int, Int) {
  clients = researchers.map(((name, lab)) => sign_up(name, lab))
  (count, digests) = (researchers.size, 2 * researchers.size)
  var in_all = 0, for_one_lab = 0
  set_disk_fault(:slow(200ms))
  tasks.all(
    () => loop {
      files = List.filled_by(digests, i => count_files_containing("protein{i},1,1,10,"))
      if files.all(it => it >= 2) { break }

      var labs = List<Str>()
      for i, found in files {
        if found == 1 { labs.push(researchers[i % count].1) }
      }

      in_all = max(in_all, labs.size)
      for lab in labs { for_one_lab = max(for_one_lab, labs.count(it => it == lab)) }
      wait(200ms)
    },
    () => tasks.each_index(digests, i => {
      upload = TestUpload { sequences: ">protein{i}\nLVNELTEFAK" }
      expect submit(clients[i % count], "gel{i}", upload).status() == 201
    }),
  )

  (in_all, for_one_lab)
}

test "a lab never has both workers, even if nobody else is waiting" with scenarios {
  set_time_limit(120s)
  with_server(() => expect most_running([("ann", "a.example"), ("bo", "a.example")]) == (1, 1))
}

test "two digests run at once, and they're different labs'" with scenarios {
  set_time_limit(120s)
  with_server(() => {
    researchers = [
      ("ann", "a.example"),
      ("bo", "a.example"),
      ("cy", "b.example"),
      ("di", "c.example"),
    ]
    expect most_running(researchers) == (2, 1)
  })
}

expect lab_of("Ann@Chem.Example.EDU") == "chem.example.edu"

test "spelling a domain another way doesn't make another lab" {
  email = each("ann@müller.de", "ann@MÜLLER.de", "zoë@Müller.DE", "ann@XN--mller-kva.de")
  expect lab_of(email) == "xn--mller-kva.de"
}

// No scene can keep a digest's job failing for days while the store can still save that.
expect line_options.give_up is :not_ever

test "a job that was saved without its lab can still be run" {
  place = json.decode_saved<Place>(`{"researcher":"ann","name":"gel","id":"1"}`)
  expect place.ticket.value.key() == ("ann", "gel")
}

test "a mistake isn't hidden by too many matches before it" {
  sequences = ">p\n{"LVNELTEFAK".repeat(8)}\n>q\nK\n2"
  settings = search.Settings { missed_cleavages: 0, tolerance: 10 }
  upload = Upload { sequences: copy sequences.bytes, masses: concat(["1162.62"]), settings }
  expect check_and_search(upload, 0) fails Failure.unreadable_upload(
    "sequences: line 5: a sequence can only have letters"
  )
}
