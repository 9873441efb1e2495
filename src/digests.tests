import server/scenarios {
  TestClient, anonymous, becomes_true, checkpoint, consistently, count_files_containing, day, kill,
  set_peer, start, wait,
}
import ./samples { TestUpload, plain_header }
import ./scenes {
  delivered, email_for, finished, refused_field, sign_up, submit, with_server, with_settings,
}

test "a digest is saved with its settings, for its researcher alone" with scenarios {
  with_server(() => {
    (ann, bo) = (sign_up("ann"), sign_up("bo"))
    expect submit(ann, "gel", TestUpload { missed_cleavages: "9", tolerance_ppm: "4.5" }).status()
      == 201
    expect submit(anonymous(), "gel").status() == 401

    kill()
    start([])
    expect ann.get("/digests/gel").int_at("missed_cleavages") == 9
    expect ann.get("/digests").json_at("digests.0.tolerance_ppm") == "4.500"
    expect bo.get("/digests/gel").status() == 404
    expect submit(bo, "gel").status() == 201
  })
}

// Returns the names on each page of the client's list.
fn pages_of(client: TestClient, limit: Int) -> List<List<Text>> {
  var pages = List<List<Text>>(), from = ""
  loop {
    page = client.get("/digests?from={from}&limit={limit}")
    pages.push(List.filled_by(page.int_at("digests.size"), at => page.text_at("digests.{at}.name")))
    if page.json_at("next") == "null" { return pages }
    from = page.text_at("next")
  }
}

test "a list's pages have all of its researcher's digests, and never run on into another's"
    with scenarios {
  with_server(() => {
    // Whatever order their ids are in, two of them have another's rows after their own.
    clients = ["ann", "bo", "cy"].map(name => sign_up(name))
    for at, client in clients {
      for name in ["c", "a", "d", "b"] { expect submit(client, "{name}{at}").status() == 201 }
    }

    for at, client in clients {
      expect pages_of(client, 2) == [["a{at}", "b{at}"], ["c{at}", "d{at}"]]
      expect pages_of(client, 3) == [["a{at}", "b{at}", "c{at}"], ["d{at}"]]
    }
  })
}

test "a page has 50 digests, or any limit from 1 to 200" with scenarios {
  with_server(() => {
    ann = sign_up("ann")
    for i in 0..51 { expect submit(ann, "gel{i}").status() == 201 }

    page = ann.get("/digests")
    expect page.int_at("digests.size") == 50 and page.json_at("next") != "null"
    expect pages_of(ann, 200).map(names => names.size) == [51]
    for limit in [0, 201] {
      expect refused_field(ann.get("/digests?limit={limit}")) == "limit"
    }
  })
}

test "a digest keeps its files as they were uploaded" with scenarios {
  with_server(() => {
    (ann, bo, upload) = (sign_up("ann"), sign_up("bo"), TestUpload {})
    expect submit(ann, "gel", upload).status() == 201
    expect ann.get("/digests/gel/sequences").body == upload.sequences
    expect ann.get("/digests/gel/masses").body == upload.masses
    for path in ["sequences", "masses"] { expect bo.get("/digests/gel/{path}").status() == 404 }
    expect bo.delete("/digests/gel").status() == 404
  })
}

test "deleting a digest frees its room" with scenarios {
  with_settings(["QUOTA_BYTES=5000"], () => {
    ann = sign_up("ann")
    upload = TestUpload { sequences: ">p\n{"A".repeat(3_000)}" }
    expect submit(ann, "first", upload).status() == 201
    expect submit(ann, "first", upload).status() == 200  // A repeat takes no room.
    expect submit(ann, "second", upload).status() == 403
    expect ann.delete("/digests/first").status() == 204
    expect ann.get("/digests/first").status() == 404
    expect submit(ann, "second", upload).status() == 201
  })
}

test "deleting a digest or an account erases the files, and cancels the email" with scenarios {
  path = each("/digests/gel", "/me")
  with_server(() => {
    ann = sign_up("ann")
    set_peer("smtp", :down)
    expect submit(ann, "gel").status() == 201
    _ = finished(ann, "gel")
    expect count_files_containing("LVNELTEFAK") == 3  // the upload, the matches and the store

    since = checkpoint()
    expect ann.delete(path).status() == 204
    set_peer("smtp", :ok)
    expect becomes_true(1m, () => count_files_containing("LVNELTEFAK") <= 1)
    expect consistently(2m, () => since.outgoing_calls("MAIL").is_empty())

    wait(day)  // The store takes up to this long to erase the working copies.
    expect count_files_containing("LVNELTEFAK") == 0
  })
}

test "the working copies don't outlast the email" with scenarios {
  with_server(() => {
    ann = sign_up("ann")
    _ = email_for(ann, "gel")
    wait(day)
    expect count_files_containing("LVNELTEFAK") == 2  // the upload and the matches
  })
}

test "a digest never gets the results of a deleted one that had its name" with scenarios {
  with_server(() => {
    ann = sign_up("ann")
    since = checkpoint()
    simulate(only: [], () => {
      expect submit(ann, "gel").status() == 201
      expect ann.delete("/digests/gel").status() == 204
      expect submit(ann, "gel", TestUpload { masses: "500" }).status() == 201
      expect delivered(ann, "gel") == "sent"
    })

    expect ann.get("/digests/gel/matches").body == plain_header
    expect since.outgoing_calls("MAIL").count(email => email.contains("gel: 0 matches")) == 1
  })
}
