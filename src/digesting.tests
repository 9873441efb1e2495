import server/scenarios { TestClient, becomes_true, set_disk_fault }
import ./scenes { Form, finished, sign_up, submit, with_server, with_settings }

test "a digest is done in the background, and its results can be downloaded" with scenarios {
  with_server(() => {
    ann = sign_up("ann")
    expect submit(ann, "gel").text_at("status") == "waiting"
    reply = finished(ann, "gel")
    expect reply.text_at("status") == "done"
    expect reply.json_at("counts")
      == `{"proteins":1,"peptides":5,"ambiguous_peptides":2,"matches":1}`
    expect ann.get("/digests/gel/matches").body == search.header + scenes.albumin_row
    expect sign_up("bo").get("/digests/gel/matches").status() == 404
  })
}

// Each of its 100 masses matches, which takes about 7,000 bytes.
fn many_matches() -> Form { Form { masses: "1162.62\n".repeat(100) } }

test "a digest fails if its results are too large, or there's no room for them" with scenarios {
  (setting, failure) =
    each(("MAX_RESULTS_BYTES=5000", "too_many_matches"), ("QUOTA_BYTES=5000", "over_quota"))
  with_settings([setting], () => {
    ann = sign_up("ann")
    expect submit(ann, "gel", many_matches()).status() == 201
    reply = finished(ann, "gel")
    expect reply.text_at("status") == "failed" and reply.text_at("failure") == failure
    expect ann.get("/digests/gel/matches").status() == 409

    expect submit(ann, "small").status() == 201
    expect finished(ann, "small").text_at("status") == "done"
  })
}

fn count_waiting(client: TestClient) -> Int { client.get("/digests").body.count(`"waiting"`) }

test "two labs' backlogs don't hold up a third lab, however many researchers they have"
    with scenarios {
  with_server(() => {
    busy = ["a", "b", "c", "d", "e", "f", "g", "h"].map(name => {
      sign_up(name, lab: if name < "e" { "big.example.com" } else { "huge.example.com" })
    })

    ann = sign_up("ann")

    set_disk_fault(:slow(200ms))  // The work itself takes no simulated time.
    tasks.each_index(24, i => expect submit(busy[i % 8], "gel{i}").status() == 201)
    expect submit(ann, "gel").status() == 201
    ahead = busy.sum(client => count_waiting(client))
    expect ahead >= 16

    // She waits for the two that are running, and at most one more turn for each lab.
    _ = finished(ann, "gel")
    expect busy.sum(client => count_waiting(client)) >= ahead - 5
    expect becomes_true(5m, () => busy.all(client => count_waiting(client) == 0))
  })
}

expect lab_of("Ann@Chem.Example.EDU") == "chem.example.edu"
