// These tests run the real server on a simulated network, disk and clock.
import server/access_test { Customer }
import server/request_search
import server/scenarios { anonymous }
import server/two_worlds
import ./samples { TestUpload }
import ./scenes { log_in, sign_up, submit, with_server }

test "a new researcher has no digests, and a stranger can't list any" with scenarios {
  with_server(() => {
    expect sign_up("ann").get("/digests").int_at("digests.size") == 0
    expect anonymous().get("/digests").status() == 401
  })
}

test "anyone can ask whether the server is up" with scenarios {
  with_server(() => expect anonymous().get("/healthz").status() == 200)
}

// The next two tests find each route by themselves, starting from this researcher.
fn set_up_researcher(name: Str) -> Customer {
  (owner, spare) = (sign_up(name), log_in(name))
  _ = submit(owner, "gel-of-{name}", TestUpload { sequences: ">{name}\nMRLVNELTEFAK" })
  _ = scenes.delivered(owner, "gel-of-{name}")
  Customer { people: [owner], leavers: [(spare, spare.new_request("POST", "/logout", ""))] }
}

test "each route keeps researchers apart" with scenarios {
  set_time_limit(5m)
  access_test.run(with_server, set_up_researcher)
}

test "no sequence of requests breaks a rule" (seed: request_search.Seed) with scenarios {
  set_time_limit(120s)
  request_search.run(with_server, seed, set_up_researcher)
}

// Ann submits her digest in only one of two worlds, and the others then try every route in both.
test "nobody else can tell that Ann has a digest" with scenarios {
  two_worlds.run(with_server, worlds => {
    (ann, bo) = (set_up_researcher("ann").people[0], set_up_researcher("bo").people[0])
    _ = worlds.secretly(owner: ann, outsiders: [bo, anonymous()], () => submit(ann, "secret"))
  })
}
