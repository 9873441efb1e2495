import server/scenarios { anonymous, day, wait }
import ./scenes { mailed_code, sign_up, with_server }

test "signing up takes the code that was mailed to that address" with scenarios {
  with_server(() => {
    code = mailed_code("ann@example.com")
    expect scenes.join("bo@example.com", code).status() == 403
    expect scenes.join("ann@example.com", "aaaa-aaaa-aaaa").status() == 403
    expect scenes.join("ann@example.com", code).status() == 201
    expect scenes.log_in("ann").get("/digests").status() == 200

    // Only the address's owner learns that it's taken.
    expect scenes.join("ann@example.com", code).status() == 409
    expect scenes.join("ann@example.com", "aaaa-aaaa-aaaa").status() == 403
  })
}

test "logging out ends only that session" with scenarios {
  with_server(() => {
    (first, second) = (sign_up("ann"), scenes.log_in("ann"))
    expect first.post("/logout", "").status() == 204
    expect first.get("/digests").status() == 401 and second.get("/digests").status() == 200
  })
}

test "logging in takes the right password" with scenarios {
  with_server(() => {
    _ = sign_up("ann")
    reply = anonymous().post("/login", `{"email":"ann@example.com","password":"a wrong password"}`)
    expect reply.status() == 401 and reply.text_at("error") == "bad_password"
  })
}

test "an old session needs the password to delete the account" with scenarios {
  with_server(() => {
    ann = sign_up("ann")
    wait(day)
    expect ann.delete("/me").status() == 403
    expect ann.call("DELETE", "/me", `{"password":"a long password"}`).status() == 204
  })
}
