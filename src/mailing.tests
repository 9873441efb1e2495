import tasks
import server/scenarios { checkpoint, consistently, day, set_disk_fault, set_peer, wait }
import ./samples { TestUpload, albumin_row, many_matches, plain_header }
import ./scenes {
  attachment, delivered, email_for, emails_to, files_mailed, finished, only_email, sign_up,
  small_emails, submit, with_server, with_settings,
}

test "the matches are emailed once, to their researcher alone" with scenarios {
  with_server(() => {
    (ann, _) = (sign_up("ann"), sign_up("bo"))
    since = checkpoint()
    expect submit(ann, "gel").text_at("email") == "pending"
    expect delivered(ann, "gel") == "sent"
    expect consistently(1m, () => since.outgoing_calls("MAIL").size == 1)

    email = only_email(emails_to(ann, since))
    expect email.header("subject") == "Digest gel: 1 match"
    expect email.contains("Tolerance: 10 ppm") and email.contains("Peptides: 5")
    expect attachment(email, "gel.csv") == plain_header + albumin_row
    expect not since.was_logged("LVNELTEFAK")
  })
}

test "a digest that matches nothing, or fails, is emailed too" with scenarios {
  with_settings(["MAX_RESULTS_BYTES=1000"], () => {
    ann = sign_up("ann")
    blank = email_for(ann, "blank", TestUpload { masses: "500" })
    wide = email_for(ann, "wide", many_matches(100))
    expect blank.header("subject") == "Digest blank: 0 matches"
    expect attachment(blank, "blank.csv") == plain_header
    expect wide.header("subject") == "Digest wide failed" and wide.contains("too many matches")
  })
}

test "an email that the relay refuses is shown as undeliverable" with scenarios {
  with_server(() => {
    ann = sign_up("ann")
    set_peer("smtp", :status(550))
    expect submit(ann, "gel").status() == 201
    expect delivered(ann, "gel") == "undeliverable"
  })
}

test "a digest is still emailed after the disk has been full for days" with scenarios {
  set_time_limit(2m)
  is_done = each(false, true)
  with_server(() => {
    ann = sign_up("ann")
    since = checkpoint()
    set_peer("smtp", :slow(5s))
    set_disk_fault(:slow(1s))
    expect submit(ann, "gel").status() == 201
    if is_done { _ = finished(ann, "gel") }
    set_disk_fault(:full)
    wait(day * 4)
    expect ann.get("/digests/gel").text_at("status") == if is_done { "done" } else { "waiting" }
    expect ann.get("/digests/gel").text_at("email") == "pending"
    set_disk_fault(:ok)
    expect delivered(ann, "gel") == "sent"
    expect files_mailed(since) == ["gel.csv"]
  })
}

test "researchers who submit together are each mailed only their own results" with scenarios {
  with_server(() => {
    names = ["ann", "bo", "Cy"]  // Cy's code and results both go to the address in lower case.
    since = checkpoint()
    clients = names.map(name => sign_up(name, lab: "{name}.example"))
    simulate(only: [], () => tasks.each_index(3, at => {
      upload = TestUpload { sequences: ">secret{at}\nLVNELTEFAK" }
      expect submit(clients[at], "gel", upload).status() == 201
      expect delivered(clients[at], "gel") == "sent"
    }))

    for at, name in names {
      expect since.places_reached("secret{at}") == [:mail("{name}@{name}.example".lower_ascii())]
    }
  })
}

// This runs many times, with a crash, a power loss, a disk fault or a lost call at each step.
test "whatever fails, an accepted digest is emailed whole, and any copy has the same id"
    with scenarios {
  set_time_limit(10m)
  with_settings([small_emails], () => {
    ann = sign_up("ann")
    upload = many_matches(500)
    since = checkpoint()
    reply = simulate(() => {
      first_try = submit(ann, "gel", upload)
      wait(2s)  // The server digests it, and sends both emails.
      first_try
    })

    // A client that wasn't told that it was accepted sends it again.
    if reply.end is not :status(201) { expect submit(ann, "gel", upload).status() is 200 | 201 }
    expect delivered(ann, "gel") == "sent"

    var rows = 0, ids = Set<Text>()
    for number in 1..=2 {
      copies = since.outgoing_calls("MAIL ann@example.com")
        .filter(email => email.contains("part {number} of 2"))
      first = copies.first() else panic("part {number} never came")
      expect copies.all(email => email.body == first.body)
      for email in copies { ids.add(email.header("message-id")) }
      rows += attachment(first, "gel-part{number}.csv").lines().size - 1
    }

    expect rows == 500 and ids.size == 2
  })
}
