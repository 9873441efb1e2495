// What becomes of an email through the relay's outages, and the server's own downtime.
import server/scenarios {
  TestClient, checkpoint, day, kill, move_clock, power_loss, send_sigterm, set_peer, start, wait,
}
import ./earlier_release { start_earlier, start_this_release, with_releases }
import ./samples { albumin_row, many_matches, plain_header }
import ./scenes {
  attachment, delivered, files_mailed, finished, mail_only_first_part, sign_up, small_emails,
  submit, three_parts, with_server, with_settings,
}

test "an email waits out the relay's outage, for up to three days" with scenarios {
  set_time_limit(2m)
  (outage, expected) = each((3h, "sent"), (70h, "sent"), (day * 4, "undeliverable"))
  with_server(() => {
    ann = sign_up("ann")
    set_peer("smtp", :down)
    expect submit(ann, "gel").status() == 201
    expect finished(ann, "gel").text_at("email") == "pending"
    wait(outage)
    set_peer("smtp", :ok)
    expect delivered(ann, "gel") == expected
    expect ann.get("/digests/gel/matches").status() == 200
  })
}

test "an email that's waiting is still sent after the server has been down for days"
    with scenarios {
  with_server(() => {
    ann = sign_up("ann")
    set_peer("smtp", :down)
    since = checkpoint()
    expect submit(ann, "gel").status() == 201
    expect finished(ann, "gel").text_at("email") == "pending"
    wait(10s)
    power_loss()
    wait(day * 4)
    set_peer("smtp", :ok)
    start([])
    expect delivered(ann, "gel") == "sent"
    expect files_mailed(since) == ["gel.csv"]
  })
}

// The relay has been down for ten seconds when the server is killed, and still is when it starts.
fn restart_after_four_days() {
  wait(10s)
  kill()
  wait(day * 4)
  start([])
}

test "days when the server is off don't count toward an email's three" with scenarios {
  set_time_limit(2m)
  (outage, expected) = each((30s, "sent"), (48h, "sent"), (day * 4, "undeliverable"))
  with_server(() => {
    ann = sign_up("ann")
    since = checkpoint()
    set_peer("smtp", :down)
    expect submit(ann, "gel").status() == 201
    _ = finished(ann, "gel")
    restart_after_four_days()
    wait(outage)
    set_peer("smtp", :ok)
    expect delivered(ann, "gel") == expected

    results = plain_header + albumin_row
    mailed = since.outgoing_calls("MAIL").map(email => attachment(email, "gel.csv"))
    if expected == "sent" { expect mailed == [results] } else { expect mailed.is_empty() }
    expect ann.get("/digests/gel/matches").body == results
  })
}

test "days when the server is off don't count against a later part" with scenarios {
  set_time_limit(2m)
  outage = each(30s, 48h)
  with_settings([small_emails], () => {
    ann = sign_up("ann")
    since = checkpoint()
    mail_only_first_part(ann)
    set_peer("smtp", :down)
    restart_after_four_days()
    wait(outage)
    set_peer("smtp", :ok)
    expect delivered(ann, "gel") == "sent"
    expect files_mailed(since) == three_parts
  })
}

type Email = only_part | later_part | failure | from_earlier_release

// Leaves this email of the digest gel pending, after a few tries at a relay that answers like this.
fn fail_to_mail(client: TestClient, email: Email, trouble: scenarios.PeerResponse) {
  if email is :later_part { mail_only_first_part(client) }
  set_peer("smtp", trouble, optional: true)
  match email {
    :later_part => {}
    :only_part => expect submit(client, "gel").status() == 201
    :failure => {
      expect submit(client, "gel", many_matches(2_000)).status() == 201
      expect finished(client, "gel").text_at("status") == "failed"
    }
    :from_earlier_release => {
      start_earlier(:with_relay_down)
      expect submit(client, "gel").status() == 201
    }
  }

  wait(10s)
}

type Stop = killed | lost_power | shut_down
type Hours = Int where 0 <= it <= 100
data Restart { stop: Stop, hours_off: Hours, hours_running: Hours }
type Restarts = List<Restart> where 1 <= it.size <= 3

test "however the server stops and starts, any email is tried for three days of its running" (
  email: Email,
  is_put_off: Bool,
  restarts: Restarts,
) with scenarios {
  set_time_limit(10m)
  with_releases([small_emails, "MAX_RESULTS_BYTES=100000"], () => {
    ann = sign_up("ann")
    fail_to_mail(ann, email, if is_put_off { :status(451) } else { :down })

    var hours_tried = 0
    for restart in restarts {
      match restart.stop {
        :killed => kill()
        :lost_power => power_loss()
        :shut_down => send_sigterm()
      }

      wait(1h * restart.hours_off, jumps: 1)
      start_this_release()
      wait(1h * restart.hours_running + 5s, jumps: 10)
      hours_tried += restart.hours_running
      if ann.get("/digests/gel").text_at("email") == "undeliverable" {
        expect hours_tried >= 72
        return
      }

      expect restart.hours_running < 96
    }

    set_peer("smtp", :ok)
    wait(1h, jumps: 10)
    expect delivered(ann, "gel") == "sent"
  })
}

test "an email's three days aren't used up by another's, or by a change of date" with scenarios {
  set_time_limit(2m)
  with_server(() => {
    ann = sign_up("ann")
    set_peer("smtp", :down)
    for name in ["first", "second"] {
      expect submit(ann, name).status() == 201
      wait(48h)
    }

    move_clock(day * 4)
    wait(30s)
    set_peer("smtp", :ok)
    expect delivered(ann, "first") == "undeliverable" and delivered(ann, "second") == "sent"
  })
}
