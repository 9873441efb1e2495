// What this release does with the digests that an earlier one left.
import server/scenarios { checkpoint, wait }
import ./earlier_release {
  await_saved_results, start_earlier, start_this_release, upgrade_while_waiting, with_releases,
}
import ./samples { TestUpload, albumin_row, plain_header, with_sequences }
import ./scenes { attachment, delivered, emails_to, finished, only_email, sign_up, submit }

test "a waiting digest that an upgrade makes unreadable fails, and its researcher is told why"
    with scenarios {
  (sequences, mistake) = each(
    (">a note\rversion 2\nLVNELTEFAK", "line 2: a sequence can only have letters"),
    (">first\nGGK\n;second\nLVNELTEFAK", "line 3: a header has to begin with >"),
  )
  with_releases([], () => {
    (ann, upload) = (sign_up("ann"), with_sequences(sequences))
    since = checkpoint()
    upgrade_while_waiting(ann, "gel", upload)
    reply = finished(ann, "gel")
    expect reply.text_at("status") == "failed" and reply.text_at("failure") == "unreadable_upload"
    expect ann.get("/digests/gel/sequences").body == upload.sequences
    expect ann.get("/digests/gel/masses").body == upload.masses
    expect ann.get("/digests/gel/matches").status() == 409

    expect delivered(ann, "gel") == "sent"
    email = only_email(emails_to(ann, since))
    expect email.header("subject") == "Digest gel failed"
    expect email.contains("sequences: {mistake}") and email.contains("delete this one first")

    expect ann.delete("/digests/gel").status() == 204
    expect submit(ann, "gel").status() == 201
    expect finished(ann, "gel").text_at("status") == "done"
  })
}

test "a digest that had finished keeps its results, though its file would now be refused"
    with scenarios {
  upload = with_sequences(">first / GGK / ;second / LVNELTEFAK")
  with_releases([], () => {
    ann = sign_up("ann")
    start_earlier(:skipping_comments)
    expect submit(ann, "gel", upload).status() == 201
    await_saved_results("first,1,4,13,")

    start_this_release()
    expect submit(ann, "gel", upload).status() == 400
    expect delivered(ann, "gel") == "sent"
    expect ann.get("/digests/gel").text_at("status") == "done"
    expect ann.get("/digests/gel/sequences").body == upload.sequences
    expect ann.get("/digests/gel/matches").body
      == plain_header + "first,1,4,13,LVNELTEFAK,0,1162623389,1,1162623389,0,0.000\r\n"
  })
}

test "digests from before there were modifications are emailed as they would have been"
    with scenarios {
  with_releases([], () => {
    ann = sign_up("ann")
    since = checkpoint()
    start_earlier(:with_relay_down)
    expect submit(ann, "done").status() == 201
    await_saved_results("albumin,1,3,12,")
    upgrade_while_waiting(ann, "waiting", TestUpload {})

    for name in ["done", "waiting"] {
      expect delivered(ann, name) == "sent"
      email = only_email(emails_to(ann, since).filter(it => it.contains("Digest {name}: ")))
      expect attachment(email, "{name}.csv") == plain_header + albumin_row
      expect submit(ann, name).status() == 200
      expect ann.get("/digests/{name}").body.contains(
        `"ion":"neutral","fixed_modifications":[],"variable_modifications":[],"max_variable_modifications":2`
      )
    }
  })
}

table SequenceLine | text: Str {
  protein          | ">p\nLVNELTEFAK"
  repeated_peptide | ">p\n{"LVNELTEFAK".repeat(8)}\n>q\nK"
  header           | ">q"
  pir_header       | ">P1;q"
  residues         | "GGK"
  comment          | "; a note"
  wrong            | "version 2"
}

table MassLine | text: Str {
  matching     | "1162.62\n1162.63"
  comment      | "# a note"
  wrong        | "0"
}

type SequenceLines = List<SequenceLine> where it.size <= 4
type MassLines = List<MassLine> where it.size <= 2

test "whatever an earlier release accepted comes out as it would if it were uploaded now" (
  sequence_lines: SequenceLines,
  mass_lines: MassLines,
) with scenarios {
  set_time_limit(120s)
  upload = TestUpload {
    sequences: sequence_lines.map(line => line.text).join("\n"),
    masses: mass_lines.map(line => line.text).join("\n"),
  }

  // The results of `repeated_peptide` are too large, and mustn't hide a mistake that follows them.
  with_releases(["MAX_RESULTS_BYTES=1000"], () => {
    ann = sign_up("ann")
    since = checkpoint()
    upgrade_while_waiting(ann, "old", upload)
    expect delivered(ann, "old") == "sent"
    email = only_email(emails_to(ann, since))

    reply = submit(ann, "new", upload)
    if reply.status() == 400 {
      expect ann.get("/digests/old").text_at("failure") == "unreadable_upload"
      expect email.contains(reply.text_at("message"))
    } else {
      expect finished(ann, "new").text_at("status") == ann.get("/digests/old").text_at("status")
      expect ann.get("/digests/old/matches").body == ann.get("/digests/new/matches").body
      expect not ann.get("/digests/old").contains("unreadable_upload")
    }
  })
}

test "whatever fails in the server, only an unreadable digest fails as one, and each is emailed"
    with scenarios {
  set_time_limit(10m)
  with_releases([], () => {
    ann = sign_up("ann")
    since = checkpoint()
    start_earlier(:never_searching)
    expect submit(ann, "bad", TestUpload { masses: "1\nx" }).status() == 201
    expect submit(ann, "good").status() == 201
    simulate(() => {
      start_this_release()
      wait(2s)
    })

    expect delivered(ann, "bad") == "sent" and delivered(ann, "good") == "sent"
    expect ann.get("/digests/bad").text_at("failure") == "unreadable_upload"
    expect since.outgoing_calls("MAIL").any(email => email.contains("masses: line 2: "))
    expect ann.get("/digests/good/matches").body == plain_header + albumin_row
  })
}
