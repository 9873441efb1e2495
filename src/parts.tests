import server/scenarios {
  becomes_true, checkpoint, consistently, day, kill, send_sigterm, set_peer, start, wait,
}
import ./samples { TestUpload, plain_header, wide_header }
import ./scenes {
  attachment, attachment_name, delivered, emails_for, files_mailed, mail_only_first_part,
  mail_some_parts, sign_up, small_emails, submit, three_parts, with_settings,
}

fn rows_in_parts(rows: Str, max_bytes: Size) -> List<Text> {
  file = "head\n{rows}"
  split(file, 5, max_bytes).map(part => Text(file[part.start..part.end]))
}

test "each part takes as many whole lines as fit" {
  expect rows_in_parts("a\nbb\nc\n", 7) == ["a\nbb\nc\n"]
  expect rows_in_parts("a\nbb\nc\n", 6) == ["a\nbb\n", "c\n"]
  expect rows_in_parts("a\nbb\nc\n", 5) == ["a\nbb\n", "c\n"]
  expect rows_in_parts("a\nbb\nc\n", 3) == ["a\n", "bb\n", "c\n"]
}

test "a line that's too long gets a part to itself, and no part is empty" {
  expect rows_in_parts("a\nlong\nb\nc\n", 4) == ["a\n", "long\n", "b\nc\n"]
  expect rows_in_parts("long\nlonger\n", 4) == ["long\n", "longer\n"]
  expect rows_in_parts("long\n", 4) == ["long\n"]
}

expect rows_in_parts("", 3) == [""]

// The rest have the server email its results in parts.

test "large results are split over several emails, and no match is left out" with scenarios {
  (ion, mass, header) = each(("neutral", "1162.62", plain_header), ("MH+", "1163.63", wide_header))
  upload = TestUpload { masses: "{mass}\n".repeat(1_000), more: [("ion", ion)] }
  with_settings([small_emails], () => {
    ann = sign_up("ann")
    var joined = Text(header)
    for at, email in emails_for(ann, "gel", upload) {
      expect email.header("subject") == "Digest gel: 1,000 matches (part {at + 1} of 3)"
      part = attachment(email, "gel-part{at + 1}.csv")
      expect part.size <= 30_000
      joined.add(part.strip_prefix(header) else panic("each part has the header"))
    }

    expect joined.lines().size == 1_001 and joined == ann.get("/digests/gel/matches").body
  })
}

test "the longest unmodified row fits in the smallest email that an operator may choose"
    with scenarios {
  // Each quote is doubled, and no longer peptide is within 10% of the heaviest mass.
  sequences = ">={`"`.repeat(999)}\n{"G".repeat(19_485)}"
  upload = TestUpload { sequences, masses: "1000000\n1000000", tolerance_ppm: "100000" }
  with_settings([small_emails], () => {
    ann = sign_up("ann")
    since = checkpoint()
    expect emails_for(ann, "gel", upload).map(attachment_name) == three_parts[..2]

    send_sigterm()
    start(["MAX_ATTACHMENT_BYTES=29999"])
    expect becomes_true(10s, () => since.exit_codes() == [0, 2])
  })
}

test "a row that a negative shift makes longer than an email is still sent whole" with scenarios {
  // Each G weighs 7.021464 daltons, so even the longest protein is light enough to match.
  longest = "G".repeat(100_000)
  upload = TestUpload {
    sequences: ">a\nG\n>b\n{longest}\n>c\nG",
    masses: "25.032029\n702164.410565",
    more: [("fixed_modifications", "G-50")],
  }

  rows = [
    "a,1,1,1,G,0,75032029,1,25032029,0,0.000,1xG-50.000000,25032029",
    "b,2,1,100000,{longest},0,5702164410565,2,702164410565,0,0.000,100000xG-50.000000,702164410565",
    "c,3,1,1,G,0,75032029,1,25032029,0,0.000,1xG-50.000000,25032029",
  ]

  with_settings([small_emails], () => {
    emails = emails_for(sign_up("ann"), "gel", upload)
    expect emails.map(attachment_name) == three_parts
    for at, email in emails {
      expect attachment(email, three_parts[at]) == "{wide_header}{rows[at]}\r\n"
    }
  })
}

test "if the relay refuses a later part, the digest is undeliverable, and not sent" with scenarios {
  accepted = each(1, 2)
  with_settings([small_emails], () => {
    ann = sign_up("ann")
    since = checkpoint()
    mail_some_parts(ann, accepted)
    set_peer("smtp", :status(550))
    expect delivered(ann, "gel") == "undeliverable"

    // No other part follows, and the results can still be downloaded whole.
    set_peer("smtp", :ok)
    wait(15m)
    expect files_mailed(since) == three_parts[..accepted]
    expect ann.get("/digests/gel").text_at("email") == "undeliverable"
    expect ann.get("/digests/gel/matches").body.lines().size == 1_001
  })
}

test "if the relay puts off a later part, the digest is pending until it goes" with scenarios {
  set_time_limit(2m)
  (outage, parts, expected) = each((1h, 3, "sent"), (day * 4, 1, "undeliverable"))
  with_settings([small_emails], () => {
    ann = sign_up("ann")
    since = checkpoint()
    mail_some_parts(ann, 1)
    set_peer("smtp", :status(451))
    expect consistently(1m, () => ann.get("/digests/gel").text_at("email") == "pending")

    kill()
    start([])
    wait(outage)
    set_peer("smtp", :ok)
    expect delivered(ann, "gel") == expected
    expect files_mailed(since) == three_parts[..parts]
  })
}

test "deleting a digest between its parts stops the rest" with scenarios {
  with_settings([small_emails], () => {
    ann = sign_up("ann")
    since = checkpoint()
    mail_only_first_part(ann)

    // The old digest's job mustn't send or count an email for a new one of the same name.
    expect ann.delete("/digests/gel").status() == 204
    expect submit(ann, "gel").status() == 201
    set_peer("smtp", :ok)
    expect delivered(ann, "gel") == "sent"
    wait(15m)
    expect files_mailed(since) == ["gel-part1.csv", "gel.csv"]
  })
}
