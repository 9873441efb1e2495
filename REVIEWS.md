# Reviews
Both bugs below have since been fixed, and NOTES.md has the owner's answers to the questions.

## 2027-01-07, of 9d6b273
One small bug, in reading the form. None was found in the search, the line, the emails or privacy.

### Bug: text sent as `masses` or `sequences` is dropped without warning if a file has that name too

    printf '>a\nLVNELTEFAK\n' > a.fasta; echo 500 > one.txt; echo 1162.62 > two.txt
    curl -X PUT 127.0.0.1:8080/digests/gel -H 'Authorization: Bearer TOKEN' \
      -F sequences=@a.fasta -F masses=@one.txt -F 'masses=<two.txt' \
      -F missed_cleavages=0 -F tolerance_ppm=10

- **The right answer** is 400 for `masses`, and no digest. NOTES.md says that an upload with a mistake
  is refused at once, with the field at fault. Two files of that name get 400, and so does the text
  alone, or any setting that's sent twice.
- **The program** gave 201, searched only one.txt, and emailed 0 matches, though 1162.62 matches.
  Leaving out the second file's `@`, as in `-F masses=two.txt`, does the same. So does sending
  `sequences` as both a file and text. Sending the upload again with other text gets 200.

### For the owner to decide
These were all seen, and aren't counted as bugs.
1. **Words on a line of their own are read as residues.** If an editor wraps a header, as in
   `>a Serum albumin, Homo`, `sapiens`, `LVNELTEFAK`, the upload gets 201 and LVNELTEFAK's match is
   missed. So it is with a PIR file whose header is in lower case (`>p1;a`), a gap that README.md
   names.
2. **NumPy's default format can still get 400.** `savetxt` uses `%.18e`, which writes 842.5094 as
   `8.425094000000000278e+02`. That has 16 decimals, as most masses under 1,000 will. It's the
   ticket's rule, but such a list still has to be rounded by hand.
3. **Two slow searches hold up every other lab.** A one-peptide digest waited 20 seconds behind two
   uploads of 1.5 MB, and README.md's slowest takes up to 18 minutes. The wait also shows that other
   labs have work. Within a lab there are no turns, so a researcher waited for all of a colleague's.
4. **A domain in full-width letters is another lab.** `b@ｅxample.com` was searched while
   `a@example.com` had a worker, though NOTES.md says that a domain's Unicode form doesn't matter.
   Signing up that way takes a relay that delivers to that spelling.
5. **Memory grows with the uploads that arrive together.** README.md's 450 MB is for one. Sixteen of
   49 MB at once, from four accounts, took 1.8 GB. All were accepted and emailed.
6. **Only some of a relay's refusals make an email `undeliverable`.** `550 5.1.1` did at once, but
   after `554 5.7.1` it stayed `pending`. That's the mail library's rule. No route sends an
   undeliverable email again.

The open question in NOTES.md stands: at 0 ppm, `1162.6233891` doesn't match 1162.623389.

### What was tried
All but the last were through the built server.
- 600 random searches with 38,992 rows, against a separate model in exact fractions whose masses came
  from chemical formulas. They had modifications, MH+, 15 decimals, halves, mixed line endings, and
  masses a femtodalton each side of the tolerance. Every row agreed.
- About 130 odd spellings of masses, settings, modifications, names and FASTA files, repeated fields,
  and about 50 email addresses.
- Uploads at the size limit: 10 million proteins, 50 million blank lines, and a 50 MB number or header.
  Each took under 5 seconds. Also 12 MB sent at 100 KB a second, and repeats at a full quota.
- A relay on the loopback address, over TLS. Results of 57 MB arrived whole in 9 emails. One mailbox's
  refusals and delays held up nobody else's email.
- Six researchers uploading, deleting and reusing names, through 22 kills and restarts that changed
  the attachment limit. All 360 digests were emailed whole, and each repeated email kept its id.
- Sixteen uploads racing for a name, a stranger's and a colleague's requests, labs' turns, a shutdown
  during a search, and leaving and rejoining with digests in line.
- An upgrade from a real build of b5c061f, from before modifications, with digests waiting. The
  results were the same, byte for byte.
- A slip in a scratch copy: with `Query.new` keeping only the first 1,000 masses and allowing no missed
  cleavages, all 82 claims were still proved. The committed code is right, and README.md now says that
  this step is only tested.

Not tried: the slowest upload, disk faults, and anything that takes days, such as erasure or giving up
on an email.

## 2027-01-07, of 16dfb09
A second review of the same code, which looked where the first didn't. One small bug, in giving up on
an email. No wrong match, lost file or leak was found. The bug and the questions above still stand.

### Bug: after days of downtime, an email that had failed once gets only one more try
The relay is down for ten seconds, and then the server is off for four days. When it comes back, the
relay takes 30 seconds longer. With the imports of src/mailing.tests, this test fails:

    test "an email outlasts downtime and then a short outage" with scenarios {
      with_server(() => {
        ann = sign_up("ann")
        set_peer("smtp", :down)
        expect submit(ann, "gel").status() == 201
        _ = finished(ann, "gel")
        wait(10s)
        kill()
        wait(day * 4)
        start([])
        wait(30s)
        set_peer("smtp", :ok)
        expect delivered(ann, "gel") == "sent"
      })
    }

- **The right answer** is `sent`. NOTES.md says that an email is tried for three days unless the relay
  refuses it, and that I'm emailed even if the server restarts. README.md says that it's emailed despite
  days of downtime. This one was tried for under a minute, and never refused.
- **The program** marked it `undeliverable` at its first try after the restart. So did the built server,
  with its date moved on four days, after two tries in all that each got `451 4.3.0 try again later`.
  The researcher gets no email, though the results can still be downloaded. It stays `pending` if the
  server was off for two days, or if no try had failed before it stopped.

### For the owner to decide
1. **With 512 MB of memory, an accepted digest can wait for ever.** README.md says that the largest takes
   about 450 MB. With `STET_MEMORY=512M`, 48,000 copies of the protein `MRLVNELTEFAK`, named `protein`,
   and 17 of the mass `1162.62` got 201, at 0 missed cleavages and 10 ppm. Its results are 57 MB. It ran
   out of memory 8 times in 4 minutes, and was still `waiting` after a restart. Only the log says why.
   The lab's next digest was done meanwhile. With `600M` it finished, as results of 54 MB did with
   `512M`. NOTES.md says that the server's own trouble is retried, so it isn't counted as a bug, but
   README.md could give the limit that a server needs.

### What was tried
On a simulated clock and disk:
- Erasure within a day of deleting a digest or an account, with a kill, a power loss or a shutdown every
  three hours. Neither the sequence nor the digest's name was left.
- Five kinds of relay outage that lasted five days, and kills or a full disk around an email's last try.
  No email was left `pending`.
- Syncs that fail from each of 17 points on, and then a power loss. The results were whole and emailed.

Through the built server, with a TLS relay on the loopback address:
- Upgrades from real builds of 44114b9, 6edbd61 and dcf06ae, with digests waiting and one partly emailed.
  All were emailed, and what was then deleted was gone from the disk a day later. Going back to the
  first two is refused at startup once a digest has a modification.
- Results just under and just over 60 MB, and 57 MB in one email and in 1,919. Headers of 50 MB made of
  control bytes or invalid UTF-8. Masses of 1,000,000 daltons at 100,000 ppm.
- 10,020 uploads from one researcher, eight at a time. Exactly 10,000 were accepted, listed and emailed.
- A results file that's cut short, changed or missing, which gives 503 or a broken download, and never
  wrong rows. Also deleting a digest during its download, a linked data folder, and a second server.
- Limits that are lowered under saved digests, stalled uploads, a relay's lost reply, `SMTP_LOGIN`,
  idempotency keys, and resuming the download of a digest that has been replaced.
- 23 odd addresses, most of them Unicode. Results always went where the sign-up code had.
- The slowest upload, slow/most_forms.stet, which passed in under 10 minutes.

Not tried: restoring a backup, a relay on port 465, and a real disk that's full.
