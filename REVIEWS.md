# Reviews

## 2027-01-07, of 9d6b273
One small bug, in reading the form. None was found in the search, the line, the emails or privacy.

### Bug: text sent as `masses` or `sequences` is dropped without warning if a file has that name too

    printf '>a\nLVNELTEFAK\n' > a.fasta; echo 500 > one.txt; echo 1162.62 > two.txt
    curl -X PUT 127.0.0.1:8080/digests/gel -H 'Authorization: Bearer TOKEN' \
      -F sequences=@a.fasta -F masses=@one.txt -F 'masses=<two.txt' \
      -F missed_cleavages=0 -F tolerance_ppm=10

- **The right answer** is 400 for `masses`, and no digest. NOTES.md says that an upload with a mistake
  is refused at once, with the field at fault. Two files of that name get 400, and so does the text
  alone, or any setting that's sent twice.
- **The program** gave 201, searched only one.txt, and emailed 0 matches, though 1162.62 matches.
  Leaving out the second file's `@`, as in `-F masses=two.txt`, does the same. So does sending
  `sequences` as both a file and text. Sending the upload again with other text gets 200.

### For the owner to decide
These were all seen, and aren't counted as bugs.
1. **Words on a line of their own are read as residues.** If an editor wraps a header, as in
   `>a Serum albumin, Homo`, `sapiens`, `LVNELTEFAK`, the upload gets 201 and LVNELTEFAK's match is
   missed. So it is with a PIR file whose header is in lower case (`>p1;a`), a gap that README.md
   names.
2. **NumPy's default format can still get 400.** `savetxt` uses `%.18e`, which writes 842.5094 as
   `8.425094000000000278e+02`. That has 16 decimals, as most masses under 1,000 will. It's the
   ticket's rule, but such a list still has to be rounded by hand.
3. **Two slow searches hold up every other lab.** A one-peptide digest waited 20 seconds behind two
   uploads of 1.5 MB, and README.md's slowest takes up to 18 minutes. The wait also shows that other
   labs have work. Within a lab there are no turns, so a researcher waited for all of a colleague's.
4. **A domain in full-width letters is another lab.** `b@ｅxample.com` was searched while
   `a@example.com` had a worker, though NOTES.md says that a domain's Unicode form doesn't matter.
   Signing up that way takes a relay that delivers to that spelling.
5. **Memory grows with the uploads that arrive together.** README.md's 450 MB is for one. Sixteen of
   49 MB at once, from four accounts, took 1.8 GB. All were accepted and emailed.
6. **Only some of a relay's refusals make an email `undeliverable`.** `550 5.1.1` did at once, but
   after `554 5.7.1` it stayed `pending`. That's the mail library's rule. No route sends an
   undeliverable email again.

The open question in NOTES.md stands: at 0 ppm, `1162.6233891` doesn't match 1162.623389.

### What was tried
All but the last were through the built server.
- 600 random searches with 38,992 rows, against a separate model in exact fractions whose masses came
  from chemical formulas. They had modifications, MH+, 15 decimals, halves, mixed line endings, and
  masses a femtodalton each side of the tolerance. Every row agreed.
- About 130 odd spellings of masses, settings, modifications, names and FASTA files, repeated fields,
  and about 50 email addresses.
- Uploads at the size limit: 10 million proteins, 50 million blank lines, and a 50 MB number or header.
  Each took under 5 seconds. Also 12 MB sent at 100 KB a second, and repeats at a full quota.
- A relay on the loopback address, over TLS. Results of 57 MB arrived whole in 9 emails. One mailbox's
  refusals and delays held up nobody else's email.
- Six researchers uploading, deleting and reusing names, through 22 kills and restarts that changed
  the attachment limit. All 360 digests were emailed whole, and each repeated email kept its id.
- Sixteen uploads racing for a name, a stranger's and a colleague's requests, labs' turns, a shutdown
  during a search, and leaving and rejoining with digests in line.
- An upgrade from a real build of b5c061f, from before modifications, with digests waiting. The
  results were the same, byte for byte.
- A slip in a scratch copy: with `Query.new` keeping only the first 1,000 masses and allowing no missed
  cleavages, all 82 claims were still proved. The committed code is right, and README.md now says that
  this step is only tested.

Not tried: the slowest upload, disk faults, and anything that takes days, such as erasure or giving up
on an email.
