# Peptide Digest Mass Matcher

An HTTP service that cuts proteins into peptides as trypsin does, matches their masses against the
ones that you observed, and emails you the results. Uploads wait in a line in which labs take turns.
SPEC.md is the brief, and NOTES.md has what was decided where it's silent.

## Running it

    stet build
    SMTP=log MAIL_FROM=digests@example.org tmp/main

With `SMTP=log`, emails are printed and not sent. Ask for a code, and sign up with it:

    curl 127.0.0.1:8080/codes --json '{"email": "ann@example.com"}'
    curl 127.0.0.1:8080/join --json '{"email": "ann@example.com", "password": "a long password", "code": "CODE"}'

Then submit a digest, under a name that you choose, with the token that came back:

    printf '>albumin\nMRLVNELTEFAKAXK\n' > proteins.fasta
    printf '1162.62\n500\n' > masses.txt
    curl -X PUT 127.0.0.1:8080/digests/gel-1 -H 'Authorization: Bearer TOKEN' \
      -F sequences=@proteins.fasta -F masses=@masses.txt -F missed_cleavages=1 -F tolerance_ppm=10
    curl 127.0.0.1:8080/digests/gel-1/matches -H 'Authorization: Bearer TOKEN'

The email has the same file attached:

    protein,protein_number,start,end,peptide,missed_cleavages,mass_uda,observation_number,observed_uda,error_uda,error_ppm
    albumin,1,3,12,LVNELTEFAK,0,1162623389,1,1162620000,-3389,-2.915

Positions count from 1, and include `end`. A `_uda` is in microdaltons. `observed_uda` is your mass
rounded to the nearest one, and a half goes to the even one. The error is `observed_uda` less the
peptide's mass, and `error_ppm` is that error, rounded for display. A peptide's rows, or each form's,
are in order of `observed_uda`, and then of `observation_number`.

A match is decided on your mass as you wrote it, before any rounding. So at the edge of the tolerance,
a row's error may be up to half a microdalton over it, and a mass that only rounds into it has no row.

This searches MH+ masses, with alkylated cysteine and with methionine that may be oxidized:

    printf '>albumin\nYICDNQDTISSKTVMENFVAFVDK\n' > proteins.fasta
    printf '1443.642\n1415.688\n' > masses.txt
    curl -X PUT 127.0.0.1:8080/digests/gel-2 -H 'Authorization: Bearer TOKEN' \
      -F sequences=@proteins.fasta -F masses=@masses.txt -F missed_cleavages=1 -F tolerance_ppm=10 \
      -F ion=MH+ -F fixed_modifications=C+57.021464 -F variable_modifications=M+15.994915

With any modification or MH+, the results have two more columns:

    protein,protein_number,start,end,peptide,missed_cleavages,mass_uda,observation_number,observed_uda,error_uda,error_ppm,modifications,expected_uda
    albumin,1,1,12,YICDNQDTISSK,0,1385613295,1,1443642000,-35,-0.024,1xC+57.021464,1443642035
    albumin,1,13,24,TVMENFVAFVDK,0,1398685338,2,1415688000,471,0.333,1xM+15.994915,1415687529

`modifications` counts those that the row's form carries, fixed first. `mass_uda` is still the
peptide's unmodified neutral mass, and `expected_uda` adds the shifts and any proton (1,007,276) to
it. The tolerance and both errors are measured from `expected_uda`. A digest's `peptides` counts a
peptide once, whatever its forms, and its `matches` counts rows.

| Field | What it takes |
|-|-|
| `sequences` | A FASTA file. A protein has up to 100,000 residues, and the whole form up to 50 MB |
| `masses` | A file of up to 100,000 monoisotopic masses, one on each line. Each is from 0.000001 to 1,000,000 daltons, with up to 18 decimals once any exponent is applied. Zeros past those are ignored |
| `missed_cleavages` | 0 to 9 |
| `tolerance_ppm` | 0 to 100,000, with up to 3 decimals |
| `ion` | `neutral` or `MH+`. If it's left out or empty, `neutral` |
| `fixed_modifications` | Up to 10, separated by commas, or none. Each is on every residue that it names |
| `variable_modifications` | Up to 4, or none. Each may be on any number of the residues that it names |
| `max_variable_modifications` | 0 to 3 variable shifts on one peptide, in all. If it's left out or empty, 2 |

Any other field gets a 400. So does one that's sent twice, even as a file and as empty text.

A modification is upper-case residue letters, a sign and a shift in daltons, as in `STY+79.966331` or
`Q-17.026549`. The shift is from -50 to +5000, isn't 0, and has up to 6 decimals. B, X and Z are
refused, and so is a letter that appears twice in the two lists. A mass can't show which residue is
modified, so a peptide has one form for each allowed combination of counts.

A FASTA header is one line. If it's wrapped, any further line of letters and spaces is read as residues.

Two older forms of sequence file get a 400, with the line at fault:
- A PIR file has to be converted to FASTA. A header is PIR's if its name begins with `P1;`, `F1;`,
  `DL;`, `DC;`, `RL;`, `RC;`, `N1;`, `N3;` or `XX;`, in upper case.
- A header has to begin with `>`. A line that begins with `;` is refused if it has residues of one
  protein both before it and after it. Anywhere else it's a comment, and is ignored.

| Route | What it does |
|-|-|
| `PUT /digests/NAME` | Submits a digest (201). The same upload again gets 200 and isn't searched again, even if it failed, unless its files are now refused (400). A different one gets 409 |
| `GET /digests/NAME` | Shows its settings, its `status` (waiting, done or failed) and its `email` (pending, sent or undeliverable) |
| `GET /digests/NAME/matches`, `/sequences`, `/masses` | Downloads its results, or what was uploaded |
| `GET /digests?from=&limit=` | Lists yours by name. Pass a page's `next` as `from` |
| `DELETE /digests/NAME` | Deletes it, and cancels its work and its emails |
| `POST /codes`, `/join`, `/login`, `/logout`, `DELETE /me` | Accounts. `/login` takes `email` and `password` |
| `GET /healthz` | Says that the server is up |

A failed digest's `failure` is `too_many_matches`, `over_quota` or `unreadable_upload`. The last means
that the server was upgraded while it waited, and now refuses one of its files. The email says why.

An email is `undeliverable` once the relay refuses it, or it has failed for three days while the server
ran. Time when the server is off doesn't count, and a restart begins the three days again.

| Setting | What it is | Default |
|-|-|-|
| `SMTP` | The relay's HOST:PORT, which has to offer TLS | required |
| `SMTP_LOGIN` | user:password@HOST | none |
| `MAIL_FROM` | The sender's address | required |
| `MAX_ATTACHMENT_BYTES` | Larger results are split over several emails. A single row that's larger, which takes a negative shift and a limit under about 103000, is sent whole | 7000000 |
| `MAX_RESULTS_BYTES` | A digest with larger results fails. It can only be lowered | 60000000 |
| `QUOTA_BYTES` | Each researcher's room for uploads and results | 1000000000 |
| `STET_MEMORY` | The server's memory limit. See below for what it needs | the container's or the machine's |
| `HOST`, `PORT`, `DATA` | Where it listens, and the folder for its data | 127.0.0.1, 8080, data |

A search of 20,000 proteins takes about a second. The slowest upload that we could devise takes 30 to
60 without modifications, and 7 to 18 minutes with them, depending on the machine. The largest holds
up other writes for about a second. The gate doesn't run the slowest, but this does:

    stet build -o tmp/main && stet build slow/most_forms.stet -o tmp/most_forms
    export PROGRAM=$PWD/tmp/main PORT=8090 URL=http://127.0.0.1:8090
    cd $(mktemp -d) && $OLDPWD/tmp/most_forms

### Memory
Set `STET_MEMORY=2G`. That's enough for two of the largest digests at once, each with an upload of
50 MB and results of 60 MB. We measured such pairs: none ran out at `2G` or `1G`, and some did at `768M`.
The process peaked at about 750 MB, but the limit has to be well over what it's seen to use. Uploads
that arrive together each take memory of their own, which is about 200 MB for the largest.

With too little, an upload may be refused, or its digest may be accepted and stay `waiting`. It's tried
again until you restart the server with a higher limit, just as it waits out a full disk. Only the log
says why, in lines like these:

    task stopped: Memory (the process's limit is 400 MB, with 298 MB in use, …
    jobs: try 5 of 22d77209… in digests failed, so it will be retried: it ran out of memory

## What's proved
The proofs take Stet's libraries at their word, including the store, sign-in and the job queue.

**Your upload**
- In both files, a line ends at any LF, CR LF or CR, so a header or a comment can't hide the next line.
- If a list of masses is accepted, none is dropped, repeated or moved.
- No file is searched that has a PIR header, or a `;` line between two residues of one protein, even if
  an earlier release accepted it.
- Once a digest is saved, its settings and its files can't be changed, nor its outcome replaced.

These are only tested: reading the form, reading the number on a line, that good files are accepted,
which others are refused and in what words, and saving files and results and reading them back.

**The search**
- The search uses every mass that was read from your list, once each, unchanged and under its own
  number, and every setting that's saved with your digest. The rules below hold for exactly those.
- A protein's digest has every peptide that trypsin's rule and your limit allow, once each, and no
  others. Each has exactly as many missed cleavages as it says, and no more than the limit. With no
  missed cleavages, they join up to give the protein back.
- A peptide's mass is the exact sum of the table's residue masses and one water. It has no mass exactly
  when it has a B, an X or a Z.
- No form has more of a modification than it has residues for, or more variable shifts than your limit.
  Its expected mass is exactly its peptide's mass, plus its shifts, plus any proton.
- A form matches exactly those masses that are within the tolerance, with no rounding.
- If a search succeeds, its CSV has one row for each match of each allowed form of each peptide in the
  FASTA file, in order, and no other rows. Each has the right peptide, position, masses and `error_uda`.
- `observed_uda` is the nearest microdalton, with a half going to the even one. A form's rows are in
  order of it and then of `observation_number`, and masses that round the same each keep their own.

These are only tested too: the CSV's header, the text of its `protein`, `error_ppm` and
`modifications` cells, the counts, when results are too large, and that no letter is in two
modifications.

**The emails**
- Splitting results into parts loses no byte, repeats none, and cuts no line. Only a part of one row
  can be larger than the size that it's split to.
- A digest isn't marked `sent` until the relay has accepted as many emails as it has parts.
- A digest's emails are addressed to its researcher, and to nobody else.

These are only tested: what's in each email, that it's sent in the end, that the job queue passes on
the relay's answer for the right digest, and that a researcher has to confirm their address.

**Privacy**
- A saved digest, or the server's working copy of its files, can only be read for its researcher, or
  by a background job that names them. The proof doesn't cover which researcher a job names, or where
  the data goes once it has been read.
- A request changes only its caller's digests and working copies, and a job only those of the
  researcher whom it names.
- Looking up a digest by name gives you the same answer, whatever digests anyone else has.
- Your list has only your own digests.

These are only tested: that showing, downloading and deleting use that lookup, that an upload's reply
gives nothing away, and which of your digests are on each page of your list.

## What's checked at run time
- A researcher has at most 10,000 digests.
- The proved rules about changes to saved digests are also checked at every change.

## What's only tested
Besides what's named above:
- The table of masses, against the residues' chemical formulas.
- The whole CSV and the counts, against a slow model that tries every substring, on proteins of up
  to 3,000 residues, and with modifications on short ones.
- That a form is refused, or else each of its fields makes a difference to the search.
- That a mass with up to six decimals is read as it was before more were allowed.
- That an accepted digest is emailed whole, despite crashes, power losses, disk faults, lost calls
  and days of downtime, and is shown as undeliverable if the relay refuses one of its parts.
- That an email which the relay doesn't refuse is tried for three days of the server's running,
  whatever its restarts, even if an earlier release queued it.
- That a digest which waited through an upgrade is emailed, with the results or the refusal that the
  same upload would now get, and that no fault of the server's makes a good one `unreadable_upload`.
  The earlier release in these tests is a stand-in that accepts any files, and saves this release's
  types. That earlier data can be read is checked by the compiler, against saved/.
- That labs take turns, that two digests run at once, and that no lab has both.
- That deleting a digest stops its search, and that deleted digests leave the line and no others do.
- That no route's reply tells anyone else that a digest exists. How long a reply or a digest takes
  isn't covered, so the wait in line shows that other labs have work.
- That `STET_MEMORY=2G` is enough for two of the largest digests at once, and that a digest which has
  too little waits, and finishes once the limit is raised.
- The largest upload, nearly the largest results and 100,000 masses that all round the same, through
  the built server, and outside the gate, that the upload with the most forms finishes and is emailed.
