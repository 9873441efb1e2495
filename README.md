# Peptide Digest Mass Matcher

This HTTP service helps a proteomics lab to identify proteins. You upload candidate sequences and the
peptide masses that you measured. The service cuts each protein into peptides as the enzyme trypsin
does, and emails you every peptide that matches one of your masses. Each such search is called a
*digest*, and digests wait in a line in which labs take turns.

- [A first search](#a-first-search)
- [Reference for researchers](#reference-for-researchers)
- [Running a server](#running-a-server)
- [What's proved](#whats-proved), [what's checked at run time](#whats-checked-at-run-time) and
  [what's only tested](#whats-only-tested)
- [Running the checks](#running-the-checks)

SPEC.md is the brief. NOTES.md has the rules that must always hold, and the finer ones that this page
leaves out.

## A first search
You need `stet` and `curl`. Run these steps in one shell, starting in the project's folder.

Build the server, and start it in an empty folder. With `SMTP=log`, it writes emails to its log and
doesn't send them.

```sh
stet build
program=$PWD/tmp/main
cd "$(mktemp -d)"
SMTP=log MAIL_FROM=digests@example.org "$program" > server.log 2>&1 &
server=$!
url=http://127.0.0.1:8080
until curl -fs -o /dev/null $url/healthz; do sleep 1; done
```

Sign up. This asks for a code, reads it from the logged email, and exchanges it for a token.

```sh
curl -s $url/codes --json '{"email": "ann@example.com"}'
until grep -q 'Your code is' server.log; do sleep 1; done
code=$(sed -n 's/.*Your code is: \([^"]*\).*/\1/p' server.log)
token=$(curl -s $url/join \
  --json '{"email": "ann@example.com", "password": "a long password", "code": "'"$code"'"}' |
  sed 's/.*"token":"\([^"]*\)".*/\1/')
auth="Authorization: Bearer $token"
```

Submit a digest under a name that you choose, wait until it's done, and download its results.

```sh
printf '>albumin\nMRLVNELTEFAKAXK\n' > proteins.fasta
printf '1162.62\n500\n' > masses.txt
curl -s -w '\n' -X PUT $url/digests/gel-1 -H "$auth" \
  -F sequences=@proteins.fasta -F masses=@masses.txt -F missed_cleavages=1 -F tolerance_ppm=10
while curl -s $url/digests/gel-1 -H "$auth" | grep -q '"status":"waiting"'; do sleep 1; done
curl -s $url/digests/gel-1/matches -H "$auth"
```

The last command prints the file that's attached to the email. It says that the peptide LVNELTEFAK, at
positions 3 to 12 of albumin, matches your first mass, which is 2.915 parts per million too light.

```csv
protein,protein_number,start,end,peptide,missed_cleavages,mass_uda,observation_number,observed_uda,error_uda,error_ppm
albumin,1,3,12,LVNELTEFAK,0,1162623389,1,1162620000,-3389,-2.915
```

A second digest searches MH+ masses, with alkylated cysteine and with methionine that may be oxidized.

```sh
printf '>albumin\nYICDNQDTISSKTVMENFVAFVDK\n' > proteins.fasta
printf '1443.642\n1415.688\n' > masses.txt
curl -s -w '\n' -X PUT $url/digests/gel-2 -H "$auth" \
  -F sequences=@proteins.fasta -F masses=@masses.txt -F missed_cleavages=1 -F tolerance_ppm=10 \
  -F ion=MH+ -F fixed_modifications=C+57.021464 -F variable_modifications=M+15.994915
while curl -s $url/digests/gel-2 -H "$auth" | grep -q '"status":"waiting"'; do sleep 1; done
curl -s $url/digests/gel-2/matches -H "$auth"
```

Its results have two more columns.

```csv
protein,protein_number,start,end,peptide,missed_cleavages,mass_uda,observation_number,observed_uda,error_uda,error_ppm,modifications,expected_uda
albumin,1,1,12,YICDNQDTISSK,0,1385613295,1,1443642000,-35,-0.024,1xC+57.021464,1443642035
albumin,1,13,24,TVMENFVAFVDK,0,1398685338,2,1415688000,471,0.333,1xM+15.994915,1415687529
```

When you've finished, stop the server.

```sh
kill $server
```

## Reference for researchers

### Routes
Every route but `/codes`, `/join`, `/login` and `/healthz` needs your token, as `Authorization: Bearer`.

| Route | What it does |
|-|-|
| `PUT /digests/NAME` | Submits a digest (201). The same upload again gets 200 and isn't searched again, even if it failed, unless its files are now refused (400). A different one gets 409 |
| `GET /digests/NAME` | Shows its settings, its `status` (waiting, done or failed) and its `email` (pending, sent or undeliverable) |
| `GET /digests/NAME/matches`, `/sequences`, `/masses` | Downloads its results, or what was uploaded |
| `GET /digests?from=&limit=` | Lists yours by name. Pass a page's `next` as `from` |
| `DELETE /digests/NAME` | Deletes it, and cancels its work and its emails |
| `POST /codes`, `/join`, `/login`, `/logout`, `DELETE /me` | Accounts. `/login` takes `email` and `password` |
| `GET /healthz` | Says that the server is up |

### The upload
An upload is a `multipart/form-data` body with these fields. The first four are required.

| Field | What it takes |
|-|-|
| `sequences` | A FASTA file. A protein has up to 100,000 residues, and the whole upload up to 50 MB |
| `masses` | A file of up to 100,000 monoisotopic masses, one on each line. Each is from 0.000001 to 1,000,000 daltons, with up to 18 decimals once any exponent is applied. Zeros past those are ignored, and any other digit is refused |
| `missed_cleavages` | The most cleavage sites that a peptide may have inside it, from 0 to 9 |
| `tolerance_ppm` | How far a mass may be from the expected one, in parts per million. It's from 0 to 100,000, with up to 3 decimals |
| `ion` | `neutral` or `MH+`. If it's left out or empty, `neutral`. You have to convert any other ion's masses |
| `fixed_modifications` | Up to 10, separated by commas, or none. Each is on every residue that it names |
| `variable_modifications` | Up to 4, or none. Each may be on any number of the residues that it names |
| `max_variable_modifications` | 0 to 3 variable shifts on one peptide, in all. If it's left out or empty, 2 |

An upload with a mistake gets a 400 at once, which names the field and any line at fault. An unknown
field is a mistake. So is one that's sent twice, even as a file and as empty text.

A FASTA header is one line. If it's wrapped, any further line of letters and spaces is read as residues.

Two older kinds of sequence file get a 400, with the line at fault:
- A PIR file has to be converted to FASTA. A header is PIR's if its name begins with `P1;`, `F1;`,
  `DL;`, `DC;`, `RL;`, `RC;`, `N1;`, `N3;` or `XX;`, in upper case.
- A header has to begin with `>`. A line that begins with `;` is refused if it has residues of one
  protein both before it and after it. Anywhere else it's a comment, and is ignored.

### Modifications and forms
A modification is upper-case residue letters, a sign and a shift in daltons, as in `STY+79.966331` or
`Q-17.026549`. The shift is from -50 to +5000, isn't 0, and has up to 6 decimals. B, X and Z are
refused, and so is a letter that appears twice in the two lists.

A *form* is a peptide with its fixed modifications and a particular count of each variable one. A mass
can't show which residue is modified, so a peptide has one form for each allowed combination of counts.
For example, if M may be oxidized, AMMK has three forms, with no, one and two oxidations. Without
variable modifications, a peptide has just one.

### The results
The results have a row for each form and each mass that it matches. A column whose name ends in `_uda`
is in microdaltons.

| Column | What it has |
|-|-|
| `protein`, `protein_number` | The protein's name, and its place in your file, counting from 1 |
| `start`, `end` | The peptide's first and last positions in the protein, counting from 1 |
| `peptide`, `missed_cleavages` | Its residues, and how many cleavage sites are inside it |
| `mass_uda` | Its neutral mass, without modifications |
| `observation_number` | Your mass's place in your list, counting from 1. Only lines that have masses count |
| `observed_uda` | Your mass, rounded to the nearest microdalton. A half goes to the even one |
| `error_uda` | `observed_uda` less the expected mass |
| `error_ppm` | That error in parts per million, rounded for display |
| `modifications` | The count of each modification that the form carries, fixed ones first |
| `expected_uda` | The expected mass, which is `mass_uda` plus the shifts and any proton (1,007,276) |

The last two columns are only there if you gave a modification or MH+. Otherwise the expected mass is
`mass_uda`. The tolerance and both errors are measured from the expected mass. A form's rows are in
order of `observed_uda`, and then of `observation_number`.

A match is decided on your mass as you wrote it, before any rounding. So at the edge of the tolerance,
a row's error may be up to half a microdalton over it, and a mass that only rounds into it has no row.

A digest that's done also has `counts`. Its `peptides` counts a peptide once, whatever its forms, and
its `matches` counts rows.

### Failures
A failed digest's `failure` is one of these, and its email says what to do.
- `too_many_matches` means that its results are larger than the server allows.
- `over_quota` means that you have no room left for its results.
- `unreadable_upload` means that the server was upgraded while it waited, and now refuses one of its
  files.

An email is `undeliverable` once the relay refuses it, or it has failed for three days while the server
ran. Time when the server is off doesn't count, and a restart begins the three days again.

## Running a server
`stet build` writes the server to tmp/main. It reads its settings from these environment variables.

| Setting | What it is | Default |
|-|-|-|
| `SMTP` | The relay's HOST:PORT, which has to offer TLS, or `log` to log emails instead | required |
| `SMTP_LOGIN` | user:password@HOST | none |
| `MAIL_FROM` | The sender's address | required |
| `MAX_ATTACHMENT_BYTES` | Larger results are split over several emails. A single row that's larger, which takes a negative shift and a limit under about 103000, is sent whole | 7000000 |
| `MAX_RESULTS_BYTES` | A digest with larger results fails. It can only be lowered | 60000000 |
| `QUOTA_BYTES` | Each researcher's room for uploads and results | 1000000000 |
| `STET_MEMORY` | The server's memory limit. See below for what it needs | the container's or the machine's |
| `HOST`, `PORT`, `DATA` | Where it listens, and the folder for its data | 127.0.0.1, 8080, data |

### Time and size
Two digests run at once, and at most one of them is any one lab's. A search of 20,000 proteins takes
about a second. With 10,000 masses, at 2 missed cleavages and 10 ppm, it can reach the default
`MAX_RESULTS_BYTES`.

The slowest upload that we could devise takes 30 to 60 seconds without modifications, and 7 to 18
minutes with them, depending on the machine. The largest holds up other writes for about a second.

### Memory
Set `STET_MEMORY=2G`. That's enough for two of the largest digests at once, each with an upload of
50 MB and results of 60 MB. We measured such pairs: none ran out at `2G` or `1G`, and some did at `768M`.
The process peaked at about 750 MB, but the limit has to be well over what it's seen to use. Uploads
that arrive together each take memory of their own, which is about 200 MB for the largest.

With too little, an upload may be refused, or its digest may be accepted and stay `waiting`. It's tried
again until you restart the server with a higher limit, just as it waits out a full disk. Only the log
says why, in lines like these:

    task stopped: Memory (the process's limit is 400 MB, with 298 MB in use, …
    jobs: try 5 of 22d77209… in digests failed, so it will be retried: it ran out of memory

## What's proved
The proofs take Stet's libraries at their word, including the store, sign-in and the job queue.
The jobs that they leave out are listed under [What's only tested](#whats-only-tested).

**Your upload**
- In both files, a line ends at any LF, CR LF or CR, so a header or a comment can't hide the next line.
- If a list of masses is accepted, none is dropped, repeated or moved.
- No file is searched that has a PIR header, or a `;` line between two residues of one protein, even if
  an earlier release accepted it.
- Once a digest is saved, its settings and its files can't be changed, nor its outcome replaced.

**The search**
- The search uses every mass that was read from your list, once each, unchanged and under its own
  number, and every setting that's saved with your digest. The rules below hold for exactly those.
- A protein's digest has every peptide that trypsin's rule and your limit allow, once each, and no
  others. Each has exactly as many missed cleavages as it says, and no more than the limit. With no
  missed cleavages, they join up to give the protein back.
- A peptide's mass is the exact sum of the table's residue masses and one water. It has no mass exactly
  when it has a B, an X or a Z.
- No form has more of a modification than it has residues for, or more variable shifts than your limit.
  Its expected mass is exactly its peptide's mass, plus its shifts, plus any proton.
- A form matches exactly those masses that are within the tolerance, with no rounding.
- If a search succeeds, its CSV has one row for each match of each allowed form of each peptide in the
  FASTA file, in order, and no other rows. Each has the right peptide, position, masses and `error_uda`.
- `observed_uda` is the nearest microdalton, with a half going to the even one. A form's rows are in
  order of it and then of `observation_number`, and masses that round the same each keep their own.

**The emails**
- Splitting results into parts loses no byte, repeats none, and cuts no line. Only a part of one row
  can be larger than the size that it's split to.
- A digest isn't marked `sent` until the relay has accepted as many emails as it has parts.
- A digest's emails are addressed to its researcher, and to nobody else.

**Privacy**
- A saved digest, or the server's working copy of its files, can only be read for its researcher, or
  by a background job that names them. The proof doesn't cover which researcher a job names, or where
  the data goes once it has been read.
- A request changes only its caller's digests and working copies, and a job only those of the
  researcher whom it names.
- Looking up a digest by name gives you the same answer, whatever digests anyone else has.
- Your list has only your own digests.

## What's checked at run time
- A researcher has at most 10,000 digests.
- The proved rules about changes to saved digests are also checked at every change.

## What's only tested
Tests check the following, and no proof covers it.

**Your upload**
- Its fields are read correctly, and so is the number on each line of masses. A mass with up to six
  decimals is read as it was before more were allowed.
- An upload is refused, or else each of its fields makes a difference to the search.
- Good files are accepted. Which others are refused, apart from the two kinds above, and in what words,
  is also only tested.
- No letter is in two modifications.
- Files and results are saved, and read back unchanged.

**The search**
- The table of masses agrees with the residues' chemical formulas.
- The CSV's header, the text of its `protein`, `error_ppm` and `modifications` cells, and the counts
  are right. A digest fails when its results are too large.
- The whole CSV and the counts agree with a slow model that tries every substring, on proteins of up to
  3,000 residues, and with modifications on short ones.

**The line**
- Labs take turns, two digests run at once, and no lab has both.
- Deleting a digest stops its search. Deleted digests leave the line, and no others do.

**The emails**
- Each email has the right words and attachment.
- An accepted digest is emailed whole in the end, despite crashes, power losses, disk faults, lost calls
  and days of downtime. It's shown as undeliverable if the relay refuses one of its parts.
- An email that the relay doesn't refuse is tried for three days of the server's running, whatever its
  restarts, even if an earlier release queued it.
- The job queue passes on the relay's answer for the right digest.

**Privacy and accounts**
- A researcher has to confirm their address. Logging in takes their password, and logging out ends only
  that session.
- Showing, downloading and deleting a digest use the lookup that's proved private.
- Each page of your list has the right ones of your digests.
- No route's reply, including an upload's, tells anyone else that a digest exists. How long a reply or a
  digest takes isn't covered, so the wait in line shows that other labs have work.

**Upgrades**
- A digest that waited through an upgrade is emailed, with the results or the refusal that the same
  upload would now get. No fault of the server's makes a good one `unreadable_upload`.
- The earlier release in these tests is a stand-in that accepts any files, and saves this release's
  types. The compiler checks that earlier data can be read, against saved/.

**Size and memory, through the built server**
- `STET_MEMORY=2G` is enough for two of the largest digests at once. A digest that has too little
  waits, and finishes once the limit is raised.
- The server handles the largest upload, nearly the largest results, and 100,000 masses that all round
  the same.
- The upload with the most forms finishes and is emailed.

## Running the checks
These two commands are the gate that every change has to pass. The second also runs the first search
above.

    stet prove --thorough
    stet test --thorough --scripts

The gate leaves out the upload with the most forms, which takes minutes. This runs it:

    stet build -o tmp/main && stet build slow/most_forms.stet -o tmp/most_forms
    export PROGRAM=$PWD/tmp/main PORT=8090 URL=http://127.0.0.1:8090
    cd $(mktemp -d) && $OLDPWD/tmp/most_forms
