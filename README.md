# Peptide Digest Mass Matcher

An HTTP service that cuts proteins into peptides as trypsin does, matches their masses against the
ones that you observed, and emails you the results. Uploads wait in a line in which labs take turns.
SPEC.md is the brief, and NOTES.md has what was decided where it's silent.

## Running it

    stet build
    SMTP=log MAIL_FROM=digests@example.org tmp/main

With `SMTP=log`, emails are printed and not sent. Ask for a code, and sign up with it:

    curl 127.0.0.1:8080/codes --json '{"email": "ann@example.com"}'
    curl 127.0.0.1:8080/join --json '{"email": "ann@example.com", "password": "a long password", "code": "CODE"}'

Then submit a digest, under a name that you choose, with the token that came back:

    printf '>albumin\nMRLVNELTEFAKAXK\n' > proteins.fasta
    printf '1162.62\n500\n' > masses.txt
    curl -X PUT 127.0.0.1:8080/digests/gel-1 -H 'Authorization: Bearer TOKEN' \
      -F sequences=@proteins.fasta -F masses=@masses.txt -F missed_cleavages=1 -F tolerance_ppm=10
    curl 127.0.0.1:8080/digests/gel-1/matches -H 'Authorization: Bearer TOKEN'

The email has the same file attached:

    protein,protein_number,start,end,peptide,missed_cleavages,mass_uda,observation_number,observed_uda,error_uda,error_ppm
    albumin,1,3,12,LVNELTEFAK,0,1162623389,1,1162620000,-3389,-2.915

Positions count from 1, and include `end`. A `_uda` is in microdaltons, and the error is the observed
mass less the peptide's. `error_ppm` is rounded for display, and decides nothing.

| Field | What it takes |
|-|-|
| `sequences` | A FASTA file. A protein has up to 100,000 residues, and the whole form up to 50 MB |
| `masses` | A file of up to 100,000 neutral monoisotopic masses in daltons, one on each line, with up to 6 decimals |
| `missed_cleavages` | 0 to 9 |
| `tolerance_ppm` | 0 to 100,000, with up to 3 decimals |

| Route | What it does |
|-|-|
| `PUT /digests/NAME` | Submits a digest (201). The same upload again gets 200, and a different one 409 |
| `GET /digests/NAME` | Shows its `status` (waiting, done or failed) and its `email` (pending, sent or undeliverable) |
| `GET /digests/NAME/matches`, `/sequences`, `/masses` | Downloads its results, or what was uploaded |
| `GET /digests?from=&limit=` | Lists yours by name. Pass a page's `next` as `from` |
| `DELETE /digests/NAME` | Deletes it, and cancels its work and its emails |
| `POST /codes`, `/join`, `/login`, `/logout`, `DELETE /me` | Accounts. `/login` takes `email` and `password` |
| `GET /healthz` | Says that the server is up |

| Setting | What it is | Default |
|-|-|-|
| `SMTP` | The relay's HOST:PORT, which has to offer TLS | required |
| `SMTP_LOGIN` | user:password@HOST | none |
| `MAIL_FROM` | The sender's address | required |
| `MAX_ATTACHMENT_BYTES` | Larger results are split over several emails | 7000000 |
| `MAX_RESULTS_BYTES` | A digest with larger results fails. It can only be lowered | 60000000 |
| `QUOTA_BYTES` | Each researcher's room for uploads and results | 1000000000 |
| `HOST`, `PORT`, `DATA` | Where it listens, and the folder for its data | 127.0.0.1, 8080, data |

A search of 20,000 proteins takes about a second, and the slowest upload that we could devise takes
about 80. The largest takes about 450 MB of memory, and holds up other writes for about a second.

## What's proved
- A sequence's digest has every peptide that trypsin's rule and the limit allow, once each, and no
  others. Each has exactly as many sites inside it as it says, and no more than the limit. With no
  missed cleavages, they join up to give the sequence back.
- A peptide's mass is the exact sum of the table's residue masses and one water. It has none exactly
  when it has a B, an X or a Z.
- A mass matches exactly those observations that are within the tolerance, with no rounding.
- Splitting results into parts loses no byte, repeats none, and cuts no line.

## What's only tested
- The table of masses, against the residues' chemical formulas.
- Reading the two files. Also putting the proved steps together and writing the CSV, which is compared
  with a slow model that tries every substring.
- That an accepted digest is emailed whole, despite crashes, power losses, disk faults and lost calls.
- That labs take turns.
- That nobody else can see a digest or is emailed it. A change to another researcher's digest is also
  refused at run time, whichever route or job tries it.
- The largest upload, through the built server.
