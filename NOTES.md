# Notes

## Open questions about the spec
None.

## Rules that must always hold
A peptide has a *form* for each combination of modifications that it may carry, as README.md explains.

1. No field of my upload is ignored: it's used, or the upload is refused.
2. No file is searched that has a PIR header, or a `;` line between two residues of one protein.
3. My protein is cut after every K or R that isn't followed by P, and nowhere else. With no missed
   cleavages, its peptides join up to give it back.
4. A peptide that's said to have m missed cleavages has exactly m sites inside it, and m is never
   over my limit.
5. No form has more shifts than its residues or my limit allow.
6. A peptide's mass is exactly its residues' masses plus one water. A row's expected mass is exactly
   that, plus the shifts that it lists, plus any proton.
7. Every one of my masses is searched exactly as I wrote it, with the settings that I chose. It keeps
   its own number and its own rows, even if another rounds to the same microdalton. I'm told exactly
   once of each allowed form that it matches, and of no other. A match is within my tolerance, and
   nothing is rounded to decide that.
8. Another lab's backlog doesn't keep my digest waiting until all of it is done.
9. Once my upload is accepted, I'm emailed how it came out, even if the server restarts, or is
   upgraded while it waits, and however many forms it has. Unless the relay refuses that email, it's
   tried for about three days of the server's running before it's given up.
10. Nobody else sees my sequences or my results, and they're only mailed to my own address.

## Other rules
These are the ones that neither SPEC.md nor README.md gives.

### Accounts and their data
- Anyone who shows that an email address is theirs may have an account. There's no password reset.
- A researcher's digests are kept until they delete them or leave. What a deleted digest held is
  erased from the server's disk within a day.
- An upload that's over its researcher's quota gets 403. There's no limit on all accounts together.

### Uploads
- A digest's name is 1 to 80 ASCII letters, digits, hyphens, underscores and dots.
- A setting that's sent as a file is refused. An unknown field is named before any other mistake in
  the upload's fields. A file input that was left empty, with no file name and no bytes, wasn't sent.
- An upload is only the same as an earlier one if its modifications and their letters are in the
  same order. A default equals the same value written out.

### The two files
- A file's lines may end in LF, CR LF or CR, in any mix.
- A file with several mistakes is refused for the first that's met, reading from the top. A `;` line
  is met as a mistake at the next line that has residues.
- In a FASTA file, a protein's name is its header's first word, of up to 1,000 bytes. Case, spaces,
  blank lines and a final `*` are ignored. A protein with no residues is refused.
- Only a `>` header begins another protein. So a `;` line between residues is the line at fault even
  if those before it end in `*`.
- In a list of masses, blank lines and lines that begin with `#` are ignored. An exponent has at most
  three digits.

### Modifications
- A modification's letter stands only for itself, even I, J and L. Modifications never change where
  trypsin cuts.
- A shift's number is spelled as a mass's is, so `C+.5` and `C+5e1` are taken. It's always shown with
  six decimals, so a summary and an email give `M+16` as `M+16.000000`.
- A list of modifications that has only spaces is empty. One with nothing before or after a comma is
  refused.
- If a letter is in both lists, the field at fault is `variable_modifications`.

### The search and its results
- A difference of exactly the tolerance is a match.
- U and O are selenocysteine and pyrrolysine, and J weighs what I and L do.
- A peptide with a B, an X or a Z matches nothing, but the rest of its protein is still searched.
  Trypsin cuts between K or R and an X.
- A form is listed once for each place that its peptide occurs. Forms are in order of protein,
  position, and each variable modification's count in turn.
- The two extra columns are there even if no form can carry the modifications that were given.
- A protein's name that a spreadsheet could run as a formula gets a `'` before it in the results.
- Results are never shortened to fit a limit.

### The line
- A lab is the domain of a researcher's email address, whatever its case and whether it's spelled in
  Unicode or with xn--. Each subdomain is a lab of its own, and there's no list of labs. So everyone
  at gmail.com shares one lab's turns. A domain in full-width letters is another lab.
- Since only two digests run at once, two slow searches can hold up other labs until one ends.
- Small uploads wait in the same line as large ones, and there are no turns within a lab.
- Deleted digests that are together in a lab's line cost it at most one turn for every 1,000.

### Emails
- A digest that fails, or that matches nothing, is emailed too.
- Every email goes to the researcher's address with its ASCII letters in lower case, since that's the
  spelling that their sign-up code confirmed.
- A relay's refusal that may be the server's fault, such as `554 5.7.1`, is retried.
- An email's time for retries counts from its own first failure.
- An undeliverable email is never sent again, and nor are any later parts. The results can still be
  downloaded.
- An email can arrive twice after a crash. Both copies have the same Message-ID.

### Upgrades
- Digests from before there were modifications have the default ion, modifications and limit on them.
- A waiting digest whose files are now refused fails when its turn comes, and with `unreadable_upload`
  even if it also has too many matches. Its email has the refusal's words, and its files can still be
  downloaded. The server's own trouble, such as a full disk, is retried instead.
