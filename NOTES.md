# Notes

## Open questions about the spec
None.

## Rules that must always hold
1. My protein is cut after every K or R that isn't followed by P, and nowhere else. With no missed
   cleavages, its peptides join up to give it back.
2. A peptide that's said to have m missed cleavages has exactly m sites inside it, and m is never
   over my limit.
3. A peptide's mass is exactly its residues' masses plus one water.
4. I'm told exactly once of each match of each allowed form, and of no other. A match is within my
   tolerance, and nothing is rounded to decide that.
5. Once my upload is accepted, I'm emailed how it came out, even if the server restarts, or is
   upgraded while it waits, and however many forms it has.
6. Nobody else sees my sequences or my results, and they're only mailed to my own address.
7. Another lab's backlog doesn't keep my digest waiting until all of it is done.
8. No file is searched that has a PIR header, or a `;` line between two residues of one protein.
9. No form has more shifts than its residues or my limit allow.
10. A row's expected mass is exactly its peptide's mass, plus the shifts that it lists, plus any
    proton.
11. A list whose masses have at most six decimals gives exactly the results that it gave before more
    were allowed.
12. Every mass keeps its own number and its own rows, even if two round to the same microdalton.
13. No field of my upload is ignored: it's used, or the upload is refused.
14. Unless the relay refuses my email, it's tried for about three days of the server's running before
    it's given up.
15. Every one of my masses is searched exactly as I wrote it, with the settings that I chose.

## Other rules
The owner has decided these:
- The tolerance is a share of a form's expected mass, and not of the observed one. A difference of
  exactly the tolerance is a match.
- Masses are monoisotopic, and either neutral or MH+. A researcher has to convert any other ion's.
- A mass is from 0.000001 to 1,000,000 daltons as it's written, with up to 18 decimals once any
  exponent is applied. Zeros past the eighteenth are ignored, and any other digit there is refused.
- A match is decided on my mass as it's written, and not on `observed_uda`. So at 0 ppm,
  `1162.6233891` doesn't match a peptide of 1162.623389.
- `observed_uda` is my mass rounded to the nearest microdalton, and a half goes to the even one. Both
  errors are worked out from it. One form's rows are in order of it, and then of `observation_number`.
- A modification's letter stands only for itself, even I, J and L. Modifications never change where
  trypsin cuts.
- A letter that's in both lists of modifications is a mistake in `variable_modifications`.
- An upload is only the same as an earlier one if its modifications and their letters are in the
  same order. A default equals the same value written out.
- Digests from before there were modifications have the default settings.
- A peptide with a B, an X or a Z has no mass, and matches nothing. The rest of its protein is still
  searched.
- A lab is the domain of a researcher's email address, whatever its case and its Unicode or xn--
  form. Each subdomain is a lab of its own, and there's no list of labs. So everyone at gmail.com
  shares one lab's turns. A domain in full-width letters is another lab.
- Two slow searches can hold up other labs until one ends, and there are no turns within a lab.
- Uploads that arrive together each take memory of their own.
- A digest that the server hasn't the memory for waits until the limit is raised.
- A header is one line. If it's wrapped, any further line of letters and spaces is read as residues.
- Only an upper-case header is PIR's.
- A relay's refusal that may be the server's fault, such as `554 5.7.1`, is retried. An undeliverable
  email is never sent again.
- Results that don't fit in an email are split over several. Past the limit on their total size the
  digest fails, and they're never shortened. A search of 20,000 proteins can reach it with 10,000
  masses, at 2 missed cleavages and 10 ppm.
- A single row that's too long for an attachment gets an email to itself.
- Anyone who shows that an email address is theirs may have an account. There's no password reset.
  Each account has a quota, and there's no limit on all accounts together.

And these were chosen where the spec is silent:
- Two digests run at once, and at most one of them is any one lab's. Small uploads wait in the same
  line as large ones.
- Deleted digests that are together in a lab's line cost it at most one turn for every 1,000.
- An upload with a mistake is refused at once, with the field and the line at fault.
- A waiting digest whose files the running release would refuse fails with `unreadable_upload` when
  its turn comes, even if it also has too many matches. Its email has the refusal's words, and its
  files can still be downloaded. The server's own trouble, such as a full disk, is retried instead.
- An uploaded file's lines may end in LF, CR LF or CR, in any mix.
- In a FASTA file, a protein's name is its header's first word, of up to 1,000 bytes. Case, spaces,
  blank lines and a final `*` are ignored. A protein with no residues is refused.
- Only a `>` header begins another protein. So a `;` line between residues is the line at fault even
  if those before it end in `*`.
- A file with several mistakes is refused for the first that's met, reading from the top. A `;` line
  is met as a mistake at the next line that has residues.
- U and O are selenocysteine and pyrrolysine, and J weighs what I and L do. Trypsin cuts between K or
  R and an X.
- In a list of masses, blank lines and lines that begin with `#` are ignored. An exponent has at most
  three digits.
- A shift's number is spelled as a mass's is, so `C+.5` and `C+5e1` are taken. It's always shown with
  six decimals, so a summary and an email give `M+16` as `M+16.000000`.
- A list of modifications that has only spaces is empty. One with nothing before or after a comma is
  refused.
- A setting that's sent as a file is refused. An unknown field is named before any other mistake in
  the form's fields. A file input that was left empty, with no file name and no bytes, wasn't sent.
- A form is listed once for each place that its peptide occurs and each observation that it matches,
  even if two observations are equal. Forms are in order of protein, position, and each variable
  modification's count in turn.
- The two extra columns are there whenever a modification is given, even if no form can carry it.
- A protein's name that a spreadsheet could run as a formula gets a `'` before it in the results.
- A digest's name is 1 to 80 ASCII letters, digits, hyphens, underscores and dots.
- A researcher can keep 10,000 digests, until they delete them or leave. An upload that's over their
  quota gets 403, and a digest whose results would be over it fails.
- Every email goes to the researcher's address with its ASCII letters in lower case, since that's the
  spelling that their sign-up code confirmed.
- A digest that fails, or that matches nothing, is emailed too.
- Each email's three days count from its first failure, and begin again at each restart. Once they're
  over, or the relay refuses it, it's undeliverable, any later parts aren't sent, and the results can
  still be downloaded.
- An email can arrive twice after a crash. Both copies have the same Message-ID.
- What a deleted digest held is erased from the server's disk within a day.
