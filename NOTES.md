# Notes

## Open questions about the spec
None.

## Rules that must always hold
1. My protein is cut after every K or R that isn't followed by P, and nowhere else. With no missed
   cleavages, its peptides join up to give it back.
2. A peptide that's said to have m missed cleavages has exactly m sites inside it, and m is never
   over my limit.
3. A peptide's mass is exactly its residues' masses plus one water.
4. I'm told of every match within my tolerance, and of no other. Nothing is rounded to decide that.
5. Once my upload is accepted, I'm emailed how it came out, even if the server restarts, or is
   upgraded while it waits.
6. Nobody else sees my sequences or my results, and they're only mailed to my own address.
7. Another lab's backlog doesn't keep my digest waiting until all of it is done.
8. No file is searched that has a PIR header, or a `;` line between two residues of one protein.

## Other rules
The owner has decided these:
- The tolerance is a share of the peptide's computed mass, and not of the observed one. A difference
  of exactly the tolerance is a match.
- Masses are monoisotopic, neutral and unmodified. So a researcher has to convert m/z values first,
  and a peptide with an alkylated cysteine won't match.
- A peptide with a B, an X or a Z has no mass, and matches nothing. The rest of its protein is still
  searched.
- A lab is the domain of a researcher's email address, whatever its case and its Unicode or xn--
  form. Each subdomain is a lab of its own, and there's no list of labs. So everyone at gmail.com
  shares one lab's turns.
- Results that don't fit in an email are split over several. Past the limit on their total size the
  digest fails, and they're never shortened. A search of 20,000 proteins can reach it with 10,000
  masses, at 2 missed cleavages and 10 ppm.
- Anyone who shows that an email address is theirs may have an account. There's no password reset.
  Each account has a quota, and there's no limit on all accounts together.

And these were chosen where the spec is silent:
- Two digests run at once, and at most one of them is any one lab's. Small uploads wait in the same
  line as large ones.
- Deleted digests that are together in a lab's line cost it at most one turn for every 1,000.
- An upload with a mistake is refused at once, with the field and the line at fault.
- A waiting digest whose files the running release would refuse fails with `unreadable_upload` when
  its turn comes, even if it also has too many matches. Its email has the refusal's words, and its
  files can still be downloaded. The server's own trouble, such as a full disk, is retried instead.
- An uploaded file's lines may end in LF, CR LF or CR, in any mix.
- In a FASTA file, a protein's name is its header's first word, of up to 1,000 bytes. Case, spaces,
  blank lines and a final `*` are ignored. A protein with no residues is refused.
- Only a `>` header begins another protein. So a `;` line between residues is the line at fault even
  if those before it end in `*`.
- A file with several mistakes is refused for the first that's met, reading from the top. A `;` line
  is met as a mistake at the next line that has residues.
- U and O are selenocysteine and pyrrolysine, and J weighs what I and L do. Trypsin cuts between K or
  R and an X.
- In a list of masses, blank lines and lines that begin with `#` are ignored. A mass is over 0 and at
  most 1,000,000 daltons. One with a digit other than 0 past its sixth decimal is refused, and not
  rounded.
- A peptide is listed once for each place that it occurs and each observation that it matches, even
  if two observations are equal. Rows are in order of protein, position and observed mass.
- A protein's name that a spreadsheet could run as a formula gets a `'` before it in the results.
- A digest's name is 1 to 80 ASCII letters, digits, hyphens, underscores and dots.
- A researcher can keep 10,000 digests, until they delete them or leave. An upload that's over their
  quota gets 403, and a digest whose results would be over it fails.
- Every email goes to the researcher's address with its ASCII letters in lower case, since that's the
  spelling that their sign-up code confirmed.
- A digest that fails, or that matches nothing, is emailed too.
- An email is tried for three days, unless the relay refuses it. It's then undeliverable, any later
  parts aren't sent, and the results can still be downloaded.
- An email can arrive twice after a crash. Both copies have the same Message-ID.
- What a deleted digest held is erased from the server's disk within a day.
