# Notes

## Open questions about the spec
- **Which mass is the tolerance a share of?** The peptide's computed mass, as is usual for an error in
  ppm, and not the observed one. A difference of exactly the tolerance is a match.
- **Which masses?** Monoisotopic, neutral and unmodified. So a researcher has to convert m/z values
  first, and a peptide with an alkylated cysteine won't match.
- **What do B, X and Z weigh?** Each stands for residues of different masses, so a peptide that has
  one has no mass and matches nothing. The rest of its protein is still searched.
- **What is a lab?** The domain of a researcher's email address, which nobody can just make up to
  get more turns. Labs that share a domain share their turns.
- **What if the results don't fit in an email?** They're split over several. Past a limit on their
  total size the digest fails and says so, since a shortened list would pass for a whole one.

## Rules that must always hold
1. My protein is cut after every K or R that isn't followed by P, and nowhere else. With no missed
   cleavages, its peptides join up to give it back.
2. A peptide that's said to have m missed cleavages has exactly m sites inside it, and m is never
   over my limit.
3. A peptide's mass is exactly its residues' masses plus one water.
4. I'm told of every match within my tolerance, and of no other. Nothing is rounded to decide that.
5. Once my upload is accepted, I'm emailed how it came out, even if the server restarts.
6. Nobody else sees my sequences or my results, and they're only mailed to my own address.
7. Another lab's backlog doesn't keep my digest waiting until all of it is done.
