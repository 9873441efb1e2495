# Peptide Digest Mass Matcher

An HTTP service that cuts proteins into peptides as trypsin does, matches their masses against the
ones that you observed, and emails you the results. SPEC.md is the brief.
