# Studio Late Days

An HTTP service that spends each art student's late days where they save the most marks. SPEC.md is
the brief, and NOTES.md has the rules.
