# swapspace
A swap layer for a teaching kernel. SPEC.md describes it, and NOTES.md has its rules.
