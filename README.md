# jitter

An adaptive jitter buffer for singers who rehearse from separate homes. SPEC.md describes it, and NOTES.md has its rules.
