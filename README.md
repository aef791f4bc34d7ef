# birdsong
Repeatable k-means for birdsong syllables. SPEC.md says what it's to do.
