# Notes

## Open questions
None. SPEC.md leaves the seeding, the features, the precision and empty clusters to the builder.

## What must always hold
1. The same syllables and seed give me the same labels and centres, however many threads I use.
2. Skipping distances never changes my answer: it's the one that measuring every distance gives.
3. Each syllable is labelled with its nearest centre, and a tie goes to the lowest label.
4. Once a run has settled, each centre is the mean of its syllables, to the nearest step.
5. No sum overflows, however many syllables I have and however extreme they are.
6. Fifty million syllables take seconds, and only a few extra bytes each.
