# Notes

## Open questions
SPEC.md says that each syllable keeps bounds on its distance to its own centre and the nearest rival. May it share them? I took it that it may, since the triangle inequality still decides what's skipped and the answers are the same. The two bounds are kept as their difference. In a long song, neighbouring syllables share one, and only those near a boundary between clusters have their own. That's what makes the clustering about six times faster.

## What must always hold
1. The same syllables and seed give me the same labels and centres, however many threads I use.
2. Skipping distances never changes my answer: it's the one that measuring every distance gives.
3. Each syllable is labelled with its nearest centre, and a tie goes to the lowest label.
4. Once a run has settled, each centre is the mean of its syllables, to the nearest step.
5. No sum overflows, however many syllables I have and however extreme they are.
6. Fifty million syllables take seconds, and only a few extra bytes each.

## Other rules
- The labels are always those of the returned centres. If a run stops at its cap before it has settled, the centres are the means of the round before, and `is_settled` is false.
- A run has settled when another round would move no centre. With `max_rounds: 0` it returns the starting centres and their labels.
- An empty cluster keeps its centre, has a size of 0, and may win syllables in a later round.
- The starting centres are syllables, chosen from a sample of 16,384, so the syllables' order matters as well as the seed. If the sample has too few different ones, the rest are the first new ones in the list. They repeat only if there are fewer different syllables than clusters, and the spare clusters then stay empty.
- There's at most one thread for every 65,536 syllables, rounded up, so a short list uses fewer threads than it's allowed.
- `threads` limits how many threads work at once. With a limit above 1, Stet's runtime may also start a spare.
- `measured` counts work, and isn't part of the repertoire. It's the same at any thread count, but a new version of the package may change it. A syllable counts at most once a round, and sorted syllables all count in the last, when they're labelled.
