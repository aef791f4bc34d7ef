# Notes

## What must always hold
1. The same syllables in the same order, with the same options, give me the same winning seed, labels, centres and scatter, however many threads I use. Asking for scatter doesn't change which seed wins.
2. Skipping distances never changes my answer or its scatter: they're those that measuring every distance gives, with known centres too.
3. Each syllable is labelled with the nearest of the returned centres, and a tie goes to the lowest label.
4. Once a run has settled, each centre that isn't held is the mean of its syllables, to the nearest step.
5. No sum overflows, however many syllables I have and however extreme they are.
6. Fifty million syllables in about a dozen clusters take seconds at most for each try, and only a few extra bytes each, with any mix of held, free and new, and with scatter. Ten tries of the demo's default song take seconds at most in all, and still only a few extra bytes a syllable.
7. A held centre comes back exactly as I gave it, under the same label.
8. Stopping loses nothing. If I run with a cap of A, and give all its centres back, with the same ones held, for a cap of B, I get the labels, centres, sizes and settledness of one run capped at A + B. The rounds add up.
9. With several tries, my answer is exactly that of one try with the winning seed, and my other options unchanged.
10. A distinct new kind at one syllable in 200 is nearly always found, even beside a very common kind, and with several tries as with one. Distinct means at least 80 units from the commonest known kind and from any that's over a third of the song, and 60 from the rest. A distinct new kind comes before one that overlaps a known kind.
11. A published seed keeps its answer, with known centres or without.

## Other rules
- If a run stops at its cap before it has settled, the free centres are the means of the round before. With `max_rounds: 0` it returns the starting centres and their labels.
- An empty cluster keeps its centre, has a size and a scatter of 0, and may win syllables in a later round.
- If the sample has too few different syllables for the new clusters, the rest start at the first new ones in the list. A difference of one step is enough to be new. Only if the whole song has too few do the spare clusters start as copies of centre 0, and they then stay empty.
- Known centres may repeat, and needn't be near a syllable. A held one wins syllables and ties like any other.
- New clusters go where the known centres fit badly as they were given, before any free one has moved.
- With no new clusters, my seed wins without any others being tried.
- The demo's columns are eleven wide, and line up on the right. One widens if a cell would leave no space before it.
- There's at most one thread for every 65,536 syllables, rounded up, so a short list uses fewer threads than it's allowed.
- With `threads` above 1, Stet's runtime may start a spare thread beside those that work.
- `measured` isn't part of the repertoire, so a new version of the package may change it. A syllable counts at most once a round, and sorted syllables all count in the last, when they're labelled. Measuring the scatter doesn't count.
