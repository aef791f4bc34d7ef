# Notes

## Open questions
Should rule 12 ask for 80 units from every kind that's over a third of the song, and not just from the commonest? A second kind that common drags a centre off a new kind 60 units away, even one that starts on its middle. With two known kinds at half each, it's all but never found, even from there. Only a centre that isn't the mean of its syllables could stay, so I kept rule 4, and README.md gives this limit with the others.

Which new kind should come first, if a song has a rare distinct one and also a commoner one that overlaps a known kind? I took the distinct one, to keep rule 12. So the overlapping one, which used to be found, may now need another cluster. Of about 1,100 new kinds that used to be found in odd mixes of kinds, widths, drift and strays, about one in 100 no longer was in a prototype of this rule. Most were 15 to 30 units from a known kind, in songs with several new ones.

## What must always hold
1. The same syllables in the same order, with the same known centres and seed, give me the same labels, centres and scatter, however many threads I use.
2. Skipping distances never changes my answer or its scatter: they're those that measuring every distance gives, with known centres too.
3. Each syllable is labelled with its nearest centre, and a tie goes to the lowest label.
4. Once a run has settled, each centre that isn't held is the mean of its syllables, to the nearest step.
5. No sum overflows, however many syllables I have and however extreme they are.
6. Fifty million syllables in about a dozen clusters take seconds at most for each try, and only a few extra bytes each, with any mix of held, free and new, and with scatter.
7. A held centre comes back exactly as I gave it, under the same label.
8. Stopping loses nothing. If I run with a cap of A, and give all its centres back, with the same ones held, for a cap of B, I get the labels, centres, sizes and settledness of one run capped at A + B. The rounds add up.
9. With several tries, my answer is exactly that of one try with the winning seed, and my other options unchanged.
10. The same seed wins at any thread count, whether or not I ask for scatter.
11. Ten tries of the demo's default song take seconds at most, and still only a few extra bytes a syllable.
12. A distinct new kind at one syllable in 200 is nearly always found, even beside a very common kind, and with several tries as with one. Distinct means at least 80 units from the commonest known kind, and 60 from the rest.
13. A run with no known centres, or no new clusters, keeps its answer, speed and memory. Seeds are published.

## Other rules
- The labels are always those of the returned centres. If a run stops at its cap before it has settled, the free centres are the means of the round before, and `is_settled` is false.
- A run has settled when another round would move no centre. With `max_rounds: 0` it returns the starting centres and their labels.
- An empty cluster keeps its centre, has a size of 0, and may win syllables in a later round.
- New clusters start at syllables, chosen from a sample of 16,384, so the syllables' order matters as well as the seed. If the sample has too few different ones, the rest are the first new ones in the list. They differ from each other and from every known centre, if only by a 64th. Only if the whole song has too few such syllables do the spare clusters start as copies of centre 0, and they then stay empty.
- Known centres take the first labels, in the order given, and count toward `clusters`. They may repeat, and needn't be near a syllable. With no new clusters, the seed changes nothing but the answer's `seed`, and mine wins without any others being tried.
- More known centres than clusters is a failure that gives both numbers. An empty song's failure comes first.
- A held centre wins syllables and ties like any other. With every centre held, a run settles after no rounds.
- New clusters go where the known centres fit badly as they were given, before any free one has moved, as the owner has confirmed. One goes to a distinct kind sooner than split another, even if the split would leave less scatter.
- Scatter is measured to the returned centres, whether or not the run has settled. It's returned only if it's asked for, and with one try it isn't otherwise measured. An empty cluster's is 0.
- There are 1 to 100 tries, with the same known centres. Their seeds count up from mine, and after the largest comes the smallest.
- The winning seed has the least scatter once its run has settled, summed exactly over all the clusters, held ones too. A tie goes to the earliest try. `max_rounds` limits the answer, and has no part in which seed wins, as the owner has confirmed.
- Once a try fits perfectly, the tries after it add no time.
- The answer's `rounds` and `measured` are the winning seed's own, and leave out the work of comparing seeds.
- The demo's own seed decides its song, whichever wins. With `--learn`, its tries are for the learning. With more than one try, its first line names the winner, and says so if that run stopped at its cap.
- The demo's columns are eleven wide, and line up on the right. One widens if a cell would leave no space before it.
- A syllable's two bounds are kept as their difference, and neighbours may share it. The owner allows that, so long as the answers are the plain version's and the bytes stay few.
- There's at most one thread for every 65,536 syllables, rounded up, so a short list uses fewer threads than it's allowed.
- `threads` limits how many threads work at once. With a limit above 1, Stet's runtime may also start a spare.
- `measured` counts work, and isn't part of the repertoire. It's the same at any thread count, but a new version of the package may change it. A syllable counts at most once a round, and sorted syllables all count in the last, when they're labelled. Measuring the scatter doesn't count.
