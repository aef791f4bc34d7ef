# Reviews

## 2027-01-07, at 423acf6 (a second look)
I found two bugs, and the second is small. Times are on four cores.

### Bugs
1. **A distinct new kind at one syllable in 200 is often missed if one known kind is common.** NOTES.md says that it's "nearly always found", as the owner asked in the ticket on known repertoires (0101af2). That ticket's case and tests/new_kinds.stet share the known kinds evenly, but neither NOTES.md nor README.md gives that as a condition, and the owner's own birds have "uneven kinds".
   - **Input:** on line 41 of tests/new_kinds.stet, change `at % known_kinds` to `max(at % 20 - 9, 0)`. Half of the song is then one kind, and all else is the same.
   - **Right answer:** the new kind is found in at least 95 runs of 100, as it is with even kinds.
   - **What it did** at one in 200, in runs of 100:

     | The new kind is | Even kinds, from README.md | Half of the song is one kind |
     |-|-|-|
     | At least 60 units from the others | 100 | 81 |
     | Just 60 units from the nearest | 100 | 5 |
     | At least 60, with free centres 10 units out | 100 | 1 |
     | Just 60, after README.md's advice on drift | 100 | 0 |

   - **A simpler input:** of 100,000 syllables, every 200th is about [180, 100, 100, 100] and the rest are about [100, 100, 100, 100], with a standard deviation of 10, so the two kinds don't overlap. Hold `[6400; 4]`, and ask for two clusters. None of seeds 0 to 99 finds the new kind. Seed 0 settles with a "new" cluster of 23,996 syllables, just 14 units from the known centre, and gives no warning. The right answer has about 500, near 180. Starting a free centre there settles with 503.
   - On 100 other birds, it was found in 37% of runs when one kind was four fifths of the song. With a milder skew, where the nth kind's share goes as 1/n, it was found in 99%.

2. **The demo runs a label into its size once a cluster has 100 million syllables.** `demo --syllables 200000000 --kinds 2 --clusters 2` should show label 1 and a size of 100,008,990 in two columns. It prints `1100,008,990`, which reads as one number. The package's answer is right.

### For the owner to decide
1. **Should finding a new kind come before the least scatter?** In most of bug 1's misses, the wrong answer has less scatter than the right one, by 4.5% for the simpler input. So the rule for tries prefers it, and more tries can lose a new kind. With free known centres, and half of the song one kind, one try found it in 81% of runs and ten tries in 65%. At four fifths, that was 37% and 23%.
2. **Should a new kind be found among stray noises?** README.md's rates are for songs with none. With even kinds, and 1%, 2% or 5% of the syllables anywhere in the range, the new centre ended within 10 units of a kind at one in 200 in 91%, 48% and 9% of runs. At 2%, it was nearly always within 30.
3. **Tries go on after a perfect fit,** though no later one could win. Fifty million syllables with only eight different values, in twelve clusters, took 1 second with one try and 106 with a hundred. Seed 0 won both.

### What I tried
Apart from the above, nothing panicked or differed.
- New kinds beside 1 to 30 known ones, several at once, in one burst, in short songs, and beside wider, uneven or noisy kinds.
- 1,000 generated songs run until they settled, which took up to 444 rounds, with and without AVX-512, against the plain version. They had lines, ramps, long tails, strays, and known centres huddled together or at the corners. Another 30 had 2 to 9 million syllables, with `STET_CORES=64`. Each song was also clustered from a parallel loop, by three callers with different limits on threads.
- Twelve shapes of fifty million syllables in twelve clusters, with scatter, and with all the centres new, held or free. One try took at most 1.4 seconds and 5.0 extra bytes a syllable. For two of the shapes, 1, 64 and 256 cores took about the same memory.
- 2.2 billion syllables, which is past 2^31, both sorted and unsorted. The demo's song of that length had the same labels on three threads as on four.
- Another project that adds the package, saves a capped run's centres as JSON and goes on from them. It got one longer run's labels, centres and scatter, the same in a plain, a development and a JavaScript build. I couldn't try ARM, as this toolchain has no runtime for it.

## 2027-01-06, at 2df2a50 (several tries)
I found no bug. Times are on four cores.

### For the owner to decide
README.md or NOTES.md names each of these gaps, but each could hurt a user. The first two are what the open question in NOTES.md costs: seeds are compared once settled, to keep rule 8.

1. **Ten tries can lose a kind that one try finds, at the default cap.** `demo --syllables 20000 --seed 436 --fit` settles after 13 rounds, with a total scatter of 58,376,621,908. Add `--tries 10`, and it says "seed 438 was the best of 10 tries", but has 74,476,456,390, which is 28% worse. Two kinds, of 1,698 and 1,647 syllables, have become one cluster of 3,237. The only warning is "still moving after 50 rounds". Seed 438 would settle after 85, with a lead of four parts in a hundred million.
   - That's rare at the default cap: ten tries fitted over 5% worse than one on 2 of 1,000 such songs (seeds 37 and 436). At a cap of 5 they fitted worse on 9 of 40, by up to 12%.
   - May more tries return a worse fit than one? Today a caller has to check `is_settled`, and go on if it's false.
2. **Tries can take minutes in spite of a low cap,** well past the 16 and 22 seconds of README.md's slow examples. Is that within rule 6's "seconds at most"? These all have fifty million syllables and a cap of 5:

   | Song | One try | Several |
   |-|-|-|
   | `demo --kinds 1 --clusters 256 --rounds 5` | 0.8 s | 98 s for 2, with the same answer |
   | `demo --kinds 1 --rounds 5` | 0.2 s | 124 s for 100 |
   | One bell curve, with a mean of 128 and a standard deviation of 40, in twelve clusters | 0.12 s | 45 s for 10 |

3. **The same recordings in another order often give another repertoire.** Reversing `simulated.song(20_000, 12, bird)` changed a centre by over 10 units, and not just its label, for 65 of 100 birds with the default options. With ten tries it did so for 1. Only NOTES.md says that order matters, while README.md promises the same answer for "the same syllables and seed". Should users be told to agree on an order?
4. **A very rare new kind is missed without warning,** as README.md says, and tries only partly help. Beside eleven held kinds, a distant one at 1 syllable in 1,000 was found for 7 of 10 birds with one try, and for all 10 with twenty. At 1 in 5,000 it was never found.

### What I tried
- 6,000 generated songs against the plain versions, on real threads, of which 1,578 were sorted into the grid. They had many ties, corners, ordered syllables, sizes at the edges of the sample, a patch and a share, 1 to 256 clusters, held, free and repeated centres, 1 to 100 tries and seeds that wrap. None panicked or differed. Nor did changing the threads, running the winner alone, or stopping and going on change an answer.
- Twelve uneven kinds with known means. One try found them all exactly for 10 of 20 birds, and ten tries for all 20.
- Nine shapes of fifty million syllables in twelve clusters, including pure noise, one cell and all the same. One try took at most 1.7 seconds and 4.2 extra bytes a syllable. Ten to thirty tries of three of them took at most 4.4 bytes. A shorter song of pure noise, with 8.4 million syllables, took 8 to 9.
- The demo at the edges of its options, and with `--learn` and `--tries` together. With one try, five sets of options printed exactly what they did before the ticket, in about the same time.
