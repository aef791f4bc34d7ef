# Reviews

## 2027-01-06, at 2df2a50 (several tries)
I found no bug. Times are on four cores.

### For the owner to decide
README.md or NOTES.md names each of these gaps, but each could hurt a user. The first two are what the open question in NOTES.md costs: seeds are compared once settled, to keep rule 8.

1. **Ten tries can lose a kind that one try finds, at the default cap.** `demo --syllables 20000 --seed 436 --fit` settles after 13 rounds, with a total scatter of 58,376,621,908. Add `--tries 10`, and it says "seed 438 was the best of 10 tries", but has 74,476,456,390, which is 28% worse. Two kinds, of 1,698 and 1,647 syllables, have become one cluster of 3,237. The only warning is "still moving after 50 rounds". Seed 438 would settle after 85, with a lead of four parts in a hundred million.
   - That's rare at the default cap: ten tries fitted over 5% worse than one on 2 of 1,000 such songs (seeds 37 and 436). At a cap of 5 they fitted worse on 9 of 40, by up to 12%.
   - May more tries return a worse fit than one? Today a caller has to check `is_settled`, and go on if it's false.
2. **Tries can take minutes in spite of a low cap,** well past the 16 and 22 seconds of README.md's slow examples. Is that within rule 6's "seconds at most"? These all have fifty million syllables and a cap of 5:

   | Song | One try | Several |
   |-|-|-|
   | `demo --kinds 1 --clusters 256 --rounds 5` | 0.8 s | 98 s for 2, with the same answer |
   | `demo --kinds 1 --rounds 5` | 0.2 s | 124 s for 100 |
   | One bell curve, with a mean of 128 and a standard deviation of 40, in twelve clusters | 0.12 s | 45 s for 10 |

3. **The same recordings in another order often give another repertoire.** Reversing `simulated.song(20_000, 12, bird)` changed a centre by over 10 units, and not just its label, for 65 of 100 birds with the default options. With ten tries it did so for 1. Only NOTES.md says that order matters, while README.md promises the same answer for "the same syllables and seed". Should users be told to agree on an order?
4. **A very rare new kind is missed without warning,** as README.md says, and tries only partly help. Beside eleven held kinds, a distant one at 1 syllable in 1,000 was found for 7 of 10 birds with one try, and for all 10 with twenty. At 1 in 5,000 it was never found.

### What I tried
- 6,000 generated songs against the plain versions, on real threads, of which 1,578 were sorted into the grid. They had many ties, corners, ordered syllables, sizes at the edges of the sample, a patch and a share, 1 to 256 clusters, held, free and repeated centres, 1 to 100 tries and seeds that wrap. None panicked or differed. Nor did changing the threads, running the winner alone, or stopping and going on change an answer.
- Twelve uneven kinds with known means. One try found them all exactly for 10 of 20 birds, and ten tries for all 20.
- Nine shapes of fifty million syllables in twelve clusters, including pure noise, one cell and all the same. One try took at most 1.7 seconds and 4.2 extra bytes a syllable. Ten to thirty tries of three of them took at most 4.4 bytes. A shorter song of pure noise, with 8.4 million syllables, took 8 to 9.
- The demo at the edges of its options, and with `--learn` and `--tries` together. With one try, five sets of options printed exactly what they did before the ticket, in about the same time.
