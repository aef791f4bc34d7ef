# birdsong
Groups birdsong syllables into a repertoire by k-means. The same syllables and seed give exactly the same labels and centres on a laptop as on a server.

Add it to your project with `stet add PATH/TO/THIS/FOLDER lab/birdsong`, and then:

```stet
import lab/birdsong { Options, Syllable }

fn main() {
  // Duration, pitch, sweep and noisiness, each scaled to run from 0 to 255.
  syllables: List<Syllable> = [[10, 200, 30, 5], [90, 40, 128, 60], [12, 203, 30, 5]]
  found = birdsong.cluster(syllables, Options { clusters: 2, seed: 7 })
  if not found.is_settled { Log.line("the centres were still moving") }

  for label, centre in found.centres {
    pitch = F64(centre[1]) / F64(birdsong.steps_per_unit)
    Console.print("cluster {label} has {found.sizes[label]}, with a mean pitch of {pitch}")
  }
}
```

| Option | Default | Meaning |
|-|-|-|
| `clusters` | 12 | How many centres to find, from 1 to 256 |
| `seed` | 0 | Decides the starting centres |
| `max_rounds` | 50 | The most times that the centres may move |
| `threads` | One for each core | The most threads to work at once, which never changes the answer |

`cluster` returns each syllable's label, the centres in 64ths of a unit, the clusters' sizes, how many rounds it ran and whether it settled. It fails only if there are no syllables. Like any k-means it finds a local best, so another seed may find a better repertoire. To make up some data, `import lab/birdsong/simulated` and call `simulated.song(count)`.

## The demo
This clusters fifty million made-up syllables. `--help` lists its options.

    stet build demo/main.stet -o tmp/demo
    tmp/demo
    tmp/demo --threads 1

On four cores with AVX-512, twelve clusters take 0.05 to 0.15 seconds, depending on the seed, and 256 clusters take about 1.1. Each syllable needs two or three bytes beside its own four, so the demo peaks at 310 to 360 MB, or 405 with 256 clusters. Songs with more syllables near a boundary, or with background noise, take about four. The grid's tables add to that, which shows on shorter songs: in twelve clusters, 300,000 syllables can take ten bytes each, and the demo peaks at about 12 MB for a million.

bench/main.stet times eight such songs in twelve clusters, and one of them in 8, 14, 20 and 24. That clustering takes about 1.1 seconds in all.

## How it works
The starting centres come from k-means++ on a sample. As in Hamerly's algorithm, a syllable has an upper bound on the distance to its own centre and a lower bound on the distance to any rival. They're kept as their difference, a *margin*. A round narrows the margins by how far the centres moved, and measures only the syllables whose margins have run out, sixteen at a time. Each thread keeps integer sums for its share, which are merged when the round ends.

A long song is first sorted into the cells of a grid, 16 units wide. A cell's syllables share one margin against the centres that can't reach them. Where several centres contend for a cell, each syllable has a one-byte margin of its own too, unless the centres are moving too fast for it to last. The doubtful ones are copied to a watch list, so that a round needn't read the rest. The labels are measured once, at the end.

Syllables stay unsorted if there are fewer than 65,536, if they average fewer than 128 to each cell that has any, or if a sample of them fills fewer cells than there are clusters. Each then keeps a label and a two-byte margin.

## What's proved
These hold for any syllables and options, sorted or not, whenever `cluster` returns:
- The labels, centres, sizes, rounds and `is_settled` are those of plain k-means from the same starting centres, which measures every distance and adds up every cluster in each round. core/model.stet and `Repertoire.is_k_means` define that.
- They're the same for any value of `threads`.
- Each syllable has the label of its nearest centre, and the lowest in a tie. There are as many centres as you asked for, and each size is the count of its label.
- Once a run has settled, each centre that has syllables is their mean to the nearest 64th, with halves going up. A run that hasn't settled has stopped exactly at its cap.
- Every sum is exact. None wraps, and where several are packed in a word, none carries into the next.
- It fails only if there are no syllables.

The first is `cluster`'s own claim, and proved.stet has the next three. The proof goes through the code that runs: the sort, each cell's contenders and margin, the one-byte margins and watch lists, the vector loops, and the merging of the threads' sums. `stet doc FILE --code` prints a module without its proofs.

Margins are rounded with a little slack, in `margin_for` and `last_in_doubt`. It's proved to be enough. Tests show that with less, a margin could be wider than the gap between its bounds in whole steps, though none of them shows a label changing.

### Where the proofs stop
- **They don't show that a call returns.** Many indexes and counts are checked at run time, and so are the limits of a patch's 32-bit sums and of 2^48 syllables in a cluster. If one were passed, the call would panic, and not give a wrong answer. That none is passed is only tested. The arithmetic within those limits, in the packed sums and a cluster's sums and mean, is proved not to panic.
- **The starting centres** are proved only to be as many as you asked for, and to depend on nothing but the syllables, `clusters` and `seed`. How they're chosen is only tested.
- **Threads.** The proofs take it that a parallel loop gives an ordinary loop's result, which Stet promises. `cluster` is proved to pick the smallest share of at least 65,536 syllables that keeps to `threads`. That the loops then use that many threads is only tested.
- **Speed and memory aren't proved.** Code that skipped no distances would meet every claim. The check on whether to sort is proved to refuse syllables that average fewer than 128 to a cell. The rest of that choice, `measured` and `simulated.song` are only tested.

## What's tested
- Labels, centres, sizes and rounds equal those of a plain version that measures every distance (tests/plain.stet), and shares no code with the package or its model. That's tried both sorted and unsorted, on generated inputs, ties, empty clusters and many ways of sharing the work, and on fifty million syllables with real threads.
- The starting centres equal those of a plain version too (tests/plain_seeding.stet).
- Nothing panics on a full patch or fifty million of the loudest syllables, with centres at opposite corners, or with the widest options.
- The built package starts no other thread when `threads` is 1, and has at least two or three when it's allowed them and has the cores.
- Fifty million syllables give the same repertoire on one core as on several, with or without AVX-512. `measured` is the same at each thread count.
- A simulated song is the same whether it's made up in vector lanes or a syllable at a time.
- The share of distances that are skipped, and the bytes for each syllable: two for sorting, one for a label, and one for a margin with at most half of a cell on its watch list, unless the cell has only a few dozen. An unsorted syllable takes three.
- With any mix of crowded and stray syllables, twelve clusters and a cap of one round, a call allocates at most a megabyte and ten bytes a syllable in all.

The times and peak memory above were measured by hand.
