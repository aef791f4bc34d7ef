# birdsong
Groups birdsong syllables into a repertoire by k-means. The same syllables in the same order, with the same seed, give exactly the same labels and centres on a laptop as on a server.

Add it to your project with `stet add PATH/TO/THIS/FOLDER lab/birdsong`, and then:

```stet
import lab/birdsong { Options, Syllable }

fn main() {
  // Duration, pitch, sweep and noisiness, each scaled to run from 0 to 255.
  syllables: List<Syllable> = [[10, 200, 30, 5], [90, 40, 128, 60], [12, 203, 30, 5]]
  found = birdsong.cluster(syllables, Options { clusters: 2, seed: 7 })
  if not found.is_settled { Log.line("the centres were still moving") }

  for label, centre in found.centres {
    pitch = F64(centre[1]) / F64(birdsong.steps_per_unit)
    Console.print("cluster {label} has {found.sizes[label]}, with a mean pitch of {pitch}")
  }
}
```

| Option | Default | Meaning |
|-|-|-|
| `clusters` | 12 | How many centres there are in all, from 1 to 256 |
| `seed` | 0 | Decides where the new clusters start |
| `tries` | 1 | How many seeds to try, from 1 to 100. The best fit wins |
| `max_rounds` | 50 | The most times that the answer's centres may move |
| `threads` | One for each core | The most threads to work at once, which never changes the answer |
| `known` | None | Centres to start from, each held or free |
| `with_scatter` | false | Whether to return how well each centre fits |

`cluster` returns each syllable's label, the centres in 64ths of a unit, the clusters' sizes, how many rounds it ran, whether it settled and which seed it came from. It fails with `NoSyllables` if there are none, and otherwise with `TooManyKnown { known, clusters }` if there are more known centres than clusters. Like any k-means it finds a local best, so another seed may find a better repertoire. To make up some data, `import lab/birdsong/simulated` and call `simulated.song(count)`.

## Trying several seeds
One seed often splits a common kind and loses a rarer one. With `tries`, `cluster` also tries the next seeds up, with the same known centres, and says which one won. After the largest seed comes the smallest.

```stet
import lab/birdsong { Options, Syllable }

fn main() {
  song: List<Syllable> = [[0, 90, 30, 5], [20, 90, 30, 5], [30, 90, 30, 5], [50, 90, 30, 5]]
  best = birdsong.cluster(song, Options { clusters: 2, tries: 10 })
  Console.print("seed {best.seed} won, with sizes {best.sizes}")

  // Anyone can repeat that in one try.
  again = birdsong.cluster(song, Options { clusters: 2, seed: best.seed })
  Console.print("the same again: {again == best}")
}
```

The winner has the least scatter over all the clusters, held ones too, and a tie goes to the earliest try. The answer is exactly that of one try with its seed, so `rounds` and `measured` leave out the other tries.

**Seeds are compared once they've settled, even if that's past `max_rounds`.** The cap applies only to the answer. That way the same seed wins at any cap, and stopping still loses nothing. But an answer that stops at its cap may fit worse there than one try would, even at the default cap. **So after several tries, check `is_settled`, and go on if it's false.** Give all the centres back, with the same ones held, which doesn't repeat the tries:

```stet
import lab/birdsong { Known, Options }
import lab/birdsong/simulated

fn main() {
  song = simulated.song(20_000, seed: 436)
  var best = birdsong.cluster(song, Options { seed: 436, tries: 10 })
  Console.print("seed {best.seed} won, and ran for {best.rounds} rounds")
  while not best.is_settled {
    best = birdsong.cluster(song, Options { known: best.centres.map(Known.free) })
    Console.print("it went on for {best.rounds} more")
  }
}
```

**A low cap won't make the tries quick.** Fifty million syllables of one kind, in 256 clusters and capped at 5 rounds, take under a second for one try, and 90 to 100 seconds for two.

## From one season to the next
Known centres take labels 0, 1, 2 and so on in your order, and keep them. `Known.free(centre)` starts there and moves like any other, and `Known.held(centre)` never moves. Any remaining clusters are new, and start where the known ones fit badly.

```stet
import lab/birdsong { Known, Options, Syllable }

fn main() {
  last_year: List<Syllable> = [[10, 200, 30, 5], [90, 40, 128, 60], [12, 204, 30, 5]]
  learned = birdsong.cluster(last_year, Options { clusters: 2, seed: 7 })

  // Label this year's recordings by last year's repertoire, and see how well it fits.
  song: List<Syllable> = [[11, 208, 30, 5], [90, 43, 128, 60], [200, 90, 250, 180]]
  held = learned.centres.map(Known.held)
  labelled = birdsong.cluster(song, Options { clusters: 2, known: held, with_scatter: true })
  if labelled.scatter is some(scatter) { Console.print("sizes {labelled.sizes}, scatter {scatter}") }

  // Follow the drift of both kinds under their old labels, and look for a third.
  free = learned.centres.map(Known.free)
  grown = birdsong.cluster(song, Options { clusters: 3, known: free })
  for label, centre in grown.centres {
    Console.print("kind {label} now has a pitch of {centre[1] / birdsong.steps_per_unit}")
  }
}
```

A cluster's scatter is the exact sum of its syllables' squared distances to its returned centre, in squared 64ths. It's an i128, since nine billion syllables could overflow an Int.

To go on with a run that reached its cap, give all of its centres back, with the same ones held. That loses nothing.

### Which new kinds are found
A new kind at one syllable in 200 is nearly always found, with one try or ten, if it's at least 80 units from the commonest known kind and 60 from the rest. The known kinds may be very uneven, within the limits below. A miss gives no warning: the new cluster just takes a side of a known kind. Distinct kinds are served first, so ask for more clusters if you also expect one that overlaps a known kind.

tests/new_kinds.stet holds eleven kinds and asks for a twelfth, with ten seeds on each of ten birds. Each sings 100,000 syllables, and its kinds are at least 60 units apart, with a standard deviation of 10 in each feature. The known kinds are even, or one of them is half or four fifths of the song. The tables give the runs in 100 that ended within 10 units of the new kind. Unless they say otherwise, that's one syllable in 200, and at least 80 units from a common kind.

| The new kind is one syllable in | 200 | 500 | 1,000 | 2,000 | 5,000 |
|-|-|-|-|-|-|
| Even kinds | 100 | 100 | 69 | 31 | 0 |
| Even, and just 60 units from the nearest | 100 | 94 | 7 | 0 | 0 |
| One is half or four fifths | 100 | 100 | 23 | 0 | 0 |
| The same, and just 60 units from another | 100 | 88 | 7 | 0 | 0 |

So **one in 1,000 is too rare** to count on, and so is one in 500 beside a known kind. A longer song doesn't help, since the choice is made on a sample of 16,384.

**A very common kind drags a centre off a new kind that's too close.** The new cluster wins the common kind's fringe, moves toward it, and wins more.

| Units from one known kind | 80 | 70 | 65 | 60 | 50 |
|-|-|-|-|-|-|
| Even kinds | 100 | 100 | 100 | 100 | 100 |
| That kind is half | 100 | 100 | 100 | 0 | 0 |
| That kind is four fifths | 100 | 100 | 30 | 0 | 0 |

It needn't be the commonest, so allow 80 units from **any kind that's over a third of the song**. With just two known kinds, a new one 60 units from the rarer was found in 100, 80 and 0 runs when that had 35%, 40% and 45%.

**Stray noises drag it off too,** since the new cluster wins those around it. These strays may be anywhere in the features' range:

| Strays are this much of the song | 0.5% | 1% | 2% | 5% |
|-|-|-|-|-|
| Even kinds | 100 | 90 | 30 | 0 |
| One is half or four fifths | 100 | 90 | 30 | 0 |

For both of these limits, a centre that was started on the new kind's middle had just the same rates, so more tries won't help. If you know where the kind is, hold a centre there.

A known kind that has drifted far fits badly too, and may draw the new cluster. With every known centre free, the new kind was found in all 100 runs at 5 or 10 units out, and in at least 97 at 20, in each row of the first table. If you expect that much drift or more, first run with the known centres free and no new cluster, and then give those centres back and ask for more. At 20 units out, that found it in all 100 runs of each row.

To measure these again:

    stet build tests/new_kinds.stet -o tmp/new_kinds
    tmp/new_kinds
    tmp/new_kinds limits

## Agreeing on an order
New clusters start at syllables that the seed picks by their places in the list, so **another order may give another repertoire**. If two people may have listed their recordings differently, each should sort them first.

```stet
import lab/birdsong { Options }
import lab/birdsong/simulated

fn main() {
  var mine = simulated.song(20_000), yours = mine.reversed()
  options = Options { seed: 7 }
  same_centres = birdsong.cluster(mine, options).centres == birdsong.cluster(yours, options).centres
  Console.print("the same as they came: {same_centres}")

  // This orders them by their first feature, then by their second, and so on.
  mine.sort()
  yours.sort()
  same_answer = birdsong.cluster(mine, options) == birdsong.cluster(yours, options)
  Console.print("the same in order: {same_answer}")
}
```

Sorting fifty million takes about 3.5 seconds, which is far longer than clustering them, and 200 MB beside their own 200 while it runs. The labels are then in the sorted order. To label your recordings as they came, keep a copy of them, and cluster that with all the centres held. A seed that was published for an unsorted song still needs that song's order.

## The demo
This clusters fifty million made-up syllables. `--help` lists its options.

    stet build demo/main.stet -o tmp/demo
    tmp/demo
    tmp/demo --threads 1
    tmp/demo --learn 100000 --fit
    tmp/demo --tries 10

`--learn N` learns a repertoire from the first N syllables, and then labels the whole song with all of it held. `--fit` adds each cluster's root mean square distance in units, or a dash if it's empty. `--tries N` keeps the best of N seeds, and if N is more than 1, the output begins with a line such as "seed 7 was the best of 10 tries". If the winner hasn't settled, that line goes on "once settled, but stopped at the cap, where it may fit worse than one try", and a higher `--rounds` lets it finish. `--seed` still decides the song, and with `--learn` the tries and that warning are for the learning.

On four cores with AVX-512, twelve clusters take 0.05 to 0.15 seconds, depending on the seed, and 256 clusters take about 1.1. Each syllable needs two or three bytes beside its own four, so the demo peaks at 310 to 360 MB, or 405 with 256 clusters. Songs with more syllables near a boundary, or with background noise, take about four. The grid's tables add to that, which shows on shorter songs: in twelve clusters, 300,000 syllables can take ten bytes each, and the demo peaks at about 12 MB for a million.

Known centres take about the same time and memory. Scatter takes one more pass over the song, about 0.2 seconds of one core's time, and no bytes for each syllable. Of 55 mixes of song and known centres, with scatter, the slowest took 2.2 seconds, with every syllable in one cell and twelve centres within a step or two of each other. The largest peaked at 392 MB.

Each of several tries takes a whole run and its scatter, and the winner is then run again. The tries stop at one that leaves no scatter, since none could beat it. Ten tries of the demo's song take about 2 seconds (6.5 on one thread) and peak at 325 MB, and a hundred take 17 seconds and 330 MB. Songs that are slow to settle take longer: ten tries took 16 seconds and 410 MB with one kind in twelve clusters, and just two took 22 seconds with 256 clusters, or 90 to 100 with one kind in 256, whatever the cap. Learning from the start of the song is far quicker.

bench/main.stet times eight simulated songs in twelve clusters, and one of them in 8, 14, 20 and 24. That clustering takes about 1.1 seconds in all.

## How it works
The starting centres come from k-means++ on a sample. Each is the best of 8 candidates, or of 256 if there are known centres, so that a rare kind is among them. Splitting a common kind can improve the fit more than finding a rare one does. So beside known centres, a best candidate that would only split a kind gives way to one in a distinct kind: a compact group, at least 40 units from every centre, with a gap before it.

As in Hamerly's algorithm, a syllable has an upper bound on the distance to its own centre and a lower bound on the distance to any rival. They're kept as their difference, a *margin*. A round narrows the margins by how far the centres moved, and measures only the syllables whose margins have run out, sixteen at a time. Each thread keeps integer sums for its share, which are merged when the round ends.

A long song is first sorted into the cells of a grid, 16 units wide. A cell's syllables share one margin against the centres that can't reach them. Where several centres contend for a cell, each syllable has a one-byte margin of its own too, unless the centres are moving too fast for it to last. The doubtful ones are copied to a watch list, so that a round needn't read the rest. The labels are measured once, at the end.

Syllables stay unsorted if there are fewer than 65,536, if they average fewer than 128 to each cell that has any, or if a sample of them fills fewer cells than there are clusters. Each then keeps a label and a two-byte margin.

## What's proved
These hold for any syllables and options, whenever `cluster` returns. Where two runs are compared, they have the same syllables in the same order.

**The answer**
- The labels, centres, sizes, rounds and `is_settled` are those that plain k-means gives by measuring every distance, from the same starting centres and with the same ones held.
- They and the scatter are the same for any value of `threads`.
- Each syllable has the label of its nearest centre, and the lowest in a tie. There are as many centres as you asked for, and each size is the count of its label.
- Once a run has settled, each centre that has syllables and isn't held is their mean to the nearest 64th, with halves going up. A run that hasn't settled has stopped exactly at its cap, `max_rounds`.
- If you ask for scatter, each cluster's is the sum of its syllables' squared distances to its returned centre. If you don't, you get none, and with one try it isn't measured.
- Every sum is exact, so an overflow can't give a wrong answer.
- It fails in exactly two cases: with `NoSyllables` if there are none, or else with `TooManyKnown`, which gives both numbers, if there are more known centres than clusters.

**Several tries**
- The winning seed is the try that would have the least total scatter if every try ran until it settled, ignoring `max_rounds`. A tie goes to the earliest. **So the answer is proved to fit best only if `is_settled` is true.** One that stopped at its cap can fit worse than a single try's, even at the default cap.
- The whole answer, including `measured`, its count of distances measured, is that of one try with the winning seed and the other options unchanged.
- The same seed wins whatever `threads`, `with_scatter` and `max_rounds` are.

**Known centres**
- They start where you put them, under labels in your order, and a held one comes back unchanged. With every centre held, a run settles after no rounds.
- Stopping loses nothing, with any number of tries. Run with a cap of A, and give all the centres back, with the same ones held, for a cap of B. You get the labels, centres, sizes and `is_settled` of one run capped at A + B, and the rounds add up.

The claims are on `cluster` and in proved.stet, and core/model.stet and `Repertoire.is_k_means` define plain k-means. The proof goes through the code that runs: the sort, the margins and their rounding, the watch lists, the vector loops, and the merging of the threads' sums. `stet doc FILE --code` prints a module without its proofs.

### Where the proofs stop
- **They don't show that a call returns.** Many indexes, counts and limits on sums are checked at run time. If a check failed, the call would panic, and not give a wrong answer. That none fails is only tested.
- **They don't show that every run settles.** A try that never did would run for 2^56 rounds, whatever your cap, and be judged there.
- **Where new clusters start** is proved only to depend on nothing but the syllables and their order, the known centres, `clusters` and the winning seed. So the same syllables in another order may give another repertoire. The rest is only tested: that new centres differ from each other, that another seed starts them elsewhere, and how often they find a rare kind.
- **Threads.** The proofs take it that a parallel loop gives an ordinary loop's result, which Stet promises. `cluster` is proved to size its shares of the song so that they don't outnumber `threads`. How many threads then run is only tested, and for scatter and several tries only at a limit of 1.
- **Speed and memory aren't proved.** Code that skipped no distances would meet every claim. The check on whether to sort is proved to refuse syllables that average fewer than 128 to a cell. The rest of that choice, what `measured` counts, `simulated.song` and the demo are only tested.

## What's tested
- Labels, centres, sizes, rounds and scatter equal those of a plain version that measures every distance (tests/plain.stet), and shares no code with the package or its model. That's tried both sorted and unsorted, on generated inputs, ties, empty clusters, mixes of held, free and new centres, and many ways of sharing the work, and on fifty million syllables with real threads.
- The starting centres equal those of a plain version too (tests/plain_seeding.stet). New ones are syllables that differ from each other and from the known ones, unless the song has too few. With none, the seed changes nothing but the answer's `seed`.
- The tries after a perfect fit allocate nothing, and a hundred tries of fifty million such syllables take about as long as two (test/perfect_fit.sh).
- The winning seed is the one that the plain versions pick, on generated inputs and on up to 300,000 syllables with real threads. Ten tries of the demo's song peak at no more than four extra bytes a syllable (test/peak_memory.sh).
- A new kind at one syllable in 200 is found in at least 95 runs of 100, with one try and with ten, beside 2 to 20 known kinds in even, very uneven and drawn shares, and with one try beside a single kind. Where the second of two kinds may drag a centre off it, that's within 5 runs of a centre started on it. Several new kinds at once are found too, and so are commoner ones that overlap a known kind.
- Nothing panics on a full patch or fifty million of the loudest syllables, with centres at opposite corners, or with the widest options.
- The built package starts no other thread when `threads` is 1, and has at least two or three when it's allowed them and has the cores.
- Fifty million syllables give the same repertoire on one core as on several, with or without AVX-512. `measured` is the same at each thread count.
- With less slack in `margin_for` and `last_in_doubt`, a margin could be wider than the gap between its bounds in whole steps, though no test shows a label changing.
- A simulated song is the same whether it's made up in vector lanes or a syllable at a time.
- The share of distances that are skipped, and the bytes for each syllable: two for sorting, one for a label, and one for a margin with at most half of a cell on its watch list, unless the cell has only a few dozen. An unsorted syllable takes three.
- With any mix of crowded and stray syllables, twelve clusters and a cap of one round, a call allocates at most a megabyte and ten bytes a syllable in all. Two such songs are also tried with known centres and scatter.
- The examples on this page run (test/readme.sh), and a song and its reverse give the same answer once they're sorted.

The times and peak memory above were measured by hand.
