# birdsong
This package groups birdsong syllables into a repertoire by k-means. The same syllables in the same order, with the same seed, give exactly the same repertoire on a laptop as on a server, however many threads it runs on.

Start with [clustering a song](#clustering-a-song). Further down are [what's proved](#whats-proved), [what's only tested](#whats-only-tested), the [measured rates and times](#measurements), and [where each part lives](#for-the-next-programmer).

## Clustering a song
A song is a list of syllables. A syllable has four features, each from 0 to 255 units. They have equal weight, so scale them first. `cluster` finds a centre for each cluster, and labels each syllable with its nearest centre. This page uses four more words:

- A **step** is a 64th of a unit. Centres are given in whole steps.
- A **round** moves each centre to the mean of its syllables, and labels them again. A run has a cap on its rounds.
- A run has **settled** when another round would move no centre.
- A cluster's **scatter** is the sum of its syllables' squared distances from its centre, in squared steps. Less scatter means a better fit.

Add the package to your project with `stet add PATH/TO/THIS/FOLDER lab/birdsong`. Then this program prints the lines below it.

```stet
import lab/birdsong { Options, Syllable }

fn main() {
  // Duration, pitch, sweep and noisiness, each scaled to run from 0 to 255.
  syllables: List<Syllable> = [[10, 200, 30, 5], [90, 40, 128, 60], [12, 203, 30, 5]]
  found = birdsong.cluster(syllables, Options { clusters: 2, seed: 7 })
  if not found.is_settled { Log.line("the centres were still moving") }

  for at, label in found.labels { Console.print("syllable {at} is in cluster {label}") }
  for label, centre in found.centres {
    pitch = F64(centre[1]) / F64(birdsong.steps_per_unit)
    Console.print("cluster {label} has {found.sizes[label]}, with a mean pitch of {pitch}")
  }
}
```

```text
syllable 0 is in cluster 0
syllable 1 is in cluster 1
syllable 2 is in cluster 0
cluster 0 has 2, with a mean pitch of 201.5
cluster 1 has 1, with a mean pitch of 40
```

| Option | Default | Meaning |
|-|-|-|
| `clusters` | 12 | How many centres there are in all, from 1 to 256 |
| `seed` | 0 | Decides where the new clusters start |
| `tries` | 1 | How many seeds to try, from 1 to 100. The best fit wins |
| `max_rounds` | 50 | The cap on the answer's rounds |
| `threads` | One for each core | The most threads to work at once, which never changes the answer |
| `known` | None | Centres to start from, each held or free |
| `with_scatter` | false | Whether to return each cluster's scatter |

The answer has each syllable's label, the centres, the clusters' sizes, how many rounds it ran, whether it settled and which seed it came from. Its `measured` counts the times that a syllable's distances weren't skipped. If you ask for scatter, it's measured to the returned centres, whether or not the run has settled. It's an i128, since nine billion syllables could overflow an Int.

`cluster` fails with `NoSyllables` if there are none, and otherwise with `TooManyKnown { known, clusters }` if there are more known centres than clusters. To make up a song to try it on, `import lab/birdsong/simulated` and call `simulated.song(count)`.

### Agreeing on an order
New clusters start at syllables that the seed picks by their places in the list, so **another order may give another repertoire**. If two people may have listed their recordings differently, each should sort them first.

```stet
import lab/birdsong { Options }
import lab/birdsong/simulated

fn main() {
  var mine = simulated.song(20_000), yours = mine.reversed()
  options = Options { seed: 7 }
  same_centres = birdsong.cluster(mine, options).centres == birdsong.cluster(yours, options).centres
  Console.print("the same as they came: {same_centres}")

  // This orders them by their first feature, then by their second, and so on.
  mine.sort()
  yours.sort()
  same_answer = birdsong.cluster(mine, options) == birdsong.cluster(yours, options)
  Console.print("the same in order: {same_answer}")
}
```

```text
the same as they came: false
the same in order: true
```

Sorting takes far longer than clustering, and as much memory again as the song. The labels are then in the sorted order. To label your recordings as they came, keep a copy of them, and cluster that with all the centres [held](#from-one-season-to-the-next). A seed that was published for an unsorted song still needs that song's order.

### From one season to the next
You can start from centres that you already know. They take labels 0, 1, 2 and so on in your order, and keep them. `Known.free(centre)` starts there and moves like any other, and `Known.held(centre)` never moves. Any remaining clusters are new, and start where the known ones fit badly.

```stet
import lab/birdsong { Known, Options, Syllable }

fn main() {
  last_year: List<Syllable> = [[10, 200, 30, 5], [90, 40, 128, 60], [12, 204, 30, 5]]
  learned = birdsong.cluster(last_year, Options { clusters: 2, seed: 7 })

  // Label this year's recordings by last year's repertoire, and see how well it fits.
  song: List<Syllable> = [[11, 208, 30, 5], [90, 43, 128, 60], [200, 90, 250, 180]]
  held = learned.centres.map(Known.held)
  labelled = birdsong.cluster(song, Options { clusters: 2, known: held, with_scatter: true })
  if labelled.scatter is some(scatter) { Console.print("sizes {labelled.sizes}, scatter {scatter}") }

  // Follow the drift of both kinds under their old labels, and look for a third.
  free = learned.centres.map(Known.free)
  grown = birdsong.cluster(song, Options { clusters: 3, known: free })
  for label, centre in grown.centres {
    Console.print("kind {label} now has a pitch of {centre[1] / birdsong.steps_per_unit}")
  }
}
```

```text
sizes [1, 2], scatter [147456, 179785728]
kind 0 now has a pitch of 208
kind 1 now has a pitch of 43
kind 2 now has a pitch of 90
```

To go on with a run that reached its cap, give all of its centres back, with the same ones held. That loses nothing.

### Finding a new kind
A distinct new kind at one syllable in 200 is nearly always found, with one try or ten. Distinct means at least 80 units from the commonest known kind and from any that's over a third of the song, and 60 from the rest. A distinct kind comes before one that overlaps a known kind, and before a split that would leave less scatter. Ask for more clusters if you also expect an overlapping kind.

**A miss gives no warning:** the new cluster just takes a side of a known kind. These are the limits, and their [rates](#how-often-a-new-kind-is-found) are below.

- **One syllable in 1,000 is too rare** to count on, and so is one in 500 beside a known kind. A longer song doesn't help, since the choice is made on a sample of 16,384.
- **A very common kind drags a centre off a new kind that's too close.** The new cluster wins the common kind's fringe, moves toward it, and wins more.
- **Stray noises drag it off too,** since the new cluster wins those around it. More tries won't help against either drag. If you know where the kind is, hold a centre there.
- **A known kind that has drifted far may draw the new cluster.** If you expect 20 units of drift or more, first run with the known centres free and no new cluster. Then give those centres back, and ask for more.

### Trying several seeds
Like any k-means, one try finds only a local best, and it often splits a common kind and loses a rarer one. With `tries`, `cluster` also tries the next seeds up, with the same known centres, and says which one won. After the largest seed comes the smallest.

```stet
import lab/birdsong { Options, Syllable }

fn main() {
  song: List<Syllable> = [[0, 90, 30, 5], [20, 90, 30, 5], [30, 90, 30, 5], [50, 90, 30, 5]]
  best = birdsong.cluster(song, Options { clusters: 2, tries: 10 })
  Console.print("seed {best.seed} won, with sizes {best.sizes}")

  // Anyone can repeat that in one try.
  again = birdsong.cluster(song, Options { clusters: 2, seed: best.seed })
  Console.print("the same again: {again == best}")
}
```

```text
seed 8 won, with sizes [2, 2]
the same again: true
```

The winner has the least scatter over all the clusters, held ones too. The answer is exactly that of one try with its seed, so `rounds` and `measured` leave out the other tries.

**Seeds are compared once they've settled, even if that's past `max_rounds`.** The cap applies only to the answer. That way the same seed wins at any cap, and stopping still loses nothing. But an answer that stops at its cap may fit worse there than one try would, even at the default cap. **So after several tries, check `is_settled`, and go on if it's false.** Give all the centres back, with the same ones held, which doesn't repeat the tries:

```stet
import lab/birdsong { Known, Options }
import lab/birdsong/simulated

fn main() {
  song = simulated.song(20_000, seed: 436)
  var best = birdsong.cluster(song, Options { seed: 436, tries: 10 })
  Console.print("seed {best.seed} won, and ran for {best.rounds} rounds")
  while not best.is_settled {
    best = birdsong.cluster(song, Options { known: best.centres.map(Known.free) })
    Console.print("it went on for {best.rounds} more")
  }
}
```

```text
seed 438 won, and ran for 50 rounds
it went on for 35 more
```

**A low cap won't make the tries quick.** Each try takes a whole run and its scatter, and the winner is then run again, so two can take a hundred times as long as one. They stop early only at a try that leaves no scatter. Learning from the start of the song is far quicker.

## The demo
This clusters fifty million made-up syllables. `--help` lists its options.

    stet build demo/main.stet -o tmp/demo
    tmp/demo
    tmp/demo --threads 1
    tmp/demo --learn 100000 --fit
    tmp/demo --tries 10

- `--learn N` learns a repertoire from the first N syllables, and then labels the whole song with all of it held.
- `--fit` adds each cluster's root mean square distance in units, or a dash if it's empty.
- `--tries N` keeps the best of N seeds, though `--seed` still decides the song. If N is more than 1, the first line names the winner, and warns if it stopped at the cap. A higher `--rounds` lets it finish. With `--learn`, the tries and that warning are for the learning.

## What's proved
These hold for any syllables and options, whenever `cluster` returns. Where two runs are compared, they have the same syllables in the same order.

**The answer**
- The labels, centres, sizes, rounds and `is_settled` are those that plain k-means gives by measuring every distance, from the same starting centres and with the same ones held.
- They and the scatter are the same for any value of `threads`.
- Each syllable has the label of its nearest centre, and the lowest in a tie. There are as many centres as you asked for, and each size is the count of its label.
- Once a run has settled, each centre that has syllables and isn't held is their mean to the nearest step, with halves going up. A run that hasn't settled has stopped exactly at its cap, `max_rounds`.
- If you ask for scatter, each cluster's is the sum of its syllables' squared distances to its returned centre. If you don't, you get none, and with one try it isn't measured.
- Every sum is exact, so an overflow can't give a wrong answer.
- It fails in exactly two cases: with `NoSyllables` if there are none, or else with `TooManyKnown`, which gives both numbers, if there are more known centres than clusters.

**Several tries**
- The winning seed is the try that would have the least total scatter if every try ran until it settled, ignoring `max_rounds`. A tie goes to the earliest. **So the answer is proved to fit best only if `is_settled` is true.** One that stopped at its cap can fit worse than a single try's, even at the default cap.
- The whole answer, including `measured`, is that of one try with the winning seed and the other options unchanged.
- The same seed wins whatever `threads`, `with_scatter` and `max_rounds` are.

**Known centres**
- They start where you put them, under labels in your order, and a held one comes back unchanged. With every centre held, a run settles after no rounds.
- Stopping loses nothing, with any number of tries. Run with a cap of A, and give all the centres back, with the same ones held, for a cap of B. You get the labels, centres, sizes and `is_settled` of one run capped at A + B, and the rounds add up.

The claims are on `cluster` and in proved.stet. Their proof goes through the code that runs, including its rounding, its vector loops and the merging of the threads' sums.

### Where the proofs stop
- **They don't show that a call returns.** Many indexes, counts and limits on sums are checked at run time. If a check failed, the call would panic, and not give a wrong answer. That none fails is only tested.
- **They don't show that every run settles.** A try that never did would run for 2^56 rounds, whatever your cap, and be judged there.
- **Where new clusters start** is proved only to depend on nothing but the syllables and their order, the known centres, `clusters` and the winning seed.
- **Threads.** The proofs take it that a parallel loop gives an ordinary loop's result, which Stet promises. The song's shares are proved not to outnumber `threads`, but how many threads then run is only tested.
- **Speed and memory aren't proved.** Code that skipped no distances would meet every claim. Of the choice whether to sort, it's proved only that a thinly spread song isn't sorted.

## What's only tested
- **The built code's answers** equal those of plain versions, which measure every distance. That covers the starting centres, the winning seed, ties, empty clusters, known centres, and fifty million syllables on real threads.
- **New clusters** start at syllables that differ from each other and from the known centres, unless the song has too few. Another seed starts them elsewhere, and a few published seeds keep their answers. With no new clusters, the seed changes nothing but the answer's `seed`.
- **A distinct new kind** at one syllable in 200 is found in at least 95 runs of 100, beside 1 to 20 known kinds in even and uneven shares, and with ten tries beside 2 or more. Several at once are found too, and so are commoner ones that overlap a known kind, though those come second.
- **Nothing panics** on fifty million of the loudest syllables, with centres at opposite corners, or with the widest options.
- **Threads.** No other thread starts when `threads` is 1, even for scatter or several tries, and the rounds use two or three when they may. The answer is the same with or without AVX-512, and `measured` is the same at each thread count.
- **Speed.** `measured` shows that distances are skipped as the centres slow down, and the tries after a perfect fit cost nothing.
- **The [margins'](#for-the-next-programmer) slack for rounding** is needed to keep them within their bounds, though no test shows a label changing without it.
- **Memory.** With twelve clusters and a cap of one round, any mix of crowded and stray syllables allocates at most a megabyte and ten bytes a syllable. Ten tries of the demo's song peak at no more than four extra bytes a syllable.
- **`simulated.song`, the demo and this page's examples** are only tested. test/readme.sh checks that each example prints what's shown below it.

## Measurements
None of these is proved.

### Time and memory
These were measured by hand, on four cores with AVX-512. Each is for fifty million syllables of the demo's song, in twelve clusters and with one try, unless it says otherwise. The peaks include the song's own 200 MB. Known centres take about the same time and memory as new ones.

| Run | Seconds | Peak MB |
|-|-|-|
| Twelve clusters, depending on the seed | 0.05 to 0.15 | 310 to 360 |
| 256 clusters | 1.1 | 405 |
| 256 clusters, for a song crowded into one cell of the [grid](#for-the-next-programmer) | About 10 | |
| Adding scatter, which takes no bytes for each syllable | 0.2 of one core's time | |
| The worst of 55 mixes of song and known centres, with scatter | 2.2, for one cell and centres a step or two apart | 392 |
| Sorting the song to agree on an order | 3.5 | 400 |
| All twelve runs of bench/main.stet | 1.1 | |
| Ten tries | 2, or 6.5 on one thread | 325 |
| A hundred tries | 17 | 330 |
| Ten tries of a song of one kind | 16 | 410 |
| Two tries in 256 clusters | 22 | |
| Two tries of one kind in 256 clusters, whatever the cap | 90 to 100, against under 1 for one try capped at 5 rounds | |

| Song | Memory beside each syllable's own four bytes |
|-|-|
| The demo's song | Two or three bytes each |
| One with background noise, or more syllables near a boundary | About four bytes each |
| 300,000 syllables, where the grid's tables show | Up to ten bytes each |
| A million syllables | The whole demo peaks at about 12 MB |

### How often a new kind is found
tests/new_kinds.stet holds eleven kinds and asks for a twelfth, with ten seeds on each of ten birds. Each sings 100,000 syllables, and its kinds are at least 60 units apart, with a standard deviation of 10 in each feature. The known kinds are even, or one of them is half or four fifths of the song. The tables give the runs in 100 that ended within 10 units of the new kind. Unless they say otherwise, that's one syllable in 200, and at least 80 units from a common kind.

| The new kind is one syllable in | 200 | 500 | 1,000 | 2,000 | 5,000 |
|-|-|-|-|-|-|
| Even kinds | 100 | 100 | 69 | 31 | 0 |
| Even, and just 60 units from the nearest | 100 | 94 | 7 | 0 | 0 |
| One is half or four fifths | 100 | 100 | 23 | 0 | 0 |
| The same, and just 60 units from another | 100 | 88 | 7 | 0 | 0 |

| Units from one known kind | 80 | 70 | 65 | 60 | 50 |
|-|-|-|-|-|-|
| Even kinds | 100 | 100 | 100 | 100 | 100 |
| That kind is half | 100 | 100 | 100 | 0 | 0 |
| That kind is four fifths | 100 | 100 | 30 | 0 | 0 |

| 60 units from the rarer of just two known kinds, which is | 35% | 40% | 45% |
|-|-|-|-|
| Runs that found it | 100 | 80 | 0 |

| Strays are this much of the song | 0.5% | 1% | 2% | 5% |
|-|-|-|-|-|
| Even kinds | 100 | 90 | 30 | 0 |
| One is half or four fifths | 100 | 90 | 30 | 0 |

The strays may be anywhere in the features' range. Near a common kind and among strays, a centre that was started on the new kind's middle had just the same rates.

| Every known centre is free, and this many units out | 5 | 10 | 20 | 20, after a run with no new cluster |
|-|-|-|-|-|
| The worst row of the first table | 100 | 100 | 97 | 100 |

To measure these again:

    stet build tests/new_kinds.stet -o tmp/new_kinds
    tmp/new_kinds
    tmp/new_kinds limits

## For the next programmer
As in Hamerly's algorithm, a syllable has an upper bound on the distance to its own centre, and a lower bound on the distance to any rival. They're kept as their difference, a *margin*. A round narrows the margins by how far the centres moved, and measures only the syllables whose margins have run out.

A long song is first sorted into the cells of a grid, 16 units wide, so that neighbours can share a margin. It stays unsorted if it has fewer than 65,536 syllables, if they average fewer than 128 to each cell that has any, or if a sample of them fills fewer cells than there are clusters. Each file's opening comment tells the rest.

| Where | What's there |
|-|-|
| birdsong.stet | `cluster` and its claims. Start here |
| core/request.stet, core/repertoire.stet | The options and known centres, and the answer |
| core/tries.stet, core/scatter.stet | The choice among seeds, and the scatter that decides it |
| core/seeding/ | Where new clusters start, by k-means++ on a sample |
| core/rounds.stet | The choice between the two methods |
| core/sorted/ | The sorted method. Its loop is in sorted.stet, and its heart is `Territory.follow` |
| core/unsorted/ | The unsorted method. Its loop is in unsorted.stet |
| The rest of core/ | What both methods share: moving the centres (search), sums (tally), bounds, distances (geometry) and vector rows |
| core/model.stet, proved.stet | Plain k-means as `Repertoire.is_k_means` and the other claims define it, and the rules in a caller's terms |
| proofs/ in core/ and in each method | Lemmas and spec functions, which never run. The top proofs/ has the prover's saved searches |
| simulated.stet, core/simulator/ | The made-up songs |
| tests/, test/ | The plain versions and a caller's tests, and the scripts that run built programs. A module's own tests are beside it |
| demo/, bench/ | The demo and the benchmark |

NOTES.md has the rules that a change must keep. Check one with `stet prove --thorough`, and then `stet test --thorough --scripts`. `stet doc FILE --code` prints a module without its proofs.
