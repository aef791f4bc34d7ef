// Moves the centres from round to round, until they settle or reach the cap.

import ./geometry { Point, Syllable }
import ./model {
  are_labelled, centres_after, count_part, held_of, is_settled_after, next_centre, total,
}
import ./request { Known }
import ./tally { Tally, are_totals }

// Where the rounds ended. These fields become the Repertoire's of the same names.
pub data Outcome {
  centres: List<Point>,
  sizes: List<Size>,
  rounds: Size,
  is_settled: Bool,
  measured: Size,
}

// What a method returns. The labels are those of the outcome's centres.
pub data Clustering { outcome: Outcome, labels: List<u8> }

// This is the answer that measuring every distance in every round gives.
pub spec fn Clustering.is_k_means(
  self,
  syllables: [Syllable],
  start: [Point],
  held: [Bool],
  max_rounds: Int,
) -> Bool {
  @outcome.has_true_centres(syllables, start, held, max_rounds)
    and are_labelled(syllables, @outcome.centres, @labels)
}

pub spec fn Outcome.has_true_centres(
  self,
  syllables: [Syllable],
  start: [Point],
  held: [Bool],
  max_rounds: Int,
) -> Bool {
  @centres == centres_after(syllables, start, held, @rounds)
    and @is_settled == is_settled_after(syllables, start, held, @rounds)
    and (if @is_settled { @rounds <= max_rounds } else { @rounds == max_rounds })
    and (every earlier in 0..@rounds { not is_settled_after(syllables, start, held, earlier) })
    and @sizes.size == @centres.size
    and every label in 0..@sizes.size {
      @sizes[label] == total(syllables, @centres, label, count_part)
    }
}

pub type Search {
  pub readonly before: List<Point> = [],  // The last round's centres, if there was one.
  pub readonly centres: List<Point>,
  known: List<Known>,  // The first centres, as they were given. The rest are free.
  max_rounds: Size,
  rounds: Size = 0,
  measured: Size = 0,
}

pub spec fn Search.is_on_course(
  self,
  syllables: [Syllable],
  start: [Point],
  held: [Bool],
  max_rounds: Int,
) -> Bool {
  @centres == centres_after(syllables, start, held, @rounds)
    and @rounds <= @max_rounds
    and held_of(@known) == held
    and @max_rounds == max_rounds
    and every earlier in 0..@rounds { not is_settled_after(syllables, start, held, earlier) }
}

pub fn Search.new(start: [Point], known: [Known], max_rounds: Size) -> Search {
  Search { centres: start, known, max_rounds }
}

// Moves the free centres to the means of their totals. If the search is over, it instead returns
// its outcome.
pub fn Search.end_round(
  edit self,
  totals: [Tally],
  measured: Size,
  syllables: ProofOnly<List<Syllable>>,
  start: ProofOnly<List<Point>>,
) -> Outcome? {
  proved require @is_on_course(syllables, start, held_of(@known), @max_rounds),
    are_totals(totals, syllables, @centres)
  claim @known == old @known, @max_rounds == old @max_rounds
  claim if result is some(found) {
    found.has_true_centres(syllables, start, held_of(@known), @max_rounds)
      and found.centres == old @centres
  } else {
    @is_on_course(syllables, start, held_of(@known), @max_rounds) and @before == old @centres
  }

  @measured += measured

  // A cluster with no syllables keeps its centre.
  next = List.filled_by(@centres.size, label => {
    if @known.get(label)?.is_held == true {
      @centres[label]
    } else {
      totals[label].mean() else @centres[label]
    }
  })

  prove every label in 0..next.size {
    next[label] == next_centre(syllables, @centres, held_of(@known), label)
  }

  is_settled = next == @centres
  if is_settled or @rounds == @max_rounds {
    sizes: List<Size> = totals.map(each => each.count)
    return Outcome { centres: @centres, sizes, rounds: @rounds, is_settled, measured: @measured }
  }

  @before = replace(edit @centres, next)
  @rounds += 1
  none
}
