part of tries

// The scatter that a run from this seed's starting centres ends with.
pub spec fn fit_of(syllables: [Syllable], options: Options, seed: Int) -> Int {
  require syllables.size >= 1, options.known.size <= options.clusters

  // Seeding isn't proved to return, so this leaves it out where there's nothing to seed.
  start = if options.known.size == options.clusters {
    centres_of(options.known)
  } else {
    starting_centres(syllables, options.clusters, seed, options.known)
  }

  final_scatter(syllables, start, held_of(options.known))
}

// The seed is one of the tries. None of them ends with less scatter, and no earlier one with as
// little.
pub spec fn is_best_seed(seed: Int, syllables: [Syllable], options: Options) -> Bool {
  require syllables.size >= 1, options.known.size <= options.clusters

  winner = seed -% options.seed
  0 <= winner < options.tries
    and seed == nth_seed(options.seed, winner)
    and every nth in 0..options.tries {
      fit_of(syllables, options, seed) + Int(nth < winner)
        <= fit_of(syllables, options, nth_seed(options.seed, nth))
    }
}
