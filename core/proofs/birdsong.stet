part of birdsong

// The scatter is exact, and is there only for a caller who asks.
spec fn has_scatter_if_asked(found: Repertoire, syllables: [Syllable], options: Options) -> Bool {
  if found.scatter is some(sums) {
    options.with_scatter and is_scatter(sums, syllables, found.centres)
  } else {
    not options.with_scatter
  }
}

// The shares are as small as they can be, without being tiny or outnumbering the threads.
spec fn is_share_size(size: Int, count: Int, threads: ThreadCount?) -> Bool {
  if threads is some(limit) {
    size >= 65_536 and size * limit >= count and (size == 65_536 or (size - 1) * limit < count)
  } else {
    size == 65_536
  }
}
