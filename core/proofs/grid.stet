part of grid

// The offsets of a cell's syllables, in order.
spec fn bucket(syllables: [Syllable], cell: Int) -> [u16] {
  last = syllables.last() else return []
  earlier = bucket(syllables[..syllables.size - 1], cell)
  if cell_of(last) == cell { earlier + [offset_of(last)] } else { earlier }
}

// How many syllables the earlier cells have.
spec fn before_cell(syllables: [Syllable], cell: Int) -> Int {
  claim result >= 0

  if cell <= 0 {
    0
  } else {
    before_cell(syllables, cell - 1) + bucket(syllables, cell - 1).size
  }
}

proof fn cells_are_apart(syllables: [Syllable], low: Int, high: Int) {
  require 0 <= low < high
  decreases high
  claim before_cell(syllables, low) + bucket(syllables, low).size <= before_cell(syllables, high)

  if high > low + 1 { cells_are_apart(syllables, low, high - 1) }
}

proof fn buckets_grow(syllables: [Syllable], cell: Int, done: Int) {
  require 0 <= done <= syllables.size
  decreases syllables.size
  claim bucket(syllables[..done], cell).size <= bucket(syllables, cell).size

  if done < syllables.size { buckets_grow(syllables[..syllables.size - 1], cell, done) }
}

spec fn are_counted(counts: [u32], syllables: [Syllable], done: Int) -> Bool {
  counts.size == cell_count
    and 0 <= done <= syllables.size
    and every cell in 0..cell_count { counts[cell] == bucket(syllables[..done], cell).size }
}

spec fn is_scattered(
  place: Int,
  offsets: [u16],
  syllables: [Syllable],
  done: Int,
  cell: Int,
) -> Bool {
  require 0 <= done <= syllables.size

  (start, own) = (before_cell(syllables, cell), bucket(syllables[..done], cell))
  place == start + own.size
    and (own.size == 0 or place <= offsets.size)
    and every at in start..place { offsets[at] == own[at - start] }
}

// The first `done` syllables are in their cells, and each cell's place is just after them.
spec fn are_scattered(places: [u32], offsets: [u16], syllables: [Syllable], done: Int) -> Bool {
  opaque

  places.size == cell_count
    and 0 <= done <= syllables.size
    and every cell in 0..cell_count { is_scattered(places[cell], offsets, syllables, done, cell) }
}

proof fn nothing_is_scattered(places: [u32], offsets: [u16], syllables: [Syllable]) {
  require places.size == cell_count
  require every cell in 0..cell_count { places[cell] == before_cell(syllables, cell) }
  claim are_scattered(places, offsets, syllables, 0)
}

proof fn one_more_scattered(
  old_places: [u32],
  old_offsets: [u16],
  places: [u32],
  offsets: [u16],
  syllables: [Syllable],
  done: Int,
) {
  require 0 <= done < syllables.size,
    old_places.size == cell_count,
    are_scattered(old_places, old_offsets, syllables, done)

  spec own = cell_of(syllables[done])

  require places.size == cell_count, old_places[own] < old_offsets.size
  require every cell in 0..cell_count { places[cell] == old_places[cell] + Int(cell == own) }
  require offsets == old_offsets.with_item_at(old_places[own], offset_of(syllables[done]))

  claim are_scattered(places, offsets, syllables, done + 1)

  unfold are_scattered(old_places, old_offsets, syllables, done)
  written = Int(cell_of(syllables[done]))
  prove is_scattered(old_places[written], old_offsets, syllables, done, written)
  buckets_grow(syllables, written, done + 1)
  prove every cell in 0..cell_count {
    is_scattered(places[cell], offsets, syllables, done + 1, cell)
  } by {
    prove is_scattered(old_places[cell], old_offsets, syllables, done, cell)
    prove syllables[..done + 1][..done] == syllables[..done]
    buckets_grow(syllables, cell, done)
    if cell != written {
      cells_are_apart(syllables, min(cell, written), max(cell, written))
    }
  }
}

// Each cell's offsets end where `ends` says, and start where the last cell's end.
spec fn is_sorted(ends: [u32], syllables: [Syllable], offsets: [u16]) -> Bool {
  opaque

  ends.size == cell_count and every cell in 0..cell_count {
    own = bucket(syllables, cell)
    ends[cell] == start_of(cell, ends) + own.size
      and piece(offsets, start_of(cell, ends), own.size) == own
  }
}

proof fn scattered_is_sorted(ends: [u32], syllables: [Syllable], offsets: [u16]) {
  require are_scattered(ends, offsets, syllables, syllables.size)
  claim is_sorted(ends, syllables, offsets)

  unfold are_scattered(ends, offsets, syllables, syllables.size)
  prove every cell in 0..cell_count {
    own = bucket(syllables, cell)
    ends[cell] == start_of(cell, ends) + own.size
      and piece(offsets, start_of(cell, ends), own.size) == own
  } by {
    prove is_scattered(ends[cell], offsets, syllables, syllables.size, cell)
    prove cell == 0 or is_scattered(ends[cell - 1], offsets, syllables, syllables.size, cell - 1)
    prove start_of(cell, ends) == before_cell(syllables, cell)
  }
}
