part of grid

// What `cell_of` and `offset_of` work out, in terms that a proof can use anywhere.
spec fn cell_number(syllable: Syllable) -> u16 {
  opaque

  u16(
    spread(syllable[0])
      + 2 * spread(syllable[2])
      + 4 * spread(syllable[1])
      + 8 * spread(syllable[3])
  )
}

// A feature's high four bits, each as a hexadecimal digit.
spec fn spread(feature: u8) -> Int {
  claim 0 <= result <= 0x1111

  Int((feature >> 4) & 1)
    + 0x10 * Int((feature >> 5) & 1)
    + 0x100 * Int((feature >> 6) & 1)
    + 0x1000 * Int(feature >> 7)
}

spec fn offset_number(syllable: Syllable) -> u16 {
  opaque

  u16(
    Int(syllable[0] & 15)
      + 0x10 * Int(syllable[2] & 15)
      + 0x100 * Int(syllable[1] & 15)
      + 0x1000 * Int(syllable[3] & 15)
  )
}

spec fn cell_start(cell: Int, ends: [u32]) -> Int { ends.get(cell - 1) else 0 }

// The offsets of a cell's syllables, in order.
spec fn bucket(syllables: [Syllable], cell: Int) -> [u16] {
  last = syllables.last() else return []
  earlier = bucket(syllables[..syllables.size - 1], cell)
  if cell_number(last) == cell { earlier + [offset_number(last)] } else { earlier }
}

spec fn cells_in_use(syllables: [Syllable]) -> Int {
  range_list(0, cell_count).count(cell => bucket(syllables, cell).size > 0)
}

// How many syllables the earlier cells have.
spec fn before_cell(syllables: [Syllable], cell: Int) -> Int {
  claim result >= 0

  if cell <= 0 {
    0
  } else {
    before_cell(syllables, cell - 1) + bucket(syllables, cell - 1).size
  }
}

proof fn cells_are_apart(syllables: [Syllable], low: Int, high: Int) {
  require 0 <= low < high
  decreases high
  claim before_cell(syllables, low) + bucket(syllables, low).size <= before_cell(syllables, high)

  if high > low + 1 { cells_are_apart(syllables, low, high - 1) }
}

proof fn buckets_grow(syllables: [Syllable], cell: Int, done: Int) {
  require 0 <= done <= syllables.size
  decreases syllables.size
  claim bucket(syllables[..done], cell).size <= bucket(syllables, cell).size

  if done < syllables.size { buckets_grow(syllables[..syllables.size - 1], cell, done) }
}

spec fn are_counted(counts: [u32], syllables: [Syllable], done: Int) -> Bool {
  counts.size == cell_count
    and 0 <= done <= syllables.size
    and every cell in 0..cell_count { counts[cell] == bucket(syllables[..done], cell).size }
}

spec fn is_placed(place: Int, offsets: [u16], syllables: [Syllable], done: Int, cell: Int) -> Bool {
  require 0 <= done <= syllables.size

  (start, own) = (before_cell(syllables, cell), bucket(syllables[..done], cell))
  place == start + own.size
    and (own.size == 0 or place <= offsets.size)
    and every at in start..place { offsets[at] == own[at - start] }
}

// The first `done` syllables are in their cells, and each cell's place is just after them.
spec fn are_placed(places: [u32], offsets: [u16], syllables: [Syllable], done: Int) -> Bool {
  opaque

  places.size == cell_count
    and 0 <= done <= syllables.size
    and every cell in 0..cell_count { is_placed(places[cell], offsets, syllables, done, cell) }
}

proof fn one_more_placed(
  old_places: [u32],
  old_offsets: [u16],
  places: [u32],
  offsets: [u16],
  syllables: [Syllable],
  done: Int,
) {
  require 0 <= done < syllables.size,
    old_places.size == cell_count,
    are_placed(old_places, old_offsets, syllables, done)

  spec own = cell_number(syllables[done])

  require places.size == cell_count, old_places[own] < old_offsets.size
  require every cell in 0..cell_count { places[cell] == old_places[cell] + Int(cell == own) }
  require offsets == old_offsets.with_item_at(old_places[own], offset_number(syllables[done]))

  claim are_placed(places, offsets, syllables, done + 1)

  written = Int(cell_number(syllables[done]))
  buckets_grow(syllables, written, done + 1)
  prove every cell in 0..cell_count {
    is_placed(places[cell], offsets, syllables, done + 1, cell)
  } by {
    if cell != written {
      cells_are_apart(syllables, min(cell, written), max(cell, written))
    }
  }
}

// Each cell's offsets end where `ends` says, and start where the last cell's end.
spec fn is_sorted(ends: [u32], syllables: [Syllable], offsets: [u16]) -> Bool {
  opaque

  ends.size == cell_count and every cell in 0..cell_count {
    own = bucket(syllables, cell)
    ends[cell] == cell_start(cell, ends) + own.size
      and piece(offsets, cell_start(cell, ends), own.size) == own
  }
}

// The sections, the first of which starts at `from`, have sorted all of these syllables.
spec fn are_sections(
  sections: [Section],
  from: Int,
  syllables: [Syllable],
  offsets: [u16],
) -> Bool {
  last = sections.last() else return syllables.size == 0 and offsets.size == 0
  cut = last.start - from
  0 <= cut <= syllables.size
    and offsets.size == syllables.size
    and is_sorted(last.ends, syllables[cut..], offsets[cut..])
    and are_sections(sections[..sections.size - 1], from, syllables[..cut], offsets[..cut])
}

spec fn is_stretch(
  sections: [Section],
  k: Int,
  stretch: Int,
  syllables: [Syllable],
  offsets: [u16],
) -> Bool {
  (start, end) = (k * stretch, min(k * stretch + stretch, syllables.size))
  0 <= start <= end <= offsets.size
    and are_sections(sections, start, syllables[start..end], offsets[start..end])
}

proof fn sections_join(
  first: [Section],
  later: [Section],
  middle: Int,
  syllables: [Syllable],
  offsets: [u16],
) {
  require 0 <= middle <= syllables.size, offsets.size == syllables.size
  require are_sections(first, 0, syllables[..middle], offsets[..middle])
  require are_sections(later, middle, syllables[middle..], offsets[middle..])
  decreases later.size
  claim are_sections(first + later, 0, syllables, offsets)

  if later.last() is some(last) {
    cut = last.start
    sections_join(first, later[..later.size - 1], middle, syllables[..cut], offsets[..cut])
  }
}

proof fn stretch_is_added(
  first: [Section],
  later: [Section],
  k: Int,
  stretch: Int,
  syllables: [Syllable],
  offsets: [u16],
) {
  spec (start, end) = (k * stretch, min(k * stretch + stretch, syllables.size))

  require offsets.size == syllables.size, is_stretch(later, k, stretch, syllables, offsets)
  require are_sections(first, 0, syllables[..start], offsets[..start])

  claim are_sections(first + later, 0, syllables[..end], offsets[..end])

  done = min(k * stretch + stretch, syllables.size)
  sections_join(first, later, k * stretch, syllables[..done], offsets[..done])
}

// What the sort has made so far.
spec data Sorted { syllables: List<Syllable>, offsets: List<u16> }

spec fn Section.run_of(self, offsets: [u16], cell: Int) -> [u16] {
  if not (0 <= cell < cell_count and @ends.size == cell_count) { return [] }
  piece(offsets, @start + cell_start(cell, @ends), Int(@ends[cell]) - cell_start(cell, @ends))
}

spec fn Section.has_run(self, offsets: [u16], cell: Int) -> Bool {
  0 <= cell < cell_count
    and @ends.size == cell_count
    and cell_start(cell, @ends) <= @ends[cell]
    and (cell_start(cell, @ends) == @ends[cell] or @start + @ends[cell] <= offsets.size)
}

spec fn in_sections(sections: [Section], offsets: [u16], cell: Int) -> [u16] {
  last = sections.last() else return []
  in_sections(sections[..sections.size - 1], offsets, cell) + last.run_of(offsets, cell)
}

spec fn has_cell(sections: [Section], syllables: [Syllable], offsets: [u16], cell: Int) -> Bool {
  in_sections(sections, offsets, cell) == bucket(syllables, cell)
    and every section in sections { section.has_run(offsets, cell) }
}

// The sections' runs for each cell have just that cell's syllables.
spec fn have_cells(sections: [Section], sorted: Sorted) -> Bool {
  opaque

  every cell in 0..cell_count { has_cell(sections, sorted.syllables, sorted.offsets, cell) }
}

proof fn buckets_join(a: [Syllable], b: [Syllable], cell: Int) {
  decreases b.size
  claim bucket(a + b, cell) == bucket(a, cell) + bucket(b, cell)

  if b.size > 0 { buckets_join(a, b[..b.size - 1], cell) }
}

proof fn sections_have_cell(sections: [Section], syllables: [Syllable], offsets: [u16], cell: Int) {
  require syllables.size <= offsets.size, 0 <= cell < cell_count
  require are_sections(sections, 0, syllables, offsets[..syllables.size])
  decreases sections.size
  claim has_cell(sections, syllables, offsets, cell)

  if sections.last() is some(last) {
    cut = last.start
    sections_have_cell(sections[..sections.size - 1], syllables[..cut], offsets, cell)
    unfold is_sorted(last.ends, syllables[cut..], offsets[..syllables.size][cut..])
    buckets_join(syllables[..cut], syllables[cut..], cell)
  }
}

proof fn sections_have_cells(sections: [Section], syllables: [Syllable], offsets: [u16]) {
  require syllables.size <= offsets.size,
    are_sections(sections, 0, syllables, offsets[..syllables.size])
  claim have_cells(sections, Sorted { syllables, offsets })

  prove every cell in 0..cell_count { has_cell(sections, syllables, offsets, cell) } by {
    sections_have_cell(sections, syllables, offsets, cell)
  }
}

// The patches have just the syllables of the cells in `first..end`.
spec fn are_patches(patches: [Patch], first: Int, end: Int, sorted: Sorted) -> Bool {
  are_in(patches, sorted.offsets) and every each: Syllable {
    in_patches(patches, sorted.offsets).count_of(each)
      == if first <= cell_number(each) < end { sorted.syllables.count_of(each) } else { 0 }
  }
}

proof fn in_patches_join(a: [Patch], b: [Patch], offsets: [u16]) {
  decreases b.size
  claim in_patches(a + b, offsets) == in_patches(a, offsets) + in_patches(b, offsets)

  if b.size > 0 { in_patches_join(a, b[..b.size - 1], offsets) }
}

proof fn patches_join(a: [Patch], b: [Patch], first: Int, middle: Int, end: Int, sorted: Sorted) {
  require first <= middle <= end,
    are_patches(a, first, middle, sorted),
    are_patches(b, middle, end, sorted)
  claim are_patches(a + b, first, end, sorted)

  in_patches_join(a, b, sorted.offsets)
}

proof fn syllables_join(corner: Syllable, a: [u16], b: [u16]) {
  claim syllables_at(corner, a + b) == syllables_at(corner, a) + syllables_at(corner, b)
}

// A syllable can be put together again from its cell and its offset.
proof fn nothing_is_lost(syllable: Syllable) {
  claim syllable_at(corner_of(cell_number(syllable)), offset_number(syllable)) == syllable

  prove every f in 0..4 {
    corner_of(cell_of(syllable))[f] + byte(word_at(offset_of(syllable)), f) == syllable[f]
  }
}

proof fn bucket_has_its_cell(syllables: [Syllable], cell: u16, each: Syllable) {
  decreases syllables.size
  claim syllables_at(corner_of(cell), bucket(syllables, cell)).count_of(each)
    == if cell_number(each) == cell { syllables.count_of(each) } else { 0 }

  if syllables.last() is some(last) {
    earlier = syllables[..syllables.size - 1]
    bucket_has_its_cell(earlier, cell, each)
    nothing_is_lost(last)
  }
}

proof fn cell_is_added(before: [Patch], after: [Patch], first: Int, cell: Int, sorted: Sorted) {
  require 0 <= first <= cell < cell_count,
    are_patches(before, first, cell, sorted),
    are_in(after, sorted.offsets)
  require in_patches(after, sorted.offsets)
    == in_patches(before, sorted.offsets)
      + syllables_at(corner_of(u16(cell)), bucket(sorted.syllables, cell))
  claim are_patches(after, first, cell + 1, sorted)

  prove every each: Syllable {
    in_patches(after, sorted.offsets).count_of(each)
      == if first <= cell_number(each) < cell + 1 { sorted.syllables.count_of(each) } else { 0 }
  } by {
    bucket_has_its_cell(sorted.syllables, u16(cell), each)
  }
}

proof fn no_runs_are_empty(sections: [Section], offsets: [u16], cell: Int) {
  require 0 <= cell < cell_count
  require every section in sections {
    section.ends.size == cell_count and section.ends[cell] <= cell_start(cell, section.ends)
  }

  decreases sections.size
  claim in_sections(sections, offsets, cell).size == 0

  if sections.size > 0 {
    no_runs_are_empty(sections[..sections.size - 1], offsets, cell)
  }
}

proof fn ends_rise(section: Section, offsets: [u16], low: Int, high: Int) {
  require 0 <= low <= high < cell_count, section.ends.size == cell_count
  require every cell in 0..cell_count { section.has_run(offsets, cell) }
  decreases high
  claim section.ends[low] <= section.ends[high],
    cell_start(low, section.ends) <= cell_start(high, section.ends)

  if low < high { ends_rise(section, offsets, low, high - 1) }
}

proof fn empty_cells_add_nothing(
  patches: [Patch],
  first: Int,
  from: Int,
  to: Int,
  sections: [Section],
  sorted: Sorted,
) {
  require 0 <= first <= from < to <= cell_count,
    have_cells(sections, sorted),
    are_patches(patches, first, from, sorted)
  require every section in sections {
    to <= section.ends.size and cell_start(from, section.ends) == section.ends[to - 1]
  }

  claim are_patches(patches, first, to, sorted)

  unfold have_cells(sections, sorted)
  prove every each: Syllable {
    if from <= cell_number(each) < to { sorted.syllables.count_of(each) == 0 }
  } by {
    cell = cell_number(each)
    prove every section in sections {
      section.ends.size == cell_count and section.ends[cell] <= cell_start(cell, section.ends)
    } by {
      ends_rise(section, sorted.offsets, from, cell)
    }

    no_runs_are_empty(sections, sorted.offsets, cell)
    bucket_has_its_cell(sorted.syllables, cell, each)
  }
}
