// Sorts the syllables by which cell of a grid they're in. Neighbours are in doubt at the same time
// and between the same few centres, so a round can then read them together.
//
// A cell is the high four bits of each feature. Only the low four, a syllable's offset, are stored.

part proofs/grid

import parallel
import ../geometry { Syllable }
import ../rows { byte, lanes, word_of }

pub const cell_width = 16
const cell_count = 1 << 16

// A crowded cell is cut into patches of this size, so that threads can share it.
pub const max_patch_size = 1 << 15
pub type PatchSize = Int where 0 <= it <= max_patch_size

// Vector loops may read or write this many items past the last real one.
pub const padding = 2 * lanes

// Some consecutive offsets.
pub data Run { start: Size, size: PatchSize }

// Syllables of one cell. `corner` is the cell's lowest syllable.
pub data Patch { corner: Syllable, size: PatchSize, runs: List<Run> }

pub spec fn is_in_cell(syllable: Syllable, corner: Syllable) -> Bool {
  every f in 0..4 { corner[f] <= syllable[f] <= corner[f] + 15 }
}

pub spec fn fits(offsets: [u16], start: Int, size: Int) -> Bool {
  start >= 0 and size >= 0 and start + size <= offsets.size
}

pub spec fn piece(offsets: [u16], start: Int, size: Int) -> [u16] {
  if fits(offsets, start, size) { offsets[start..start + size] } else { [] }
}

// The offsets of these runs, one after another.
pub spec fn gathered(offsets: [u16], runs: [Run]) -> [u16] {
  last = runs.last() else return []
  gathered(offsets, runs[..runs.size - 1]) + piece(offsets, last.start, last.size)
}

pub spec fn runs_fit(offsets: [u16], runs: [Run]) -> Bool {
  every run in runs { fits(offsets, run.start, run.size) }
}

pub spec fn Patch.offsets_in(self, offsets: [u16]) -> [u16] { gathered(offsets, @runs) }

pub spec fn Patch.is_in(self, offsets: [u16]) -> Bool {
  runs_fit(offsets, @runs) and @size == gathered(offsets, @runs).size and is_corner(@corner)
}

pub spec fn is_corner(corner: Syllable) -> Bool {
  every f in 0..4 { corner[f] <= 240 }
}

// The syllable that an offset stands for. It's only clamped if `corner` isn't one.
pub spec fn syllable_at(corner: Syllable, offset: u16) -> Syllable {
  opaque

  claim is_in_cell(result, corner)
  claim if is_corner(corner) {
    every f in 0..4 { result[f] == corner[f] + byte(word_at(offset), f) }
  }

  word = word_at(offset)
  [
    u8(min(corner[0] + byte(word, 0), 255)),
    u8(min(corner[1] + byte(word, 1), 255)),
    u8(min(corner[2] + byte(word, 2), 255)),
    u8(min(corner[3] + byte(word, 3), 255)),
  ]
}

pub spec fn syllables_at(corner: Syllable, offsets: [u16]) -> [Syllable] {
  claim result.size == offsets.size
  claim every at in 0..offsets.size { result[at] == syllable_at(corner, offsets[at]) }

  last = offsets.last() else return []
  syllables_at(corner, offsets[..offsets.size - 1]) + [syllable_at(corner, last)]
}

pub spec fn Patch.syllables_in(self, offsets: [u16]) -> [Syllable] {
  syllables_at(@corner, @offsets_in(offsets))
}

pub data Grid { offsets: List<u16>, patches: List<Patch> }

// The syllables of these patches, one after another.
pub spec fn in_patches(patches: [Patch], offsets: [u16]) -> [Syllable] {
  last = patches.last() else return []
  in_patches(patches[..patches.size - 1], offsets) + last.syllables_in(offsets)
}

pub spec fn are_in(patches: [Patch], offsets: [u16]) -> Bool {
  every patch in patches { patch.is_in(offsets) }
}

// The patches have each of these syllables as often as the list does, and no others.
pub spec fn Grid.has_exactly(self, syllables: [Syllable]) -> Bool {
  are_in(@patches, @offsets) and every each: Syllable {
    in_patches(@patches, @offsets).count_of(each) == syllables.count_of(each)
  }
}

// In each round, a cell that's in use costs about as much as this many unsorted syllables.
const cell_cost = 128

// A shorter list isn't worth a table of every cell.
const min_sorted = 1 << 16

// Sorting pays if the cells are crowded, and there are enough of them to tell the clusters apart.
pub fn is_worth_sorting(syllables: [Syllable], clusters: Size) -> Bool {
  // Each cell that's in use takes hundreds of bytes, so they're never nearly empty on average.
  claim if result { 128 * cells_in_use(syllables) <= syllables.size }

  syllables.size >= min_sorted and has_enough_cells(syllables, clusters) and is_crowded(syllables)
}

// This is a prime, so that it seldom keeps step with a song that repeats itself. Even the shortest
// sorted song gives over a thousand samples, which is four for each cluster that there can be.
const sample_stride = 61

// This judges by a sample, since a few strays do little to tell the clusters apart.
fn has_enough_cells(syllables: [Syllable], clusters: Size) -> Bool {
  var is_used = List.filled(cell_count, false), used: Size = 0
  for at in 0..syllables.size by sample_stride {
    cell = cell_of(syllables[at])
    used += Int(not is_used[cell])
    is_used[cell] = true
    if used >= clusters { return true }
  }

  false
}

// This reads every syllable, since a sample would miss most of the cells that have only a few.
fn is_crowded(syllables: [Syllable]) -> Bool {
  claim result == (cell_cost * cells_in_use(syllables) <= syllables.size)

  if syllables.size >= cell_cost * cell_count { return true }

  var counts = List.filled(cell_count, u32(0))
  count_cells(syllables, edit counts)
  cell_cost * counts.count(count => count > 0) <= syllables.size
}

// Each patch has the same syllables in the same order, however many threads there are.
pub fn sort(syllables: [Syllable], threads: Size) -> Grid {
  require threads >= 1
  claim result.has_exactly(syllables)

  sort_in_sections(syllables, section_count(syllables.size, threads), threads)
}

// A shorter song is sorted in one section, since each needs a table of every cell. The sections
// double at this size, and again each time that the song is four times as long.
const min_split_size = 1 << 19

// Each section is sorted by one thread, but adds a run to every cell, which slows the rounds. The
// two balance when the sections grow as the square root of the syllables.
fn section_count(count: Size, threads: Size) -> Size {
  var sections: Size = 1
  while sections * sections <= count / min_split_size { sections *= 2 }

  // A place in a section is a u32.
  max(min(sections, threads), count.ceil_div(u32.max_value()))
}

// Consecutive syllables that were sorted together. `ends` says where each cell's offsets end,
// counting from `start`.
type Section { start: Size, ends: List<u32> }

fn sort_in_sections(syllables: [Syllable], count: Size, threads: Size) -> Grid {
  require count >= 1, threads >= 1
  claim result.has_exactly(syllables)

  size = max(syllables.size.ceil_div(count), 1)
  var offsets = List.filled(syllables.size + padding, u16(0))
  sections =
    sort_stretches(syllables, size, size * count.ceil_div(threads), edit offsets[..syllables.size])
  proof sections_have_cells(sections, syllables, offsets)
  patches = find_patches(sections, min(count, threads), proof_only(Sorted { syllables, offsets }))
  Grid { offsets, patches }
}

// Each thread sorts a stretch of the syllables, in sections of this size.
fn sort_stretches(
  syllables: [Syllable],
  size: Size,
  stretch: Size,
  edit offsets: [u16],
) -> List<Section> {
  require size >= 1, stretch >= 1, offsets.size == syllables.size
  claim are_sections(result, 0, syllables, offsets)

  var found = List.filled(syllables.size.ceil_div(stretch), List<Section>())
  parallel.each_index(found.size, k => {
    invariant every j in 0..k { is_stretch(found[j], j, stretch, syllables, offsets) }

    own = syllables.chunk_up_to(k, stretch)
    edit own_offsets = offsets.chunk_up_to(k, stretch)
    found[k] = sort_stretch(own, k * stretch, size, edit own_offsets)
  })

  var sections = List<Section>()
  spec all = found
  for k, more in take found {
    spec done = min(k * stretch, syllables.size)

    invariant are_sections(sections, 0, syllables[..done], offsets[..done])

    proof stretch_is_added(sections, all[k], k, stretch, syllables, offsets)
    sections.append(more)
  }

  sections
}

fn sort_stretch(
  syllables: [Syllable],
  start: Size,
  size: Size,
  edit offsets: [u16],
) -> List<Section> {
  require size >= 1, offsets.size == syllables.size
  claim are_sections(result, start, syllables, offsets)

  var sections = List<Section>(), at: Size = 0
  while at < syllables.size {
    end = min(at + size, syllables.size)
    sections.push(Section {
      start: start + at,
      ends: sort_section(syllables[at..end], edit offsets[at..end]),
    })

    at = end
  }

  sections
}

// Most cells are usually empty, so they're passed over this many at a time.
const cells_per_group = 16

// Each thread finds the patches of some consecutive cells.
fn find_patches(sections: [Section], threads: Size, sorted: ProofOnly<Sorted>) -> List<Patch> {
  require threads >= 1
  proved require have_cells(sections, sorted)
  claim are_patches(result, 0, cell_count, sorted)

  each = cell_count.ceil_div(threads)
  var parts = List.filled(cell_count.ceil_div(each), List<Patch>())
  parallel.each_index(parts.size, k => {
    invariant every j in 0..k {
      are_patches(parts[j], min(j * each, cell_count), min(j * each + each, cell_count), sorted)
    }

    parts[k] =
      patches_between(min(k * each, cell_count), min(k * each + each, cell_count), sections, sorted)
  })

  var patches = List<Patch>()
  spec all = parts
  for k, more in take parts {
    invariant are_patches(patches, 0, min(k * each, cell_count), sorted)

    proof patches_join(
      patches,
      all[k],
      0,
      min(k * each, cell_count),
      min(k * each + each, cell_count),
      sorted,
    )
    patches.append(more)
  }

  patches
}

fn patches_between(
  first: Size,
  end: Size,
  sections: [Section],
  sorted: ProofOnly<Sorted>,
) -> List<Patch> {
  require first <= end <= cell_count
  proved require have_cells(sections, sorted)
  claim are_patches(result, first, end, sorted)

  var patches = List<Patch>(), group = first
  while group < end {
    next = min(group + cells_per_group, end)
    if sections.all(section => start_of(group, section.ends) == section.ends[next - 1]) {
      proof empty_cells_add_nothing(patches, first, group, next, sections, sorted)
    } else {
      for cell in group..next {
        spec before = patches
        add_cell(u16(cell), sections, edit patches, sorted)
        proof cell_is_added(before, patches, first, cell, sorted)
      }
    }

    group = next
  }

  patches
}

inline fn add_cell(
  cell: u16,
  sections: [Section],
  edit patches: List<Patch>,
  sorted: ProofOnly<Sorted>,
) {
  proved require have_cells(sections, sorted), are_in(patches, sorted.offsets)
  claim are_in(patches, sorted.offsets)
  claim in_patches(patches, sorted.offsets)
    == in_patches(old patches, sorted.offsets)
      + syllables_at(corner_of(cell), bucket(sorted.syllables, cell))

  prove has_cell(sections, sorted.syllables, sorted.offsets, cell)
  runs = sections.count(section => start_of(cell, section.ends) < section.ends[cell])
  if runs == 0 {
    proof no_runs_are_empty(sections, sorted.offsets, cell)
    return
  }

  var patch = Patch { corner: corner_of(cell), size: 0, runs: [] }
  patch.runs.reserve_exact(runs)
  for s, section in sections {
    invariant in_patches(patches, sorted.offsets) + patch.syllables_in(sorted.offsets)
      == in_patches(old patches, sorted.offsets)
        + syllables_at(patch.corner, in_sections(sections[..s], sorted.offsets, cell))

    (start, end) =
      (section.start + start_of(cell, section.ends), section.start + section.ends[cell])
    patch.add_run(start, end, edit patches, sorted)
  }

  patches.push(patch)
}

inline fn start_of(cell: Size, ends: [u32]) -> u32 {
  if cell == 0 { 0 } else { ends[cell - 1] }
}

inline fn corner_of(cell: u16) -> Syllable {
  claim is_corner(result)

  (word_at(transposed(cell)) << 4).le_bytes()
}

// Whenever the patch has no more room, it's moved to `full` and starts again.
inline fn Patch.add_run(
  edit self,
  start: Size,
  end: Size,
  edit full: List<Patch>,
  sorted: ProofOnly<Sorted>,
) {
  proved require @is_in(sorted.offsets),
    are_in(full, sorted.offsets),
    start == end or fits(sorted.offsets, start, end - start)
  claim @corner == old @corner, @is_in(sorted.offsets), are_in(full, sorted.offsets)
  claim in_patches(full, sorted.offsets) + @syllables_in(sorted.offsets)
    == in_patches(old full, sorted.offsets)
      + (old self).syllables_in(sorted.offsets)
      + syllables_at(@corner, piece(sorted.offsets, start, end - start))

  spec offsets = sorted.offsets
  spec earlier = in_patches(full, offsets) + @syllables_in(offsets)
  var at = start
  while at < end {
    invariant start <= at <= end, @corner == old @corner, @is_in(offsets), are_in(full, offsets)
    invariant in_patches(full, offsets) + @syllables_in(offsets)
      == earlier + syllables_at(@corner, piece(offsets, start, at - start))

    if @size == max_patch_size {
      full.push(Patch { corner: @corner, size: @size, runs: @runs.take() })
      @size = 0
    }

    size = min(end - at, max_patch_size - @size)
    spec before = @offsets_in(offsets)
    @runs.push(Run { start: at, size })
    prove @offsets_in(offsets) == before + piece(offsets, at, size)
    prove piece(offsets, start, at + size - start)
      == piece(offsets, start, at - start) + piece(offsets, at, size)
    proof syllables_join(@corner, before, piece(offsets, at, size))
    @size += size
    at += size
  }
}

const batch_size = 512

// How many syllables ahead to prefetch the input, and the place where an offset will be written.
const read_ahead = 1024
const write_ahead = 32

// A counting sort. It returns where each cell's offsets end.
fn sort_section(syllables: [Syllable], edit offsets: [u16]) -> List<u32> {
  claim is_sorted(result, syllables, offsets)

  var places = List.filled(cell_count, u32(0)), start: u32 = 0
  count_cells(syllables, edit places)
  for cell, edit place in places {
    invariant start == before_cell(syllables, cell)

    (place, start) = (start, start + place)
  }

  place_offsets(syllables, edit places, edit offsets)
  places
}

simd fn count_cells(syllables: [Syllable], edit counts: [u32]) {
  require counts.size == cell_count
  proved require every count in counts { count == 0 }
  claim are_counted(counts, syllables, syllables.size)

  var cells = [u16(0); batch_size], at: Size = 0
  while at + batch_size <= syllables.size {
    invariant are_counted(counts, syllables, at)

    for k in 0..batch_size { cells[k] = cell_of(syllables[at + k]) }
    for row in 0..batch_size / lanes {
      syllables.prefetch(at + lanes * row + read_ahead)
      for k in 0..lanes {
        invariant are_counted(counts, syllables, at + lanes * row + k)

        counts[cells[lanes * row + k]] += 1
      }
    }

    at += batch_size
  }

  for i, syllable in syllables[at..] {
    invariant are_counted(counts, syllables, at + i)

    counts[cell_of(syllable)] += 1
  }
}

// Writes each offset at its cell's place, and moves that place on.
simd fn place_offsets(syllables: [Syllable], edit places: [u32], edit offsets: [u16]) {
  require places.size == cell_count
  proved require every cell in 0..cell_count { places[cell] == before_cell(syllables, cell) }
  claim are_placed(places, offsets, syllables, syllables.size)

  var cells = [u16(0); batch_size + write_ahead], batch = [u16(0); batch_size], at: Size = 0
  while at + batch_size + write_ahead <= syllables.size {
    invariant at <= syllables.size, are_placed(places, offsets, syllables, at)

    for k in 0..batch_size + write_ahead { cells[k] = cell_of(syllables[at + k]) }
    for k in 0..batch_size { batch[k] = offset_of(syllables[at + k]) }
    for row in 0..batch_size / lanes {
      invariant are_placed(places, offsets, syllables, at + lanes * row)

      syllables.prefetch(at + lanes * row + read_ahead)
      for k in 0..lanes {
        // The place may move on a little before it's written.
        offsets.prefetch(Int(places[cells[lanes * row + k + write_ahead]]) + 2)
        spec (old_places, old_offsets) = (places, offsets)
        put(batch[lanes * row + k], edit places[cells[lanes * row + k]], edit offsets)
        proof one_more_placed(
          old_places,
          old_offsets,
          places,
          offsets,
          syllables,
          at + lanes * row + k,
        )
      }
    }

    at += batch_size
  }

  for i, syllable in syllables[at..] {
    spec (old_places, old_offsets) = (places, offsets)
    put(offset_of(syllable), edit places[cell_of(syllable)], edit offsets)
    proof one_more_placed(old_places, old_offsets, places, offsets, syllables, at + i)
  }
}

inline fn put(offset: u16, edit place: u32, edit offsets: [u16]) {
  at = place
  offsets[at] = offset
  place = at + 1
}

// The features' bits are interleaved, so that neighbouring cells' counts share a cache line.
inline fn cell_of(syllable: Syllable) -> u16 {
  claim result == cell_number(syllable)

  transposed(low_bits(word_of(syllable) >> 4))
}

inline fn offset_of(syllable: Syllable) -> u16 {
  claim result == offset_number(syllable)

  low_bits(word_of(syllable))
}

// Swaps the rows and columns of four bits by four.
inline fn transposed(bits: u16) -> u16 {
  ones = (bits ^ (bits >> 3)) & 0x0a0a
  halfway = bits ^ ones ^ (ones << 3)
  twos = (halfway ^ (halfway >> 6)) & 0x00cc
  halfway ^ twos ^ (twos << 6)
}

// The low four bits of each byte.
inline fn low_bits(word: u32) -> u16 {
  low = word & 0x0f0f_0f0f
  u16((low | (low >> 12)) & 0xffff)
}

// Spreads an offset out again, with a byte for each feature.
pub inline fn word_at(offset: u16) -> u32 { (u32(offset) | (u32(offset) << 12)) & 0x0f0f_0f0f }
