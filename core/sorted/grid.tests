import ../../simulated

fn Grid.syllables_by_patch(self) -> List<List<Syllable>> {
  @patches.map(patch => {
    own = patch.runs.flat_map(run => @offsets[run.start..run.start + run.size].list())
    expect own.size == patch.size
    own.map(offset => (word_of(patch.corner) + word_at(offset)).le_bytes())
  })
}

test "sorting keeps every syllable" (syllables: List<Syllable>) {
  expect sort(syllables, 1).syllables_by_patch().flatten().map(word_of).sorted()
    == syllables.map(word_of).sorted()
}

test "the patches are the same for any number of sections and threads" {
  song = simulated.song(3 * (batch_size + write_ahead) + 1, kinds: 2)
  (sections, threads) = each((1, 1), (3, 3), (3, 2), (4, 1))
  expect sort_in_sections(song, sections, threads).syllables_by_patch()
    == song
      .sorted_by(syllable => cell_of(syllable))
      .chunks_by(syllable => word_of(syllable) & 0xf0f0_f0f0)
      .map(cell => cell.list())
}

test "the first and last cells are sorted too" {
  song: List<Syllable> = [[255; 4], [0; 4], [240; 4], [15; 4]]
  expect sort_in_sections(song, 2, 2).syllables_by_patch()
    == [[[0; 4], [15; 4]], [[255; 4], [240; 4]]]
}

test "a crowded cell is cut into patches" {
  song = List<Syllable>.filled(2 * max_patch_size + 5, [17, 2, 255, 40])
  patches = sort_in_sections(song, each(1, 3), 3).patches
  expect patches.map(patch => Int(patch.size)) == [max_patch_size, max_patch_size, 5]
  expect patches.all(patch => patch.corner == [16, 0, 240, 32])
}

test "a section's places fit in 32 bits, even on one thread" {
  count = each(1 << 32, 1 << 48)
  expect count.ceil_div(section_count(count, each(1, 1 << 30))) <= u32.max_value()
}

test "only syllables that crowd into enough cells are worth sorting" {
  spread = List.filled_by(min_sorted, i => u32.wrap(i * 0x9e37_79b1))
  crowded = spread.map(word => (word & 0x1f1f_1f1f).le_bytes())
  expect is_worth_sorting(crowded, 16) and not is_worth_sorting(crowded, 17)
  expect not is_worth_sorting(crowded[1..], 16)
  expect not is_worth_sorting(spread.map(word => word.le_bytes()), 16)
}

test "a single syllable can be one cell too many" {
  cells = min_sorted / cell_cost
  var song: List<Syllable> = List.filled_by(min_sorted, at => corner_of(u16(at % cells)))
  expect is_worth_sorting(song, 12)

  song[each(0, 1, min_sorted - 1)] = corner_of(u16(cells))
  expect not is_worth_sorting(song, 12)
}
