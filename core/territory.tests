import ./geometry { Syllable }
import ./grid

test "a patch keeps less than two more bytes for each syllable, however many rounds there are" {
  syllables: List<Syllable> = List.filled_by(960, i => [u8(i % 16), u8(i / 16 % 16), 0, 0])
  sorted = grid.sort(syllables, 1)
  var territory = Territory.new(sorted.patches[0]), scratch = Scratch.new()
  var centres: List<Point> = [[0, 0, 0, 0], [700, 300, 0, 0]]
  pace = each(1, 10, 40)
  for _ in 0..40 {
    before = copy centres
    centres[1][1] += i16(pace)
    _ = territory.follow(Round.new(before, centres), sorted.offsets, edit scratch)
    expect territory.margins.size + 2 * territory.watched.size < 2 * syllables.size
  }
}
