import ../geometry { Syllable }
import ./grid

test "at most half of a patch is copied to its watch list, however many rounds there are" {
  syllables: List<Syllable> = List.filled_by(960, i => [u8(i % 16), u8(i / 16 % 16), 0, 0])
  sorted = grid.sort(syllables, 1)
  var territory = Territory.new(sorted.patches[0]), lookout = Lookout.new(), worker = Worker.new(2)
  var centres: List<Point> = [[0, 0, 0, 0], [700, 300, 0, 0]], round = Round.new([], centres)
  pace = each(1, 10, 40)
  for _ in 0..40 {
    expect lookout.notice(round)
    _ = territory.follow(edit lookout, round, sorted.offsets, edit worker)
    expect territory.margins.watched.size <= syllables.size / 2 + grid.padding
    centres[1][1] += i16(pace)
    round = Round.new(round.centres, centres)
  }
}
