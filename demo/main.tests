import system { FakeEnv, FakeLog, FakeStdout }

// Returns the exit code, and the lines of standard output.
fn run_demo(command: Str) -> (u8, List<Text>) {
  var stdout = FakeStdout.new()
  arguments = command.words().map(word => "{word}")
  code = with Console = edit stdout, Log = FakeLog.new(), Env = FakeEnv { arguments } { main() }
  (code, stdout.out.utf8_lossy().lines().map(line => "{line}"))
}

test "it prints the repertoire of a short song" {
  (code, lines) = run_demo("--syllables 300 --kinds 2 --clusters 2")
  expect code == 0
  expect lines == [
    "      label  syllables   duration      pitch      sweep  noisiness",
    "          0        146      48.73     105.28     193.48     137.78",
    "          1        154     129.70     137.73     109.69     156.41",
    "settled after 1 round",
    "49.3% of the distances were skipped",
    "labels' SHA-256: fe95230760a347a5b8d09becfb8ffd4fc3d378dd78bbad3697f06abf7b4d3ddd",
  ]
}

test "it labels the whole song with the repertoire of its start" {
  (_, start) = run_demo("--syllables 20 --kinds 2 --clusters 2")
  (code, whole) = run_demo("--syllables 300 --kinds 2 --clusters 2 --learn 20")
  expect code == 0
  expect whole[0] == "learned from the first 20: {start[3]}"
  for row in 1..=2 {
    expect whole[row + 1].words().list()[2..] == start[row].words().list()[2..]
  }

  expect whole[2..4].map(row => "{row.words().list()[1]}").sorted() == ["146", "154"]
  expect whole[4] == "settled after 0 rounds"
}

test "it learns from one syllable up to all of them, and refuses any other number" {
  expect run_demo("--syllables 30 --learn {each(1, 30)}").0 == 0

  (code, lines) = run_demo("--syllables 30 --learn {each(0, 31)}")
  expect code == 2 and lines.is_empty()
}

test "it shows each cluster's fit, with a dash for an empty one" {
  (code, lines) = run_demo("--syllables 2 --clusters 2 --learn 1 --fit")
  song = simulated.song(2, seed: 1)
  squared = [0, 1, 2, 3].sum(f => (Int(song[0][f]) - song[1][f]).pow(2))
  expect code == 0
  expect lines[1..4].map(row => "{row.words().list()[6]}")
    == ["rms", (F64(squared) / 2.0).sqrt().to_fixed(2), "-"]
}

test "it takes 1 to 100 tries, and refuses any other number" {
  expect run_demo("--syllables 30 --tries 1") == run_demo("--syllables 30")
  expect run_demo("--syllables 30 --tries 100").0 == 0

  (code, lines) = run_demo("--syllables 30 --tries {each(0, 101)}")
  expect code == 2 and lines.is_empty()
}

test "it names the best of several tries first, and its own seed still decides the song" {
  best = birdsong.cluster(simulated.song(80, seed: 1), Options { clusters: 5, seed: 1, tries: 10 })
  expect best.seed != 1

  (code, lines) = run_demo("--syllables 80 --clusters 5 --tries 10")
  expect code == 0 and lines.size == 10
  expect lines[0] == "seed {best.seed} was the best of 10 tries"
  expect lines[9] == "labels' SHA-256: {codec.hex(sha256.sha256(best.labels))}"
}

test "the tries are for the learning" {
  (_, start) = run_demo("--syllables 80 --clusters 5 --tries 10")
  (code, whole) = run_demo("--syllables 300 --clusters 5 --tries 10 --learn 80")
  expect code == 0 and whole.size == 11
  expect whole[0] == start[0] and whole[1] == "learned from the first 80: {start[7]}"
  for row in 2..=6 {
    expect whole[row + 1].words().list()[2..] == start[row].words().list()[2..]
  }
}

const cap_warning = " once settled, but stopped at the cap, where it may fit worse than one try"

test "it says when the winner stopped at the cap" {
  set_time_limit(120s)
  (_, capped) = run_demo("--syllables 20000 --seed 436 --tries 10")
  expect capped[0] == "seed 438 was the best of 10 tries{cap_warning}"
  expect capped[14] == "still moving after 50 rounds"

  (_, settled) = run_demo("--syllables 20000 --seed 436 --tries 10 --rounds 200")
  expect settled[0] == "seed 438 was the best of 10 tries"
  expect settled[14] == "settled after 85 rounds"
}

type Cap = Int where 0 <= it <= 5
type Tries = Int where 2 <= it <= 6

test "a winner has a warning just when it's still moving, and without one it fits best" (
  seed: u16,
  max_rounds: Cap,
  tries: Tries,
  does_learn: Bool,
) {
  length = if does_learn { "200 --learn 80" } else { "80" }
  (_, lines) = run_demo(
    "--syllables {length} --clusters 5 --seed {seed} --rounds {max_rounds} --tries {tries}"
  )

  song = simulated.song(80, seed: seed)
  options = Options { clusters: 5, seed, max_rounds, with_scatter: true }
  best = birdsong.cluster(song, Options { ..options, tries })
  praise = "seed {best.seed} was the best of {tries} tries"
  if lines[0] == praise {
    one = birdsong.cluster(song, options)
    expect (best.scatter else never).sum() <= (one.scatter else never).sum()
  }

  is_moving = lines.any(line => line.contains("still moving"))
  expect lines[0] == if is_moving { praise + cap_warning } else { praise }
}

// Where each word of the line ends.
fn word_ends(line: Str) -> List<Int> {
  var ends = List<Int>()
  for at, byte in line.bytes {
    if byte != ' ' and (line.get(at + 1) else ' ') == ' ' { ends.push(at + 1) }
  }

  ends
}

type Digits = Int where 1 <= it <= 16
type SizeDigits = List<Digits> where 1 <= it.size <= 12

test "any table's cells stand apart, and end under their headings" (
  digits: SizeDigits,
  centre: birdsong.Centre,
  has_fit: Bool,
) {
  sizes: List<Size> = digits.map(count => Int(10).pow(count) - 1)
  found = Repertoire {
    labels: [0],
    centres: sizes.map(_ => centre),
    sizes,
    rounds: 0,
    is_settled: true,
    measured: 1,
    scatter: if has_fit { sizes.map(size => i128(size) * 32_640 * 32_640) } else { none },
  }

  var stdout = FakeStdout.new()
  with Console = edit stdout { print_repertoire(found) }
  text = stdout.out.utf8_lossy()
  lines = text.lines()
  for label, size in sizes {
    row = lines[label + 1]
    expect row.words().list()[..2] == ["{label}", size.with_commas()]
    expect word_ends(row) == word_ends(lines[0])
  }

  if sizes.all(size => size < 100_000_000) {
    expect word_ends(lines[0]) == List.filled_by(6 + Int(has_fit), column => 11 * (column + 1))
  }
}
