// Checks that `threads` decides how many threads there are. If it didn't, a comparison between its
// values would compare a run with itself. test/thread_count.sh runs this.

import birdsong { Options, Syllable }
import cores
import io
import random
import ../core/sorted/grid

data Usage {}
data WrongPath {}
data WrongCount { limit: Int, found: Int }

// The runtime starts a thread when it's first needed and then keeps it, so the limits have to rise,
// and the song has to be made up on one thread.
fn main() {
  [path] = Env.args() else fail Usage {}
  is_sorted = path == "sorted"

  var rng = random.new(1)
  mask: u32 = if is_sorted { 0x3f3f_3f3f } else { 0xffff_ffff }
  song: List<Syllable> = List.filled_by(4_000_000, _ => (u32.wrap(rng.next()) & mask).le_bytes())
  if grid.is_worth_sorting(song, 12) != is_sorted { fail WrongPath {} }

  // The first count below also shows that scatter and several tries started no thread.
  _ = birdsong.cluster(song, Options { max_rounds: 0, threads: 1, with_scatter: true })
  _ = birdsong.cluster(song, Options { clusters: 1, threads: 1, tries: 2 })

  for limit in 1..=3 {
    _ = birdsong.cluster(song, Options { clusters: 12, max_rounds: 10, threads: limit })
    found = io.list_names("/proc/self/task").size

    // Once it has helpers, the runtime may start a spare while one of them is going to sleep.
    is_right = if limit == 1 { found == 1 } else { found >= min(limit, cores.count()) }
    if not is_right { fail WrongCount { limit, found } }
  }
}
