// Checks that ten tries of the demo's song take only a few extra bytes a syllable. Tests can't,
// since they count memory that has been freed too. test/peak_memory.sh runs this.

import birdsong { Options }
import io
import birdsong/simulated

data NoPeak {}
data TooMuchMemory { extra_bytes: Int }

fn peak_bytes() -> Int {
  status = io.read("/proc/self/status").utf8_lossy()
  line = status.lines().first_where(each => each.starts_with("VmHWM:")) else fail NoPeak {}
  kilobytes = line.words().get(1)?.to_int() else fail NoPeak {}
  1024 * kilobytes
}

fn main() {
  song = simulated.song(50_000_000, seed: 1)
  before = peak_bytes()
  _ = birdsong.cluster(song, Options { seed: 1, tries: 10 })
  extra_bytes = peak_bytes() - before
  if extra_bytes > 4 * song.size { fail TooMuchMemory { extra_bytes } }
  Console.print("{(F64(extra_bytes) / F64(song.size)).to_fixed(1)} extra bytes a syllable")
}
