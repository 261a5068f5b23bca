// Which tapes are worth repacking.
import ./tapes { TapeUsage }

pub type Percent = Int where 0 <= it <= 100

pub fn worthwhile(tapes: [TapeUsage], min_stale: Percent) -> List<TapeUsage> {
  tapes
    .filter(tape => tape.stale_bytes > 0 and tape.stale_bytes * 100 >= tape.used_bytes * min_stale)
    .sorted_by(tape => -tape.stale_bytes)
}
