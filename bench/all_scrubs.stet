// Scrubs all 1,000 tapes of one large folder, of which bench/scrubbing.stet only does the first
// few.
import ../bench/scrubbing { Situation, file_count }

fn main() {
  Situation { files_per_folder: file_count, scrubbed_tapes: 1000 }.check()
}
