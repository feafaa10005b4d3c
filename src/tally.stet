// Adds up how a device would have spent the recorded gaps, under each of some timeouts. A bucket
// can straddle a timeout, so this goes by each gap's own length. Its size depends only on the
// timeouts.
import ./buckets { Gap }
import ./energy { Time }

// The gaps that are at least as long as one timeout, and shorter than the next.
data Band { count: Int = 0, micros: i128 = 0 }

// Each timeout has the band that's just below it, and the last band has the gaps beyond them all.
pub type Tally { pub readonly timeouts: List<Time>, bands: List<Band> }

pub fn Tally.new(timeouts: [Time]) -> Tally {
  Tally { timeouts: timeouts.sorted(), bands: List.filled(timeouts.size + 1, Band {}) }
}

pub fn Tally.add(edit self, gap: Gap) {
  index = @timeouts.partition_point(timeout => timeout.micros() <= gap)
  @bands[index] = Band { count: @bands[index].count + 1, micros: @bands[index].micros + gap }
}

// What a device with this timeout would have done over all the gaps.
pub data Usage { timeout: Time, gap_count: Int, sleeps: Int, idle_micros: i128, sleep_micros: i128 }

// Returns the usage for each timeout, shortest first.
pub fn Tally.usages(self) -> List<Usage> {
  gap_count = @bands.sum(band => band.count)
  all_micros = @bands.sum(band => band.micros)
  var found = List<Usage>(), shorter_count = 0, shorter_micros: i128 = 0
  for index, timeout in @timeouts {
    shorter_count += @bands[index].count
    shorter_micros += @bands[index].micros
    sleeps = gap_count - shorter_count
    idle_micros = shorter_micros + i128(sleeps) * timeout.micros()
    found.push(Usage {
      timeout,
      gap_count,
      sleeps,
      idle_micros,
      sleep_micros: all_micros - idle_micros,
    })
  }

  found
}
