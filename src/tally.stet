// Adds up how a device would have spent the recorded gaps, under each of some timeouts. It also
// keeps the longest gap, for the warnings about a recording. A bucket can straddle a timeout, so
// this goes by each gap's own length. Its size depends only on the timeouts.
import ./buckets { Gap }
import ./energy { Time }

// The gaps that are at least as long as one timeout, and shorter than the next.
data Band { count: Int = 0, micros: i128 = 0 }

// Each timeout has the band that's just below it, and the last band has the gaps beyond them all.
// `gaps` is every gap that was added, which only proofs see.
pub type Tally {
  pub readonly timeouts: List<Time>,
  bands: List<Band>,
  pub readonly longest: Gap = 0,
  pub readonly gaps: ProofOnly<List<Gap>> = proof_only([]),
}
  claim @timeouts.is_sorted() and @bands.size == @timeouts.size + 1
  claim @bands.sum(band => band.count) == @gaps.size
  claim @bands.sum(band => band.micros) == @gaps.sum()
  claim every gap in @gaps { gap <= @longest }
  claim if @gaps.is_empty() { @longest == 0 } else { @gaps.has(@longest) }
  claim every index, timeout in @timeouts {
    @bands[..index + 1].sum(band => band.count) == @gaps.count(gap => gap < timeout.micros())
  }
  claim every index, timeout in @timeouts {
    @bands[..index + 1].sum(band => band.micros)
      == @gaps.sum(gap => if gap < timeout.micros() { gap } else { 0 })
  }

pub fn Tally.new(timeouts: [Time]) -> Tally {
  claim result.gaps.is_empty()
  claim every timeout: Time { result.timeouts.has(timeout) == timeouts.has(timeout) }

  Tally { timeouts: timeouts.sorted(), bands: List.filled(timeouts.size + 1, Band {}) }
}

pub fn Tally.add(edit self, gap: Gap) {
  claim @gaps == old @gaps + [gap] and @timeouts == old @timeouts

  index = @timeouts.partition_point(timeout => timeout.micros() <= gap)
  @bands[index] = Band { count: @bands[index].count + 1, micros: @bands[index].micros + gap }
  @longest = max(@longest, gap)
  @gaps = proof_only(@gaps + [gap])
}

// The time that the gaps cover.
pub fn Tally.micros(self) -> i128 {
  claim result == @gaps.sum()

  @bands.sum(band => band.micros)
}

// What a device with this timeout would have done over all the gaps.
pub data Usage { timeout: Time, gap_count: Int, sleeps: Int, idle_micros: i128, sleep_micros: i128 }

// A gap idles until the timeout. If it's that long or longer, it sleeps for the rest.
pub spec fn describes(usage: Usage, gaps: [Gap]) -> Bool {
  limit = usage.timeout.micros()
  usage.gap_count == gaps.size
    and usage.sleeps == gaps.count(gap => gap >= limit)
    and usage.idle_micros == gaps.sum(gap => min(gap, limit))
    and usage.sleep_micros == gaps.sum(gap => max(gap - limit, 0))
}

// The gaps that are shorter than a limit, and the totals for all of them, say what the rest did.
proof fn split_at(gaps: [Gap], limit: Int) {
  claim gaps.count(gap => gap >= limit) == gaps.size - gaps.count(gap => gap < limit)
  claim gaps.sum(gap => min(gap, limit))
    == gaps.sum(gap => if gap < limit { gap } else { 0 }) + gaps.count(gap => gap >= limit) * limit
  claim gaps.sum(gap => max(gap - limit, 0)) == gaps.sum() - gaps.sum(gap => min(gap, limit))
}

// Returns the usage for each timeout, shortest first.
pub fn Tally.usages(self) -> List<Usage> {
  claim result.size == @timeouts.size
  claim every index, usage in result {
    usage.timeout == @timeouts[index] and describes(usage, @gaps)
  }

  gap_count = @bands.sum(band => band.count)
  all_micros = @micros()
  var found = List<Usage>(), shorter_count = 0, shorter_micros: i128 = 0
  for index, timeout in @timeouts {
    invariant shorter_count == @bands[..index].sum(band => band.count)
    invariant shorter_micros == @bands[..index].sum(band => band.micros)
    invariant found.size == index

    // The function's claim holds for the timeouts that are done.
    invariant every done, usage in found {
      usage.timeout == @timeouts[done] and describes(usage, @gaps)
    }

    proof split_at(@gaps, timeout.micros())
    shorter_count += @bands[index].count
    shorter_micros += @bands[index].micros
    sleeps = gap_count - shorter_count
    idle_micros = shorter_micros + i128(sleeps) * timeout.micros()
    found.push(Usage {
      timeout,
      gap_count,
      sleeps,
      idle_micros,
      sleep_micros: all_micros - idle_micros,
    })
  }

  found
}
