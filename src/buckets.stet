// Counts gaps in buckets, so that a recording of any length takes the same memory and the same time
// to fit.

// An idle gap, in whole microseconds.
pub type Gap = Int where it >= 0

// The shortest gap in each bucket. A bucket is a sixteenth as wide as its start, or one microsecond
// if that's more, so long gaps are resolved as finely as short ones.
const starts: List<Int> = make_starts()

fn make_starts() -> List<Int> {
  var found: List<Int> = [0], start = 0
  while start.checked_add(max(start / 16, 1)) is some(next) {
    found.push(next)
    start = next
  }

  found
}

// The longest gap in a bucket.
fn last_of(index: Int) -> Int {
  if index + 1 < starts.size { starts[index + 1] - 1 } else { Int.max_value() }
}

spec fn holds(index: Int, gap: Gap) -> Bool {
  0 <= index < starts.size and starts[index] <= gap <= last_of(index)
}

fn index_of(gap: Gap) -> Int {
  // A gap belongs to this bucket, and to no other.
  claim holds(result, gap)
  claim every other in 0..starts.size {
    if holds(other, gap) { other == result }
  }

  prove starts.is_sorted()
  starts.partition_point(start => start <= gap) - 1
}

// `gaps` is every gap that was added, in order. Only proofs see it, so it takes no memory.
pub type Histogram {
  counts: List<Int>,
  pub readonly total: Int,
  pub readonly gaps: ProofOnly<List<Gap>> = proof_only([]),
}
  claim @counts.size == starts.size
  claim every count in @counts { count >= 0 }
  claim @counts.sum() == @total
  claim @total == @gaps.size
  claim every index in 0..starts.size {
    @counts[index] == @gaps.count(gap => starts[index] <= gap <= last_of(index))
  }

pub fn Histogram.new() -> Histogram {
  claim result.total == 0

  Histogram { counts: List.filled(starts.size, 0), total: 0 }
}

pub fn Histogram.add(edit self, gap: Gap) {
  claim @total == old @total + 1
  claim @gaps == old @gaps + [gap]
  claim every index in 0..starts.size {
    @counts[index] == (old @counts)[index] + if holds(index, gap) { 1 } else { 0 }
  }

  @counts[index_of(gap)] += 1
  @total += 1
  @gaps = proof_only(@gaps + [gap])
}

// `count` gaps were at least `first` and at most `last` microseconds long.
pub data Bucket { first: Int, last: Int, count: Int }

// Returns the buckets that have a gap in them, shortest first.
pub fn Histogram.occupied(self) -> List<Bucket> {
  claim result.sum(bucket => bucket.count) == @total

  // Each bucket counts just the gaps between its own ends, and is narrow enough to place them.
  claim every bucket in result {
    bucket.count > 0 and bucket.count == @gaps.count(gap => bucket.first <= gap <= bucket.last)
  }

  claim every bucket in result {
    bucket.first >= 0 and bucket.last - bucket.first <= bucket.first / 16
  }

  // Every gap is in one of them, and no two overlap.
  claim every gap in @gaps {
    any bucket in result { bucket.first <= gap <= bucket.last }
  }

  claim every later in 0..result.size {
    every earlier in 0..later { result[earlier].last < result[later].first }
  }

  prove starts.is_sorted()
  var found = List<Bucket>()
  for index, count in @counts {
    invariant found.sum(bucket => bucket.count) == @counts[..index].sum()
    invariant every bucket in found { index == starts.size or bucket.last < starts[index] }
    invariant every later in 0..found.size {
      every earlier in 0..later { found[earlier].last < found[later].first }
    }

    invariant every done in 0..index {
      if @counts[done] > 0 {
        found.has(Bucket { first: starts[done], last: last_of(done), count: @counts[done] })
      }
    }

    if count > 0 {
      found.push(Bucket { first: starts[index], last: last_of(index), count })
    }
  }

  prove every gap in @gaps {
    any bucket in found { bucket.first <= gap <= bucket.last }
  } by {
    prove @counts[index_of(gap)] > 0
  }

  found
}
