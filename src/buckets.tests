import ./samples { buckets_of }

expect buckets_of([]).is_empty()

test "short gaps have a bucket each, and longer ones share" {
  expect buckets_of([33, 0, 31, 32, 0]) == [
    Bucket { first: 0, last: 0, count: 2 },
    Bucket { first: 31, last: 31, count: 1 },
    Bucket { first: 32, last: 33, count: 2 },
  ]
}

test "both ends of every bucket land in it" {
  for index, start in starts {
    expect index_of(start) == index and index_of(last_of(index)) == index
  }
}

test "no bucket is wider than a sixteenth of its start" {
  for index, start in starts { expect last_of(index) - start <= start / 16 }
}

test "each bucket counts the gaps between its ends" (gaps: List<Gap>) {
  found = buckets_of(gaps)
  for gap in gaps {
    expect found.count(bucket => bucket.first <= gap <= bucket.last) == 1
  }

  for bucket in found {
    expect bucket.count == gaps.count(gap => bucket.first <= gap <= bucket.last)
  }
}
