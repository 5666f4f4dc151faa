test "a percentile is the pause at that place in sorted order" (lengths: List<u8>) {
  var pauses = Pauses {}
  for length in lengths { pauses.add(Int(length) * 1us) }
  sorted = lengths.sorted()
  percent = each(50, 99, 100)
  place = (sorted.size * percent + 99) / 100
  expect pauses.percentile(percent) == sorted.get(place - 1).map(length => Int(length) * 1us)
}

test "the report gives every count and pause" {
  var stats = Stats { objects: 5000, allocated: 12_800, copied: 256, promoted: 1, cards_scanned: 7 }
  for length in [30us, 10us, 1200us] { stats.minor.add(length) }
  stats.largest_heap = 1280
  stats.ages_used[0] = 1
  stats.ages_used[14] = 2
  expect stats.report() == """
    allocated          5,000 objects, 100 KiB
    largest heap       10 KiB
    minor collections  3
      pauses           median 30 us, 99% 1,200 us, longest 1,200 us, total 1,240 us
      survived         2 KiB, of which 1 KiB was promoted
      cards scanned    7
      promotion ages   1 (1 time), 15 (2 times)
    major collections  0
      pauses           none
    """
}
