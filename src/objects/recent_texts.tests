test "a text is only shared with one that has the same bytes" (picks: List<(u8, u8)>) {
  settings = Settings { nursery_size: 128, old_size: 64, is_checked: true }
  var cells = Cells {}
  recent = RecentTexts.new(edit cells, settings)
  var heap = Heap.new(settings, cells), bytes = Buffer.new()
  for (length, last) in picks {
    wanted = "x".repeat(Int(length) % 36) + ["", "\0", "y"][last % 3]
    bytes.clear()
    bytes.add(wanted)
    text = recent.make(edit heap, bytes)
    expect texts.read(heap, text) == wanted
    if wanted.size <= max_length { expect recent.make(edit heap, bytes) == text }
  }
}
