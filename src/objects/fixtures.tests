import /src/heap/heap { Heap, Settings }

// A heap that collects both generations before every allocation, and wipes what it leaves behind.
// So a Value that's held across an allocation without being a root is found at once.
pub fn restless_heap() -> Heap {
  Heap.new(Settings {
    nursery_size: 256,
    old_size: 32,
    minor_every: 1,
    major_every: 1,
    is_checked: true,
  })
}
