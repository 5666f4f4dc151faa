import random
import sim
import tasks

fn small_heap() -> Heap { Heap.new(Settings { nursery_size: 64, old_size: 256 }) }

// The roots are a stack, so those above this one are popped and pushed again.
fn Heap.set_root(edit self, index: Size, value: Value) {
  above = copy @roots[index + 1..]
  while @roots.size > index { @pop() }
  for root in [value] + above { @push(root) }
}

test "a new object is young and empty, and keeps what's stored in it" {
  var heap = small_heap()
  object = heap.allocate(:list, 2)
  expect heap.is_young(object) and object.kind() == :list
  expect heap.fields(object) == [nothing, nothing]
  heap.set(object, 1, Value.of_number(7))
  expect heap.fields(object) == [nothing, Value.of_number(7)]
  expect heap.get(object, 1).kind() is none
}

test "any object that fits in the nursery starts there, and dies there" (nursery_size: SmallSize) {
  var heap = Heap.new(Settings { nursery_size, old_size: 64 })
  for field_count in 0..nursery_size {
    object = heap.allocate(:list, field_count)
    expect heap.is_young(object) and heap.old_space.used() == 0
  }
}

test "the barrier marks a card only for a pointer from old to young" {
  var heap = small_heap()
  large = heap.allocate(:slots, 100)
  young = heap.allocate(:slots, 1)
  expect not heap.is_young(large)

  heap.set(young, 0, young)
  heap.set(large, 0, large)
  heap.set(large, 1, Value.of_number(0))
  expect heap.cards.queue.is_empty()

  heap.set(large, 70, young)
  expect heap.cards.queue == [(address_of(large) + 71) / card_size]
}

test "an object is promoted at the promotion age, and garbage isn't copied" {
  var heap = small_heap()
  _ = heap.allocate(:slots, 9)
  heap.roots.push(heap.allocate(:slots, 1))
  for _ in 1..heap.promotion_age {
    heap.collect_minor()
    expect heap.is_young(heap.roots[0]) and heap.survivors.top == heap.survivors.start + 2
  }

  heap.collect_minor()
  expect not heap.is_young(heap.roots[0])
}

test "a card keeps a young object alive, and stays marked until that is promoted" {
  var heap = small_heap()
  large = heap.allocate(:slots, 100)
  heap.roots.push(large)
  young = heap.allocate(:text, 1)
  heap.set(young, 0, Value.of_number(42))
  heap.set(large, 99, young)
  for _ in 0..heap.promotion_age {
    expect heap.cards.queue.size == 1
    heap.collect_minor()
    expect heap.fields(heap.get(large, 99)) == [Value.of_number(42)]
  }

  expect heap.cards.queue.is_empty()
}

test "the promotion age falls while much survives, and rises again when little does" {
  var heap = Heap.new(Settings { nursery_size: 64 })
  for _ in 0..200 { heap.roots.push(heap.allocate(:slots, 1)) }
  expect heap.promotion_age == 1 and heap.survivors.used() == 0

  for _ in 0..200 { _ = heap.allocate(:slots, 1) }
  expect heap.promotion_age == max_age
}

test "a major collection drops dead cycles, and moves cards along with their objects" {
  var heap = small_heap()
  dead = heap.allocate(:slots, 99)
  heap.set(dead, 0, dead)
  heap.roots.push(heap.allocate(:slots, 69))
  young = heap.allocate(:slots, 1)
  heap.set(young, 0, heap.roots[0])
  heap.set(heap.roots[0], 0, young)

  heap.collect_major(0)
  expect heap.old_space.used() == 70 and address_of(heap.roots[0]) == heap.old_space.start
  expect heap.cards.queue == [heap.old_space.start / card_size]
  expect heap.get(heap.get(heap.roots[0], 0), 0) == heap.roots[0]
}

test "cells keep their objects, but a register only while it's in use" {
  var heap = Heap.new(Settings { nursery_size: 64 }, Cells { register_count: 2, static_count: 999 })
  cells = [0, 1, first_static(2) + 998]
  for cell in cells {
    object = heap.allocate(:slots, 1)
    heap.set(object, 0, Value.of_number(cell))
    if cell < 2 { heap.set_register(cell, object) } else { heap.store(cell, object) }
  }

  heap.use_registers(1)
  expect heap.cards.queue.size == 1
  for _ in 0..each(1, max_age) { heap.collect_minor() }
  heap.collect_major(0)
  heap.collect_minor()
  expect heap.words[1] == nothing
  for cell in [0, cells[2]] {
    expect heap.fields(heap.words[cell]) == [Value.of_number(cell)]
  }
}

test "a collection replaces a stub by its body, in either generation" {
  var heap = small_heap()
  size = each(1, 70)
  heap.roots.push(heap.allocate(:list, size, length: 1))
  heap.set(heap.roots[0], 0, heap.roots[0])
  body = heap.enlarge(heap.roots[0], size + 1)
  expect heap.body_of(heap.roots[0]) == body and address_of(heap.roots[0]) != body

  if size == 1 { heap.collect_minor() } else { heap.collect_major(0) }
  header = heap.header_at(address_of(heap.roots[0]))
  expect not header.is_stub() and header.length() == 1 and header.field_count() == size + 1
  expect heap.get(heap.roots[0], 0) == heap.roots[0]
}

test "the old generation grows with what's alive, and shrinks when that's dropped" {
  var heap = small_heap()
  empty_size = heap.words.size
  heap.roots.push(nothing)
  for _ in 0..20_000 {
    link = heap.allocate(:slots, 1)
    heap.set(link, 0, heap.roots[0])
    heap.set_root(0, link)
  }

  var length = 0
  while heap.roots[0] != nothing {
    heap.set_root(0, heap.get(heap.roots[0], 0))
    length += 1
  }

  expect length == 20_000
  heap.collect_major(0)
  expect heap.old_space.used() == 0 and heap.words.size == empty_size
}

test "a steady turnover of promoted objects needs no more memory" {
  var heap = small_heap()
  empty_size = heap.words.size
  heap.roots.grow_by(40, nothing)
  for turn in 0..20_000 {
    object = heap.allocate(:slots, 2)
    heap.set_root(turn % 40, object)
  }

  expect heap.words.size == empty_size
}

test "a minor collection has room to promote all that's young into a full old generation" {
  var heap = Heap.new(Settings { nursery_size: 64, old_size: 249 })
  for _ in 0..16 { heap.push(heap.allocate(:slots, 1)) }
  heap.collect()
  heap.push(heap.allocate(:slots, 120))
  heap.push(heap.allocate(:slots, 127))
  expect heap.old_space.top == heap.old_space.end
  for _ in 0..32 { heap.push(heap.allocate(:slots, 1)) }
  expect heap.survivors.used() == 32 and heap.nursery.used() == 64
  expect heap.stats.minor.count() == 1 and heap.stats.major.count() == 0

  before = heap.portrait()
  heap.promotion_age = 1
  heap.collect()
  expect heap.portrait() == before and heap.stats.promoted == 96
  expect heap.old_space.top <= heap.old_space.end
}

test "a minor collection does the same work in a small world and a large one" {
  var heap = Heap.new(Settings { nursery_size: 64 })
  world = heap.allocate(:slots, each(100, 100_000))
  heap.roots.push(world)
  for index in 0..heap.fields(world).size {
    room = heap.allocate(:slots, 1)
    heap.set(heap.roots[0], index, room)
  }

  for _ in 0..max_age { heap.collect() }
  before = heap.stats
  note = heap.allocate(:slots, 2)
  heap.set(heap.get(heap.roots[0], 50), 0, note)
  heap.collect()
  expect heap.stats.cards_scanned == before.cards_scanned + 1
  expect heap.stats.copied == before.copied + 3 and heap.stats.promoted == before.promoted
  expect heap.stats.minor.count() == before.minor.count() + 1
}

test "the checks notice a missing mark, a changed field and lost sharing" {
  var heap = small_heap()
  large = heap.allocate(:slots, 70)
  (first, second) = (heap.allocate(:text, 1), heap.allocate(:text, 1))
  heap.roots = [large, first]
  heap.set(large, 0, first)
  original = heap.portrait()
  expect heap.cards_cover_young_pointers()

  heap.set(large, 0, second)
  expect heap.portrait() != original
  heap.set(large, 0, first)
  expect heap.portrait() == original
  heap.set(first, 0, Value.of_number(0))
  expect heap.portrait() != original

  _ = heap.cards.take_marked()
  expect not heap.cards_cover_young_pointers()
}

fn collect_checked(is_faulty: Bool) {
  var heap = Heap.new(Settings { nursery_size: 64, old_size: 64, is_checked: true })
  heap.push(heap.allocate(:slots, 1))
  heap.audited((edit checked) => {
    checked.collect_minor()
    if is_faulty { checked.set(checked.top(), 0, Value.of_number(1)) }
  })
}

test "a checked heap stops at a collection that changes a field" {
  expect tasks.isolated(() => collect_checked(false)) succeeds
  sim.allow_panics(1)
  expect tasks.isolated(() => collect_checked(true)) fails _
}

type Misuse = inside | wrong_kind | freed | shared_body | stub_of_a_stub | spoiled_header

test "the checks notice each way to spoil what the proofs suppose" {
  var heap = small_heap()
  heap.push(heap.allocate(:slots, each(2, 70)))
  heap.push(heap.allocate(:list, 2))
  body = heap.enlarge(heap.top(), 3)
  (holder, stub) = (heap.roots[0], address_of(heap.top()))
  expect heap.has_proper_pointers()

  match each(Misuse.all) {
    :inside => heap.set(holder, 0, Value.of_object(stub + 1, :list))
    :wrong_kind => heap.set(holder, 0, Value.of_object(stub, :text))
    :freed => heap.set(holder, 0, Value.of_object(heap.nursery.top, :list))
    :shared_body => heap.set(holder, 0, Value.of_object(body, :list))
    :stub_of_a_stub => heap.store(stub + 1, heap.top())
    :spoiled_header => heap.store(stub, holder)
  }

  expect not heap.has_proper_pointers()
}

// The plain version of the heap: objects are numbered, and are never moved or freed.
type PlainValue = empty | number(Int) | object(Int)
data PlainObject { kind: Kind, fields: List<PlainValue> }
data PlainHeap { roots: List<PlainValue>, objects: List<PlainObject> }

const root_count = 4

type Root = Int where 0 <= it < root_count

// The larger sizes don't fit in the nurseries that the tests use.
type Width = Int where 0 <= it <= 80

type Step =
  | allocate(Root, Kind, Width)
  | link(from: Root, field: u8, to: Root)
  | write_number(Root, field: u8, i16)
  | follow(from: Root, field: u8, into: Root)
  | enlarge(Root, Width)
  | forget(Root)
  | collect_minor
  | collect_major

// Takes each step in both heaps.
data Pair { real: Heap, plain: PlainHeap }

fn Pair.new(settings: Settings) -> Pair {
  var real = Heap.new(settings)
  real.roots.grow_by(root_count, nothing)
  Pair { real, plain: PlainHeap { roots: List.filled(root_count, PlainValue.empty), objects: [] } }
}

// Returns the object that the root holds and one of its fields, if it has any.
fn PlainHeap.pick_field(self, root: Root, choice: u8) -> (Int, Int)? {
  :object(id) = @roots[root] else return none
  count = @objects[id].fields.size
  if count == 0 { none } else { (id, Int(choice) % count) }
}

fn Pair.take_step(edit self, step: Step) {
  match step {
    :allocate(root, kind, width) => {
      object = @real.allocate(kind, width)
      @real.set_root(root, object)
      @plain.roots[root] = :object(@plain.objects.size)
      @plain.objects.push(PlainObject { kind, fields: List.filled(width, PlainValue.empty) })
    }
    :link(from, choice, to) => if @plain.pick_field(from, choice) is some((id, field)) {
      @real.set(@real.roots[from], field, @real.roots[to])
      @plain.objects[id].fields[field] = @plain.roots[to]
    }
    :write_number(root, choice, number) => if @plain.pick_field(root, choice) is some((id, field)) {
      @real.set(@real.roots[root], field, Value.of_number(number))
      @plain.objects[id].fields[field] = :number(number)
    }
    :follow(from, choice, into) => if @plain.pick_field(from, choice) is some((id, field)) {
      @real.set_root(into, @real.get(@real.roots[from], field))
      @plain.roots[into] = @plain.objects[id].fields[field]
    }
    :enlarge(root, width) => if @plain.pick_field(root, 0) is some((id, _)) {
      count = max(width, @plain.objects[id].fields.size)
      _ = @real.enlarge(@real.roots[root], count)
      @plain.objects[id].fields.grow_to(count, :empty)
    }
    :forget(root) => {
      @real.set_root(root, nothing)
      @plain.roots[root] = :empty
    }
    :collect_minor => @real.collect()
    :collect_major => @real.run_major(0)
  }
}

// Whether the same objects can be reached in both, with the same contents and the same sharing.
fn Pair.agrees(self) -> Bool {
  var pending = List.filled_by(root_count, root => (@real.roots[root], @plain.roots[root]))
  var addresses = Map<Int, Address>(), seen = Set<Address>()
  while pending.pop() is some((real, plain)) {
    match plain {
      :empty => if real != nothing { return false }
      :number(number) => if real.number() != number { return false }
      :object(id) => {
        address = real.address() else return false
        if addresses.get(id) is some(known) {
          if known != address { return false }
          continue
        }

        object = @plain.objects[id]
        if seen.has(address) or real.kind() != object.kind { return false }
        if @real.fields(real).size != object.fields.size { return false }
        addresses[id] = address
        seen.add(address)
        for index, field in object.fields { pending.push((@real.get(real, index), field)) }
      }
    }
  }

  true
}

fn Heap.has_unmarked_pointer(self) -> Bool {
  for address in @old_space.start..@old_space.top {
    target = @words[address].address() else continue
    if target < @old_space.start and not @cards.queue.has(address / card_size) { return true }
  }

  false
}

fn expect_agreement(settings: Settings, steps: [Step]) {
  var pair = Pair.new(settings)
  for step in steps {
    pair.take_step(step)
    expect pair.agrees() and pair.real.old_space.top <= pair.real.old_space.end
    expect not pair.real.has_unmarked_pointer() and pair.real.has_proper_pointers()
  }
}

type SmallSize = Int where 1 <= it <= 64

test "the heap agrees with one that never collects" (
  nursery_size: SmallSize,
  old_size: SmallSize,
  steps: List<Step>,
) {
  expect_agreement(Settings { nursery_size, old_size }, steps)
}

// Generated lists are short. These runs are long, and link more than they drop, so that a graph
// builds up across both generations.
fn busy_steps(seed: u32) -> List<Step> {
  var rng = random.new(seed)
  List.filled_by(600, _ => {
    (a, b, field) = (rng.below(root_count), rng.below(root_count), u8(rng.below(256)))
    match rng.below(43) {
      0..=9 => Step.allocate(a, Kind.all[rng.below(4)], rng.below(5))
      10 => :allocate(a, :slots, rng.below(81))
      11..=27 => :link(a, field, b)
      28..=29 => :write_number(a, field, i16(field))
      30..=37 => :follow(a, field, b)
      38..=40 => :enlarge(a, rng.below(8) * rng.below(6))
      41 => :collect_major
      else => :collect_minor
    }
  })
}

test "the heap agrees with one that never collects, over long runs" (
  nursery_size: SmallSize,
  old_size: SmallSize,
  seed: u32,
) {
  set_time_limit(120s)
  expect_agreement(Settings { nursery_size, old_size }, busy_steps(seed))
}

test "with nothing young and nothing changed, a minor collection has no work" (seed: u32) {
  set_time_limit(120s)
  var pair = Pair.new(Settings { nursery_size: 64, old_size: 1 << 14 })
  for step in busy_steps(seed) { pair.take_step(step) }
  for _ in 0..max_age { pair.real.collect() }
  before = pair.real.stats
  pair.real.collect()
  after = pair.real.stats
  expect (after.roots_scanned, after.cards_scanned, after.copied)
    == (before.roots_scanned, before.cards_scanned, before.copied)
}

type ShortInterval = Int where 1 <= it <= 9

test "the heap agrees with one that never collects, under forced and checked collections" (
  minor_every: ShortInterval?,
  major_every: ShortInterval?,
  seed: u32,
) {
  set_time_limit(120s)
  settings = Settings { nursery_size: 32, old_size: 32, minor_every, major_every, is_checked: true }
  expect_agreement(settings, busy_steps(seed))
}
