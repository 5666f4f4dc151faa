import random
import /src/heap/heap { Cells, Settings }

// Three globals, in the first cells, hold lists of numbers and of other lists.
type World {
  heap: Heap,
  rng: random.Rng,
  watcher: Watcher = Watcher.new(3),
  changes: Changes = Changes.new(3),
}

fn World.new(seed: u32, sizes: [Int; 3]) -> World {
  settings = Settings {
    nursery_size: 256,
    old_size: 64,
    minor_every: 1 + seed % 20,
    is_checked: true,
  }

  var world = World { heap: Heap.new(settings, Cells { static_count: 5 }), rng: random.new(seed) }
  for cell, size in sizes {
    list = lists.create(edit world.heap, size)
    for n in 0..size { lists.append(edit world.heap, list, Value.of_number(n)) }
    world.heap.store(cell, list)
    world.watcher.watch_cell(edit world.heap, cell)
  }

  world
}

fn World.any_list(edit self) -> Value {
  list = @heap.words[@rng.below(3)]
  item = @rng.choice(lists.items(@heap, list)) else return list
  if item.kind() == :list { item } else { list }
}

fn World.change(edit self) {
  value = match @rng.below(8) {
    0 => lists.create(edit @heap, 0)
    1 => @any_list()
    else => Value.of_number(@rng.below(1000))
  }

  (list, roll) = (@any_list(), @rng.below(100))
  count = lists.items(@heap, list).size
  if roll == 0 and value.kind() == :list {
    @heap.push(value)
    @changes.note_global(edit @heap, edit @watcher, 0)
    @heap.store(0, @heap.pop())
  } else if roll < 30 or count == 0 {
    @changes.append(edit @heap, list, value)
  } else if roll < 60 {
    @changes.remove_at(edit @heap, list, if roll < 50 { count - 1 } else { @rng.below(count) })
  } else {
    @changes.set_item(
      edit @heap,
      list,
      @rng.below(if roll < 80 { count } else { min(count, 3) }),
      value,
    )
  }
}

// Lists all that the globals reach, with each list as the order in which it was first met. Each has
// to hold nothing beyond its items, and between commands, to be watched.
fn World.portrait(self, is_running: Bool = false) -> List<Int> {
  var values = copy @heap.words[..3], order = Map<Int, Int>(), portrait = List<Int>()
  while values.get(portrait.size) is some(value) {
    if value.kind() == :list and not order.has(value.word) {
      order[value.word] = -1 - order.size
      items = lists.items(@heap, value)
      expect is_running or @heap.header_at(@heap.body_of(value)).is_watched()
      expect @heap.fields(value)[items.size..].all(field => field == nothing)
      values.push(Value.of_number(items.size))
      values.extend(items)
    }

    portrait.push(order.get(value.word) else value.word)
  }

  expect is_running or @watcher.cells == [true, true, true]
  portrait
}

test "any run of changes can be taken back, in one piece or many" (seed: u32) {
  set_time_limit(120s)
  var world = World.new(seed, [5, 40, [0, 600, 3000][seed % 3]]), all = Changes.new(4)
  before = world.portrait()
  for _ in 0..1 + world.rng.below(12) {
    for _ in 0..world.rng.below(1 << world.rng.below(12)) { world.change() }
    after = world.portrait(is_running: true)
    all.absorb(edit world.heap, edit world.watcher, world.changes)
    world.changes.clear(edit world.heap)
    expect world.portrait() == after
  }

  all.take_back(edit world.heap)
  expect world.portrait() == before
}

test "nothing is noted about a new list" {
  var world = World.new(0, [0, 0, 0])
  list = lists.create(edit world.heap, 0)
  world.changes.append(edit world.heap, list, nothing)
  expect world.changes.entries.is_empty()
}

test "a long list isn't copied for a few changes" {
  var world = World.new(0, [0, 0, 5000])
  world.changes.set_item(edit world.heap, world.heap.words[2], 7, nothing)
  world.changes.append(edit world.heap, world.heap.words[2], nothing)
  world.changes.remove_at(edit world.heap, world.heap.words[2], 0)
  expect world.changes.values(world.heap).size == 6
}

type Chore = set | push_and_pop | rotate | set_global

test "the same change, made again and again, doesn't take room for each" {
  (chore, is_one_command) = (each(Chore.all), each(true, false))
  size = if chore == :rotate { each(5, 100) } else { each(5, 100, 20_000) }
  var world = World.new(19, [size, 0, 0]), all = Changes.new(4)
  before = world.portrait()
  for n in 0..10_000 {
    (list, number) = (world.heap.words[0], Value.of_number(n))
    match chore {
      :set => world.changes.set_item(edit world.heap, list, n % 3, number)
      :push_and_pop | :rotate => {
        world.changes.append(edit world.heap, list, number)
        index = if chore == :rotate { 0 } else { size }
        world.changes.remove_at(edit world.heap, world.heap.words[0], index)
      }
      :set_global => {
        world.changes.note_global(edit world.heap, edit world.watcher, 1)
        world.heap.store(1, number)
      }
    }

    expect world.changes.values(world.heap).size + all.values(world.heap).size < 2000
    if is_one_command and n < 9999 { continue }
    all.absorb(edit world.heap, edit world.watcher, world.changes)
    world.changes.clear(edit world.heap)
  }

  all.take_back(edit world.heap)
  expect world.portrait() == before
}
