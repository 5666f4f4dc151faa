import /src/heap/heap { Cells, Settings }
import /src/objects/changes { Changes }

test "names that a story makes up forever don't fill memory, and the latest is still found" {
  var heap = Heap.new(Settings { nursery_size: 256 }, Cells { static_count: 2 })
  var shapes = Shapes.new(2), reach = Reach.new(edit heap, 0, memory: 100), words = Words.new()
  var changes = Changes.new(1), births = things.Births.new()
  for turn in 0..300 {
    heap.push(lists.create(edit heap, 1))
    heap.push(things.create(edit heap, edit births, shapes, 1))
    name = texts.create(edit heap, "ghost{turn}")
    things.set(edit heap, edit changes, edit shapes, heap.top(), Value.of_number(name_field), name)
    thing = heap.pop()
    lists.append(edit heap, heap.top(), thing)
    list = heap.pop()
    expect reach.update(edit heap, shapes, list)

    words.split("ghost{turn} ghost{turn - 1}")
    expect words.all.map(word => reach.first_link(words, word)) == [1, 0]
    expect reach.names.numbers.size + reach.names.lexicon.letter_count() <= 110
  }
}
