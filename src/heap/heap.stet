// A generational heap. All of it is one list of words, laid out like this:
//
//     | registers | statics | nursery | survivor space | survivor space | old generation ...
//     0                                                                 old_start
//
// So an object is young exactly when its address is below `old_start`.
//
// The registers and the statics are cells, which hold values and never move. Every collection
// visits the registers. The statics are under the write barrier, so a minor collection only visits
// those that have changed, however many there are.
//
// keeping.stet has the terms that the collectors' claims use, and proofs/ has the reasons.
part minor
part major
part audit
part keeping
part proofs/copying
part proofs/minor
part proofs/marking
part proofs/sliding
part proofs/changing

import /src/footprint { pushed_word_bytes, word_bytes }
import ./cards { Cards, card_size }
import ./graph {
  Graph, Moves, becomes, header_in, is_faithful, is_like, is_pointer, keeps_apart, moves_of,
  start_of,
}
import ./header { Header, Length, max_age }
import ./live_words { LiveWords, Ranks, block_size, is_live, slid }
import ./ring { Ring }
import ./stats { Stats }
import ./tenuring { PromotionAge, Survivors, next_promotion_age }
import ./value { Address, Kind, Value, nothing }

pub type SpaceSize = Int where 1 <= it <= 1 << 40
pub type Interval = Int where it >= 1

// Sizes are in words.
pub data Settings {
  nursery_size: SpaceSize = 1 << 16,
  old_size: SpaceSize = 1 << 20,  // The old generation starts at this size, and grows as it must.
  minor_every: Interval? = none,  // Forces a collection after this many allocations.
  major_every: Interval? = none,
  is_checked: Bool = false,  // Checks the heap around every collection, and a story's code.
}

// The most fields that `allocate_from` can give an object.
const max_quick_fields = 127

fn Settings.allows_quick_allocation(self) -> Bool {
  @minor_every is none and @major_every is none and max_quick_fields < @nursery_size / 2
}

pub data Cells { register_count: Size = 0, static_count: Size = 0 }

// Sets aside this many more statics, and returns the address of the first.
pub fn Cells.add_statics(edit self, count: Size) -> Size {
  first = first_static(@register_count) + @static_count
  @static_count += count
  first
}

// The address of the first static. No card has both registers and statics.
pub fn first_static(register_count: Size) -> Size { register_count.round_up(card_size) }

// A range of addresses that's filled from its start. `top` is the first free one.
data Space { start: Address, top: Address, end: Address }

fn Space.empty(start: Address, size: Size) -> Space {
  Space { start, top: start, end: start + size }
}

fn Space.used(self) -> Size { @top - @start }

fn Space.has_room(self, size: Size) -> Bool { @top + size <= @end }

fn Space.take_words(edit self, size: Size) -> Address {
  address = @top
  @top += size
  address
}

pub type Heap {
  // The values that the heap's user is holding. Any allocation may move any object, and only
  // pointers that are here, in cells or in other objects are updated.
  pub readonly roots: List<Value>,
  settled_roots: Size,                // A minor collection skips this many.
  pub readonly live_registers: Size,  // A collection clears the rest.
  statics: Space,
  settings: Settings,
  pub readonly words: List<Value>,
  cards: Cards,
  nursery: Space,
  quick_end: Address,  // This is the nursery's end, or 0 if every allocation needs a closer look.
  survivors: Space,
  spare: Space,  // This is empty between collections. A minor one swaps it with `survivors`.
  old_space: Space,
  pending: List<Size>,  // during a collection, the fields that it has yet to follow
  promotion_age: PromotionAge,
  survived: Survivors,  // in the latest minor collection
  pub readonly stats: Stats,

  // These are only for proofs, and take no memory or time.
  objects: ProofOnly<SpecSet<Value>> = proof_only(SpecSet()),  // all that haven't been freed
  moves: ProofOnly<Moves> = proof_only(SpecMap()),             // of the latest collection
  earlier: ProofOnly<Graph> = proof_only(Graph {}),            // as that found it
}
  // A new heap is sound, and nothing that its user does can spoil that.
  claim every pub method {
    if (old self).is_sound() { @is_sound() }
  }
  // No root that a minor collection skips is young.
  claim @settled_roots <= @roots.size
  claim every index in 0..@settled_roots { not @roots[index].points_below(@old_space.start) }

// A minor collection can't stop halfway, so there's room past the end of the old generation for
// everything that's young. A card more lets a few words be read past the end of any object.
fn promotion_reserve(settings: Settings) -> Size { 2 * settings.nursery_size + card_size }

// A major collection leaves as much room as the live words take, and what's needed besides.
fn old_space_size(settings: Settings, live: Size, needed: Size) -> Size {
  max(settings.old_size, 2 * live + needed)
}

pub fn Heap.new(settings: Settings, cells: Cells = Cells {}) -> Heap {
  claim result.is_sound() and result.is_well_formed()

  survivor_size = settings.nursery_size / 2

  // No card has both young words and others, and no block of marks has both young and old ones.
  statics = Space.empty(first_static(cells.register_count), cells.static_count.round_up(card_size))
  nursery = Space.empty(statics.end, settings.nursery_size)
  old_start = (nursery.end + 2 * survivor_size).round_up(block_size)
  word_count = old_start + settings.old_size + promotion_reserve(settings)

  // Zeros take no memory until they're used.
  var words = List.filled(word_count, Value.of_number(0))
  words[..statics.end].fill(nothing)
  Heap {
    roots: [],
    settled_roots: 0,
    live_registers: 0,
    statics,
    settings,
    words,
    cards: Cards.new(word_count),
    nursery,
    quick_end: if settings.allows_quick_allocation() { nursery.end } else { 0 },
    survivors: Space.empty(nursery.end, survivor_size),
    spare: Space.empty(nursery.end + survivor_size, survivor_size),
    old_space: Space.empty(old_start, settings.old_size),
    pending: [],
    promotion_age: max_age,
    survived: [0; max_age],
    stats: Stats { largest_heap: word_count },
  }
}

// Every object is below this address.
pub fn Heap.end_of_use(self) -> Size { @old_space.top }

pub fn Heap.register_limit(self) -> Size { @statics.start }

pub inline fn Heap.set_register(edit self, register: Size, value: Value) {
  require register < @statics.start
  claim if (old self).is_well_formed() and @graph().knows(value) { @is_well_formed() }

  @words[register] = value
  proof if (old self).is_well_formed() and @graph().knows(value) {
    storing_keeps_form(old self, self, register)
  }
}

// Says how many registers the next collection has to keep.
pub inline fn Heap.use_registers(edit self, count: Size) { @live_registers = count }

fn Heap.clear_unused_registers(edit self) { @words[@live_registers..@statics.start].fill(nothing) }

// The roots are used as a stack.
pub fn Heap.push(edit self, value: Value) {
  claim if (old self).is_well_formed() and @graph().knows(value) { @is_well_formed() }

  @roots.push(value)
}

pub inline fn Heap.push_words(edit self, start: Size, count: Size) {
  @roots.extend(@words[start..start + count])
}

// Moves the last few roots to the first few registers.
pub inline fn Heap.pop_registers(edit self, count: Size) {
  require count <= @statics.start

  first = @roots.size - count
  if count > 4 {
    @words[..count].copy_from(@roots[first..])
  } else {
    for register in 0..count { @words[register] = @roots[first + register] }
  }

  @truncate_roots(first)
}

pub fn Heap.pop(edit self) -> ignorable Value {
  value = @top()
  @truncate_roots(@roots.size - 1)
  value
}

pub fn Heap.top(self) -> Value { @roots[@roots.size - 1] }

pub fn Heap.clear_roots(edit self) { @truncate_roots(0) }

inline fn Heap.truncate_roots(edit self, count: Size) {
  claim if (old self).is_well_formed() { @is_well_formed() }

  @settled_roots = min(@settled_roots, count)
  @roots.truncate(count)
}

// Returns a new object whose fields all hold `nothing`.
pub inline fn Heap.allocate(
  edit self,
  kind: Kind,
  field_count: Length,
  length: Length = 0,
) -> Value {
  claim @has_root_counts_of(old self)
  claim if (old self).is_well_formed() {
    @is_well_formed() and @has_new(result, kind, field_count, length)
  }

  @try_allocate(kind, field_count, length) else @allocate_slowly(kind, field_count, length)
}

// Returns none if that might need a collection, or the object is large.
pub inline fn Heap.try_allocate(
  edit self,
  kind: Kind,
  field_count: Length,
  length: Length,
) -> Value? {
  claim if (old self).is_well_formed() {
    @is_well_formed()
      and @has_cells_of(old self)
      and if result is some(object) { @has_new(object, kind, field_count, length) }
  }

  @allocate_from(kind, field_count, length, [])
}

fn Heap.allocate_slowly(edit self, kind: Kind, field_count: Length, length: Length) -> Value {
  claim @has_root_counts_of(old self)
  claim if (old self).is_sound() { @is_sound() }
  claim if (old self).is_well_formed() {
    @is_well_formed() and @has_new(result, kind, field_count, length)
  }

  @stats.objects += 1
  if @is_due(@settings.minor_every) { @collect() }
  if @is_due(@settings.major_every) { @run_major(0) }

  header = Header.new(field_count, length)
  @stats.allocated += header.size()
  @make_room(header.size())
  @place(kind, header)
}

// Puts an object whose fields all hold `nothing` where `make_room` has left room for it.
fn Heap.place(edit self, kind: Kind, header: Header) -> Value {
  spec size = header.capacity() + 1
  spec fits = size > (old @settings).nursery_size or (old @nursery).top + size <= (old @nursery).end
  proved require header.is_valid() and not header.is_stub()
  claim if (old self).is_sound() and fits { @is_sound() }
  claim if (old self).is_well_formed() and fits {
    @is_well_formed() and @has_added(old self, result)
  }

  claim result.kind() == kind and @objects.has(result) and @graph().header(result) == header

  words = header.size()
  address = if @is_large(words) { @old_space.take_words(words) } else { @nursery.take_words(words) }
  @words[address] = header.word()
  @words[address + 1..address + words].fill(nothing)
  object = Value.of_object(address, kind)
  @objects = proof_only(@objects.with_key(object))
  prove start_of(object) == address and @graph().header(object) == header
  proof if (old self).is_well_formed() and fits { adding_keeps_form(old self, self, object) }
  object
}

// Returns a new object whose first fields are copied from these cells, or none as `try_allocate`
// does.
pub inline fn Heap.allocate_from(
  edit self,
  kind: Kind,
  field_count: Size,
  length: Length,
  cells: [u32],
) -> Value? {
  require cells.size <= field_count
  spec is_proper = (old self).is_well_formed() and every cell in cells { cell < (old @statics).end }
  claim if is_proper {
    @is_well_formed()
      and @has_cells_of(old self)
      and if result is some(object) {
        @has_new(object, kind, field_count, length) and @has_added(old self, object)
      }
  }

  address = try @take_quickly(field_count, length)
  spec taken = self
  for index, cell in cells {
    invariant if is_proper { @has_filled(taken, address + 1, address + 1 + index) }

    @words[address + 1 + index] = @words[cell]
  }

  for field in address + 1 + cells.size..address + 1 + field_count {
    invariant if is_proper { @has_filled(taken, address + 1, field) }

    @words[field] = nothing
  }

  object = Value.of_object(address, kind)
  @objects = proof_only(@objects.with_key(object))
  proof if is_proper {
    prove start_of(object) == address and @word(address) == taken.word(address)
    adding_keeps_form(old self, self, object)
  }

  object
}

// Returns a new list with the items of two others, given their bodies, or none as `try_allocate`
// does.
pub inline fn Heap.try_concatenate(edit self, first: Size, second: Size) -> Value? {
  spec is_proper =
    (old self).is_well_formed() and (old self).has_items(first) and (old self).has_items(second)
  claim if is_proper {
    @is_well_formed() and if result is some(list) { @has_added(old self, list) }
  }

  (first_count, second_count) = (@header_at(first).length(), @header_at(second).length())
  count = first_count + second_count
  if count == 0 { return none }
  address = try @take_quickly(count, count)
  @words.copy_items(first + 1, address + 1, first_count)
  if second_count > 0 {
    @words.copy_items(second + 1, address + 1 + first_count, second_count)
  }

  list = Value.of_object(address, :list)
  @objects = proof_only(@objects.with_key(list))
  proof if is_proper {
    prove start_of(list) == address and @graph().end_of(list) == address + 1 + count
    prove every field in address + 1..address + 1 + first_count {
      @word(field) == (old self).word(field - address + first)
    }

    prove every field in address + 1 + first_count..address + 1 + count {
      @word(field) == (old self).word(field - address - first_count + second)
    }

    adding_keeps_form(old self, self, list)
  }

  list
}

// Writes a header in the nursery. The caller has to fill in every field.
inline fn Heap.take_quickly(edit self, field_count: Size, length: Size) -> Address? {
  claim if result is some(address) {
    header = header_in(@word(address))
    header.is_valid()
      and not header.is_stub()
      and header.capacity() == field_count
      and header.length() == length
  }

  address = @nursery.top
  end = address + 1 + field_count
  if field_count > max_quick_fields or end > @quick_end { return none }
  @nursery.top = end
  @stats.objects += 1
  @stats.allocated += 1 + field_count
  @words[address] = Header.new(field_count, length).word()
  address
}

fn Heap.is_due(self, interval: Interval?) -> Bool {
  interval is some(count) and @stats.objects % count == 0
}

// An object that's larger than the whole nursery has to start in the old generation.
fn Heap.is_large(self, size: Size) -> Bool { size > @settings.nursery_size }

fn Heap.make_room(edit self, size: Size) {
  claim @has_root_counts_of(old self)
  claim if (old self).is_sound() { @is_sound() and (@is_large(size) or @nursery.has_room(size)) }
  claim if (old self).is_well_formed() { @is_well_formed() }

  if @is_large(size) {
    if not @old_space.has_room(size) { @run_major(size) }
  } else if not @nursery.has_room(size) {
    @collect()
  }
}

// Lets this many words be allocated with no further major collection.
pub fn Heap.reserve(edit self, size: Size) {
  claim if (old self).is_well_formed() { @is_well_formed() }

  if not @old_space.has_room(size) { @run_major(size) }
}

// The card table, and a major collection's marks and ranks, each have at most a word for each block
// of the heap. One more allows for the card table's growth.
const table_words_for_a_block = 4

// Returns the most bytes that it takes to reserve that many words and use them, if no more than
// `kept` are live beforehand. The heap still has the memory for its largest size.
pub fn Heap.memory_to_reserve(self, size: Size, kept: Size) -> Size {
  old_end = @old_space.start + old_space_size(@settings, kept, size)
  word_count = max(old_end + promotion_reserve(@settings), @stats.largest_heap)
  growth = word_bytes * (word_count - @stats.largest_heap)
  tables = word_bytes * table_words_for_a_block * word_count / block_size

  // Each new card may be queued, and each young word may be pending in a minor collection. Those
  // fill no more than the nursery and a survivor space, which is smaller.
  queued_cards = pushed_word_bytes * size / card_size
  pending_fields = pushed_word_bytes * 2 * min(size, @settings.nursery_size)
  growth + tables + queued_cards + pending_fields
}

// Empties the nursery, and collects the old generation too if that has filled it.
fn Heap.collect(edit self) {
  claim @has_root_counts_of(old self)
  claim if (old self).is_sound() {
    @is_sound() and @nursery.top == @nursery.start and @nursery.end == old @nursery.end
  }

  claim if (old self).is_well_formed() { @is_well_formed() }

  @audited((edit heap) => heap.collect_minor())
  if @old_space.top > @old_space.end { @run_major(0) }
}

fn Heap.run_major(edit self, needed: Size) {
  claim @has_root_counts_of(old self)
  claim if (old self).is_sound() { @is_sound() and @nursery == old @nursery }
  claim if (old self).is_well_formed() { @is_well_formed() }

  @audited((edit heap) => heap.collect_major(needed))
}

pub fn address_of(object: Value) -> Address {
  object.address() else panic("only objects have fields")
}

// Returns the object's address, if the value is an object of this kind.
pub inline fn Heap.find(self, value: Value, kind: Kind) -> Size? {
  value.address_below(@words.size, kind)
}

pub inline fn Heap.header_at(self, address: Size) -> Header { Header.of_word(@words[address]) }

// Returns the address of the object's fields: its own, or if it's a stub, its body's.
pub inline fn Heap.body_at(self, address: Size) -> Size {
  if @header_at(address).is_stub() { address_of(@words[address + 1]) } else { address }
}

pub inline fn Heap.body_of(self, object: Value) -> Size { @body_at(address_of(object)) }

pub fn Heap.fields(self, object: Value) -> [Value] {
  address = @body_of(object)
  @words[address + 1..address + @header_at(address).size()]
}

pub fn Heap.get(self, object: Value, index: Int) -> Value { @fields(object)[index] }

pub fn Heap.set(edit self, object: Value, index: Int, value: Value) {
  address = @body_of(object)
  if not 0 <= index < @header_at(address).field_count() { panic("the object has no such field") }
  @store(address + 1 + index, value)
}

pub inline fn Heap.set_length(edit self, address: Size, length: Length) {
  claim if (old self).is_well_formed() and (old self).is_header(address) { @is_well_formed() }

  @words[address] = @header_at(address).with_length(length).word()
  proof if (old self).is_well_formed() and (old self).is_header(address) {
    resizing_keeps_form(old self, self, address)
  }
}

pub inline fn Heap.set_watched(edit self, address: Size, is_watched: Bool) {
  require @words[address].bits() < 1 << 63  // It's no pointer, which would need the barrier.
  claim if (old self).is_well_formed() and (old self).is_header(address) { @is_well_formed() }

  @words[address] = @header_at(address).with_watched(is_watched).word()
  proof if (old self).is_well_formed() and (old self).is_header(address) {
    resizing_keeps_form(old self, self, address)
  }
}

pub inline fn Heap.set_indexed(edit self, address: Size, is_indexed: Bool) {
  require @words[address].bits() < 1 << 63
  claim if (old self).is_well_formed() and (old self).is_header(address) { @is_well_formed() }

  @words[address] = @header_at(address).with_indexed(is_indexed).word()
  proof if (old self).is_well_formed() and (old self).is_header(address) {
    resizing_keeps_form(old self, self, address)
  }
}

// Gives an object more fields, and returns the address of its new body. The object stays behind as
// a stub until it's next collected, when every pointer to it is replaced by one to the body. No
// other pointer leads to a stub's body, so equal objects always have equal pointers.
pub fn Heap.enlarge(edit self, object: Value, field_count: Length) -> Size {
  require 1 <= @fields(object).size <= field_count

  @push(object)
  body = @allocate(object.kind() else panic("only objects have fields"), field_count)
  (stub, to) = (address_of(@pop()), address_of(body))
  from = @body_at(stub)
  @set_length(to, @header_at(from).length())
  @set_watched(to, @header_at(from).is_watched())
  @set_indexed(to, @header_at(from).is_indexed())
  @copy_words(from + 1, to + 1, @header_at(from).field_count())
  @words[stub] = @header_at(stub).as_stub().word()
  @store(stub + 1, body)
  to
}

// The two ranges may overlap only if the words are moving down.
pub inline fn Heap.copy_words(edit self, from: Size, to: Size, count: Size) {
  if @statics.end <= to and to + count <= @old_space.start {
    return @words.copy_items(from, to, count)
  }

  for offset in 0..count { @store(to + offset, @words[from + offset]) }
}

// Removes the word at `gap`, by moving down those up to `last`.
pub fn Heap.close_gap(edit self, gap: Size, last: Size) {
  @copy_words(gap + 1, gap, last - gap)

  // A field that's no longer in use mustn't keep its object alive.
  @store(last, nothing)
}

// The write barrier. Every pointer that's written to an old object or a static goes through here.
pub inline fn Heap.store(edit self, address: Size, value: Value) {
  spec is_proper = (old self).is_well_formed()
    and (old self).graph().knows(value)
    and ((old self).is_static(address) or (old self).is_field(address))
  claim if is_proper { @is_well_formed() }
  claim if (old self).has_spaces_apart()
      and (old self).has_cards_in_place()
      and address >= @statics.start {
    @has_cards_in_place()
  }

  @words[address] = value
  if @is_young(value) and @is_on_card(address) { @cards.mark(address) }
  proof if is_proper { storing_keeps_form(old self, self, address) }
}

fn Heap.is_on_card(self, address: Size) -> Bool {
  address >= @old_space.start or address < @statics.end
}

fn Heap.is_young(self, value: Value) -> Bool { value.points_below(@old_space.start) }

// The claims in this module are written in these terms, which are never compiled.

// Every pointer from an old object or a static to a young object lies on a marked card.
pub spec fn Heap.is_sound(self) -> Bool { @is_laid_out() and @is_covered_below(@old_space.top) }

spec fn Heap.is_laid_out(self) -> Bool {
  @is_among_young(@nursery)
    and @is_among_young(@survivors)
    and @is_among_young(@spare)
    and @statics.start <= @statics.end
    and @old_space.start <= @old_space.top
    and @nursery.start + @settings.nursery_size == @nursery.end
    and @quick_end <= @old_space.start
}

spec fn Heap.is_among_young(self, space: Space) -> Bool {
  @statics.end <= space.start <= space.top and space.end <= @old_space.start
}

spec fn Heap.needs_card(self, address: Int) -> Bool {
  @statics.start <= address < @statics.end or address >= @old_space.start
}

// If this is an old word or a static, and points to a young object, its card is marked.
spec fn Heap.is_covered(self, address: Address) -> Bool {
  if @needs_card(address)
      and @words.get(address) is some(word)
      and word.address() is some(target)
      and target < @old_space.start {
    @cards.is_marked(address)
  } else {
    true
  }
}

spec fn Heap.is_covered_below(self, end: Address) -> Bool {
  every address in 0..end { @is_covered(address) }
}
