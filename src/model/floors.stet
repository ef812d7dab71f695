// A building's floors, from the lowest to the highest.
import json { Json }
import ./ids { FloorId }
import ./names { Label }
import ./refusal { Refusal }

pub const max_floors = 250

// Millimeters above the building's datum.
pub type Height = Int where -5_000_000 <= it <= 5_000_000

pub data Floor { id: FloorId, label: Label, height_mm: Height }

// What's left out stays as it is.
pub data FloorUpdate { id: FloorId, label: Label? = none, height_mm: Height? = none }

pub type Floors { pub readonly all: List<Floor>, next_id: Int }
  // allow(slow-guard): only our own saved plans are read, and those have at most max_floors.
  claim every upper in 0..@all.size {
    every lower in 0..upper {
      @all[lower].height_mm < @all[upper].height_mm and @all[lower].id != @all[upper].id
    }
  }

  // A removed floor's id is never given to another.
  claim every floor in @all { Int(floor.id) < @next_id }
  claim every method { @next_id >= old @next_id }

  // This is claimed of edits, and not of every value, so reading a plan doesn't have to test it.
  claim every method {
    if has_distinct_labels(old @all) { has_distinct_labels(@all) }
  }

pub Floors is Json

pub fn Floors.new() -> Floors { Floors { all: [], next_id: 1 } }

pub fn Floors.has(self, id: FloorId) -> Bool { @all.any(floor => floor.id == id) }

// Some floor has this id, or may once have had it.
pub spec fn Floors.has_issued(self, id: FloorId) -> Bool { Int(id) < @next_id }

pub spec fn Floors.remembers_ids_of(self, was: Floors) -> Bool { @next_id >= was.next_id }

pub fn Floors.insert(edit self, label: Label, height_mm: Height) -> FloorId {
  claim succeeds == (old self).has_room_for(label, height_mm)
  claim if fails { self == old self }
  claim if succeeds { @gained(Floor { id: result, label, height_mm }, old self) }

  if @all.size >= max_floors { fail Refusal.too_many_floors }
  if @all.first_where(floor => floor.height_mm == height_mm) is some(other) {
    fail Refusal.height_taken(other.id)
  }

  new = Floor { id: FloorId(@next_id), label, height_mm }
  if repeats_a_label(@all + [new]) { fail Refusal.label_repeated }

  @all.insert(@all.find_where(floor => floor.height_mm > height_mm) else @all.size, new)
  @next_id += 1
  new.id
}

pub spec fn Floors.has_room_for(self, label: Label, height_mm: Height) -> Bool {
  @all.size < max_floors and has_distinct_labels(@all) and every floor in @all {
    floor.height_mm != height_mm and not are_alike(floor.label, label)
  }
}

// The floors are those of `was` and `new`, whose id no floor has had before.
pub spec fn Floors.gained(self, new: Floor, was: Floors) -> Bool {
  not was.has_issued(new.id)
    and @all.has(new)
    and (every floor in was.all { @all.has(floor) })
    and every floor in @all { floor == new or was.all.has(floor) }
}

pub fn Floors.remove(edit self, id: FloorId) {
  claim fails == not (old self).has(id)
  claim if fails { self == old self } else { @all == (old @all).filter(floor => floor.id != id) }

  if not @has(id) { fail Refusal.unknown_floor(id) }
  @all.retain(floor => floor.id != id)
}

// The updates apply together, so two floors can swap labels, and all the floors above a new storey
// can rise to make room for it. No floor may pass another.
pub fn Floors.update(edit self, updates: [FloorUpdate]) {
  claim if fails { self == old self }
  claim @all.size == (old @all).size and every at, floor in @all { floor.id == (old @all)[at].id }
  claim succeeds == (old self).allows(updates)
  claim if succeeds { @all == after_updates(old @all, updates) }

  var by_id = Map<FloorId, FloorUpdate>()
  for at, update in updates {
    invariant every id: FloorId {
      by_id.get(id) == updates[..at].first_where(done => done.id == id)
    }

    invariant updates[..at].all_distinct(done => done.id)
    invariant every done in updates[..at] { @has(done.id) }

    if not @has(update.id) { fail Refusal.unknown_floor(update.id) }
    if by_id.has(update.id) { fail Refusal.floor_repeated(update.id) }
    by_id[update.id] = update
  }

  updated = @all.map(floor => Floor {
    id: floor.id,
    label: by_id.get(floor.id)?.label else floor.label,
    height_mm: by_id.get(floor.id)?.height_mm else floor.height_mm,
  })

  prove every at, floor in @all { updated[at] == floor.after(updates) }
  prove updated == after_updates(@all, updates)
  if not rises(updated) { fail Refusal.floors_reordered }
  if repeats_a_label(updated) { fail Refusal.label_repeated }
  @all = updated
}

pub spec fn Floors.allows(self, updates: [FloorUpdate]) -> Bool {
  updated = after_updates(@all, updates)
  (every update in updates { @has(update.id) })
    and updates.all_distinct(update => update.id)
    and (every at in 1..updated.size { updated[at - 1].height_mm < updated[at].height_mm })
    and has_distinct_labels(updated)
}

pub spec fn after_updates(floors: [Floor], updates: [FloorUpdate]) -> [Floor] {
  floors.map(floor => floor.after(updates))
}

pub spec fn Floor.after(self, updates: [FloorUpdate]) -> Floor {
  update = updates.first_where(update => update.id == @id) else return self
  Floor { id: @id, label: update.label else @label, height_mm: update.height_mm else @height_mm }
}

fn rises(floors: [Floor]) -> Bool {
  every at in 1..floors.size { floors[at - 1].height_mm < floors[at].height_mm }
}

fn repeats_a_label(floors: [Floor]) -> Bool {
  claim result == not has_distinct_labels(floors)

  Set.of(floors.map(floor => names.key(floor.label))).size < floors.size
}

spec fn has_distinct_labels(floors: [Floor]) -> Bool {
  every upper in 0..floors.size {
    every lower in 0..upper { not are_alike(floors[lower].label, floors[upper].label) }
  }
}

spec fn are_alike(one: Label, other: Label) -> Bool { names.key(one) == names.key(other) }
