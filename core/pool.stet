// The entries that are held, by id and by parent. They may be linked in any way, even in cycles.

import ./machine { Entry }

// Entries are numbered from 1 as they arrive.
pub data Held<Id, Body> { entry: Entry<Id, Body>, arrival: Size }

pub type Pool<Id: Key + Copy + Owned, Body: Equal + Copy + Owned> {
  by_id: Map<Id, Held<Id, Body>> = Map(),
  // The ids of those, by the parent that they name, whether or not it's held, and then by arrival.
  by_parent: Map<Id, Map<Size, Id>> = Map(),
  pub readonly arrivals: Size = 0,
}
  claim every id, held in @by_id { held.entry.id == id and 0 < held.arrival <= @arrivals }
  claim every id, held in @by_id {
    every other_id, other in @by_id { id == other_id or held.arrival != other.arrival }
  }
  // `by_parent` lists each entry under its parent, and holds nothing else.
  claim every id, held in @by_id {
    @by_parent.get(held.entry.parent) is some(ids) and ids.get(held.arrival) == id
  }
  claim every parent, ids in @by_parent {
    not ids.is_empty() and every arrival, id in ids {
      @by_id.get(id) is some(held) and held.entry.parent == parent and held.arrival == arrival
    }
  }

pub fn Pool.new() -> Pool<Id, Body> { Pool {} }

pub fn Pool.size(self) -> Size { @by_id.size }

pub fn Pool.has(self, id: Id) -> Bool { @by_id.has(id) }

pub fn Pool.get(self, id: Id) -> read Entry<Id, Body>? { (try @by_id.get(id)).entry }

// Returns an entry that's known to be held.
pub fn Pool.held(self, id: Id) -> read Held<Id, Body> {
  @by_id.get(id) else panic("only a held entry is looked up")
}

pub fn Pool.has_children(self, parent: Id) -> Bool {
  claim result == any id: Id { @is_child(id, parent) }

  prove if @by_parent.get(parent) is some(ids) { @is_child(ids.value_at(0), parent) }
  @by_parent.has(parent)
}

// Siblings come in order of arrival. That decides the order in which their ids are forgotten, so it
// has to be one that a checkpoint records.
pub fn Pool.children(self, parent: Id) -> List<Id> {
  claim every id: Id { result.has(id) == @is_child(id, parent) }
  claim result.all_distinct(id => id)
  claim every j in 0..result.size {
    every i in 0..j { @arrived_before(result[i], result[j]) }
  }

  var children = (@by_parent.get(parent) else return []).entry_list()
  children.sort_by_int(child => child.key)
  children.map(child => child.value)
}

pub fn Pool.in_arrival_order(self) -> List<Entry<Id, Body>> {
  claim result.size == @size() and result.all_distinct(entry => entry.id)
  claim every entry in result { identical(@get(entry.id), some(entry)) }
  claim every id: Id { @has(id) == result.any(entry => entry.id == id) }
  claim every j in 0..result.size {
    every i in 0..j { @arrived_before(result[i].id, result[j].id) }
  }

  // Sorting positions leaves each body to be copied just once.
  var positions = List.filled_by(@by_id.size, position => position)
  prove every i in 0..@by_id.size { positions[i] == i and positions.has(i) }
  positions.sort_by_int(position => @by_id.value_at(position).arrival)
  prove every id: Id {
    if @by_id.position(id) is some(position) { positions.has(position) }
  }

  positions.map(position => @by_id.value_at(position).entry)
}

pub fn Pool.ids_where(self, matches: fn(Entry<Id, Body>) -> Bool) -> List<Id> {
  claim every id: Id {
    result.has(id) == (@get(id) is some(entry) and matches(entry))
  }

  claim result.all_distinct(id => id)

  var ids = List<Id>()
  for id, held in @by_id {
    if matches(held.entry) { ids.push(id) }
  }

  ids
}

internal fn Pool.add(edit self, take entry: Entry<Id, Body>) {
  proved require not @has(entry.id)
  claim identical(@get(old entry.id), some(old entry))
  claim @arrivals == old @arrivals + 1 and @arrival(old entry.id) == @arrivals
  claim every id: Id { id == old entry.id or @agrees_on(id, old self) }

  id = copy entry.id
  @arrivals = Size.of(@arrivals + 1) else too_many_arrivals()
  @by_parent.get_or_insert(entry.parent, Map()).put(@arrivals, id)
  @by_id[id] = Held { entry, arrival: @arrivals }
}

// At a million entries a second, this is 2,000 years away.
pub fn too_many_arrivals() -> never { panic("more than 2^56 entries have arrived") }

// Stops holding an entry, if it's held. Its children stay listed under its id.
internal fn Pool.remove(edit self, id: Id) -> Entry<Id, Body>? {
  claim identical((old self).get(id), result)
  claim not @has(id) and @arrivals == old @arrivals
  claim @size() == (old self).size() - Int((old self).has(id))
  claim every other: Id { other == id or @agrees_on(other, old self) }

  Held { entry, arrival } = try @by_id.swap_remove(id)
  edit siblings = @by_parent.get(entry.parent) else panic("each entry is listed under its parent")
  siblings.swap_remove(arrival)
  if siblings.is_empty() { @by_parent.swap_remove(entry.parent) }
  entry
}

// Returns an id, which needn't be held, and its descendants, with parents before their children.
internal fn Pool.subtree(self, top: Id) -> List<Id> {
  claim @is_subtree(result, top)
  claim terminates
  claim never panics

  var ids: List<Id> = [top], at = 0
  while at < ids.size {
    invariant 0 <= at <= ids.size and ids.size > 0 and ids[0] == top
    invariant ids.all_distinct(id => id)
    invariant every id in ids { id == top or @has(id) }
    invariant every i in 1..ids.size {
      @get(ids[i]) is some(entry) and ids[..min(i, at)].has(entry.parent)
    }

    invariant every id, held in @by_id {
      if ids[..at].has(held.entry.parent) { ids.has(id) }
    }

    decreases @by_id.size + 1 - at

    proof pigeonhole(ids, id => id, @by_id.keys() + [top])
    spec found = ids
    children = @children(ids[at])
    spec all = children
    prove every child in children { child == top or not ids.has(child) }

    // Each entry has one parent, so a walk that's in a cycle comes back to `top` first.
    for done, child in take children {
      invariant found.is_prefix_of(ids)
      invariant ids.all_distinct(id => id)
      invariant every i in found.size..ids.size { all[..done].has(ids[i]) }
      invariant every id in all[..done] { ids.has(id) }

      if child != top { ids.push(child) }
    }

    at += 1
  }

  ids
}

pub spec fn Pool.arrival(self, id: Id) -> Int? { (try @by_id.get(id)).arrival }

pub spec fn Pool.arrived_before(self, first: Id, second: Id) -> Bool {
  @arrival(first) is some(earlier) and @arrival(second) is some(later) and earlier < later
}

pub spec fn Pool.ids(self) -> [Id] { @by_id.keys() }

pub spec fn Pool.is_child(self, id: Id, parent: Id) -> Bool {
  @get(id) is some(entry) and entry.parent == parent
}

pub spec fn Pool.agrees_on(self, id: Id, other: Pool<Id, Body>) -> Bool {
  identical(@by_id.get(id), other.by_id.get(id))
}

// Whether a list has an id and all its descendants, each once and after its parent.
pub spec fn Pool.is_subtree(self, ids: [Id], top: Id) -> Bool {
  ids.size > 0
    and ids[0] == top
    and ids.all_distinct(id => id)
    and (every id in ids { id == top or @has(id) })
    and (every i in 1..ids.size { @get(ids[i]) is some(entry) and ids[..i].has(entry.parent) })
    and every id: Id {
      if @get(id) is some(entry) and ids.has(entry.parent) { ids.has(id) }
    }
}
