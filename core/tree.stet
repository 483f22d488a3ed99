// Every entry that's known, how it's related to the others, and whether it can still be chosen.

import ./closed { Closed, Outcome }
import ./machine { EntryOf, Machine }
import ./pool { Pool }
import ./ranking { Ranking }
import ./status { Status }

pub type Tree<M: Machine> {
  // The latest final entry. Only its id and its score are kept.
  root: M.Id,
  entries: Pool<M.Id, M.Body> = Pool.new(),
  // The parents that entries name, and that haven't arrived.
  missing: Set<M.Id> = Set(),
  // The root and its descendants. An entry that's held and isn't ranked is waiting.
  ranking: Ranking<M.Id, M.Score> = Ranking.new(),
  closed: Closed<M.Id> = Closed.new(),
}

pub fn Tree.new(root: M.Id, take score: M.Score) -> Tree<M> {
  var tree = Tree<M> { root }
  tree.ranking.add(root, score, 0)
  tree
}

// The tree doesn't know which branch is chosen, so it calls each descendant of the root a rival.
pub fn Tree.status(self, id: M.Id) -> Status {
  if id == @root { return :final }
  if @ranking.has(id) { return :rival }
  if @entries.has(id) { return :waiting }
  @closed.get(id) else :unknown
}

pub fn Tree.entry(self, id: M.Id) -> read EntryOf<M>? { @entries.get(id) }

// Returns an entry whose id came from the tree.
pub fn Tree.held(self, id: M.Id) -> read EntryOf<M> {
  claim result.id == id

  @entry(id) else panic("the tree names only entries that it holds")
}

pub fn Tree.missing_parents(self) -> List<M.Id> { @missing.keys() }

// The root is the only entry that's ranked and isn't held.
pub fn Tree.waiting_count(self) -> Size { @entries.size() - (@ranking.size() - 1) }

pub fn Tree.score(self, id: M.Id) -> M.Score? { @ranking.score(id) }

pub fn Tree.best(self, incumbent: M.Id) -> M.Id {
  claim @is_best(result)
  claim if @is_best(incumbent) { result == incumbent }

  @ranking.best(incumbent) else panic("the root is always ranked")
}

// Adds an entry that's unknown. If its parent can't be built on, this drops it at once with all
// that were waiting for it, and returns their ids.
pub fn Tree.add(edit self, take entry: EntryOf<M>) -> List<M.Id> {
  require @status(entry.id) is :unknown
  claim @knows(old entry.id) and @knows_all_of(old self)

  id = copy entry.id
  parent = copy entry.parent
  @entries.add(entry)
  @missing.swap_remove(id)

  match @status(parent) {
    :unknown => @missing.add(parent)
    :waiting => {}
    :chosen | :rival => @connect(id)
    :final if parent == @root => @connect(id)
    :final | :discarded => return @drop_subtree(id, :discarded)
    :ruled_out => return @rule_out(id)
  }

  []
}

// Ranks an entry whose parent is ranked, and all that were waiting for it.
fn Tree.connect(edit self, id: M.Id) {
  claim @knows_all_of(old self)

  for member in @entries.subtree(id) {
    entry = @held(member)
    arrival = @entries.arrival(member) else never
    parent_score = @score(entry.parent) else panic("a parent is ranked before its children")
    @ranking.add(member, M.score(parent_score, entry.body), arrival)
  }
}

// Drops an entry that failed and its descendants, and returns their ids.
pub fn Tree.rule_out(edit self, id: M.Id) -> List<M.Id> { @drop_subtree(id, :ruled_out) }

// Makes a child of the root the new root. Drops its rivals, and returns their ids.
pub fn Tree.advance_root(edit self, id: M.Id) -> List<M.Id> {
  require @held(id).parent == @root

  _ = @entries.remove(id)
  former = replace(edit @root, id)
  @ranking.remove(former)
  @closed.add(former, :final)

  var discarded = List<M.Id>()
  rivals = @entries.children(former)
  for rival in rivals { discarded.append(@drop_subtree(rival, :discarded)) }
  discarded
}

// Removes the waiting entries that match, as if they had never arrived, and returns them.
pub fn Tree.drop_waiting(edit self, matches: fn(EntryOf<M>) -> Bool) -> List<EntryOf<M>> {
  ids = @entries.ids_where(entry => not @ranking.has(entry.id) and matches(entry))
  dropped = ids.map(id => @entries.remove(id))
  for entry in dropped {
    if @entries.has_children(entry.id) { @missing.add(entry.id) }
    if not @entries.has_children(entry.parent) { @missing.swap_remove(entry.parent) }
  }

  dropped
}

pub fn Tree.forget_closed(edit self, keep: Size) { @closed.forget(keep) }

fn Tree.drop_subtree(edit self, id: M.Id, outcome: Outcome) -> List<M.Id> {
  claim @knows_all_of(old self)

  ids = @entries.subtree(id)
  for member in ids {
    invariant @knows_all_of(old self)

    _ = @entries.remove(member)
    @ranking.remove(member)
    @closed.add(member, outcome)
  }

  ids
}

// Whether an entry can be chosen, and no other that can has a better score.
pub spec fn Tree.is_best(self, id: M.Id) -> Bool { @ranking.is_best(id) }

pub spec fn Tree.knows(self, id: M.Id) -> Bool {
  id == @root or @ranking.has(id) or @entries.has(id) or @closed.get(id) is not none
}

pub spec fn Tree.knows_all_of(self, earlier: Tree<M>) -> Bool {
  every id: M.Id { @knows(id) or not earlier.knows(id) }
}
