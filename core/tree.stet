// Every entry that's known, how it's related to the others, and whether it can still be chosen.

import ./machine { EntryOf, Machine }
import ./ranking { Ranking }

// Where an entry stands.
pub type Status =
  | unknown    // It hasn't been added.
  | chosen     // It's on the chosen branch.
  | rival      // It's off the chosen branch. It may never have been applied, so it may be invalid.
  | final      // It can never be unwound.
  | ruled_out  // It failed to apply, or an ancestor did.

pub type Tree<M: Machine> {
  root: M.Id,
  entries: Map<M.Id, EntryOf<M>> = Map(),
  children: Map<M.Id, Set<M.Id>> = Map(),
  // The root and its descendants.
  ranking: Ranking<M.Id, M.Score> = Ranking.new(),
  // The ids of entries that have been dropped, so that their late descendants can be dropped too.
  closed: Set<M.Id> = Set(),
  arrivals: Size = 0,
}

pub fn Tree.new(root: M.Id, take score: M.Score) -> Tree<M> {
  var tree = Tree<M> { root }
  tree.ranking.add(root, score, 0)
  tree
}

// The tree doesn't know which branch is chosen, so it calls each descendant of the root a rival.
pub fn Tree.status(self, id: M.Id) -> Status {
  if id == @root { return :final }
  if @entries.has(id) { return :rival }
  if @closed.has(id) { :ruled_out } else { :unknown }
}

pub fn Tree.entry(self, id: M.Id) -> read EntryOf<M>? { @entries.get(id) }

// Returns an entry whose id came from the tree.
pub fn Tree.held(self, id: M.Id) -> read EntryOf<M> {
  @entries.get(id) else panic("the tree names only entries that it holds")
}

pub fn Tree.score(self, id: M.Id) -> M.Score? { @ranking.score(id) }

pub fn Tree.best(self, incumbent: M.Id) -> M.Id {
  @ranking.best(incumbent) else panic("the root is always ranked")
}

// Adds an entry that's unknown. Returns the ids of any entries that this rules out.
pub fn Tree.add(edit self, take entry: EntryOf<M>) -> List<M.Id> {
  require @status(entry.id) is :unknown, @status(entry.parent) is not :unknown

  id = copy entry.id
  @arrivals += 1
  score = @score(entry.parent).map(parent => M.score(parent, entry.body))
  @children.get_or_insert(entry.parent, Set()).add(id)
  @entries[id] = entry
  @ranking.add(id, score else return @rule_out(id), @arrivals)
  []
}

// Drops an entry and its descendants, and returns their ids, with parents before their children.
pub fn Tree.rule_out(edit self, id: M.Id) -> List<M.Id> {
  ids = @subtree(id)
  for member in ids {
    @remove(member)
    @closed.add(member)
  }

  ids
}

// Returns an entry's id and those of its descendants, with parents before their children.
fn Tree.subtree(self, id: M.Id) -> List<M.Id> {
  var ids: List<M.Id> = [id], at = 0
  while at < ids.size {
    if @children.get(ids[at]) is some(children) {
      for child in children { ids.push(child) }
    }

    at += 1
  }

  ids
}

fn Tree.remove(edit self, id: M.Id) {
  entry = @entries.swap_remove(id) else panic("the tree names only entries that it holds")
  @ranking.remove(id)
  edit siblings = @children.get(entry.parent) else panic("each entry is listed under its parent")
  siblings.swap_remove(id)
  if siblings.is_empty() { @children.swap_remove(entry.parent) }
}
