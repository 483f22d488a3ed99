// Every entry that's known, how it's related to the others, and whether it can still be chosen.

import ./closed { OldId, Outcome }
import ./machine { Entry, EntryOf, Machine }
import ./pool { Held, Pool }
import ./ranking { Ranking }
import ./remembered { Remembered }
import ./status { Status }

part proofs/tree, subtrees

pub type PoolOf<M: Machine> = Pool<M.Id, M.Body>
pub type RankingOf<M: Machine> = Ranking<M.Id, M.Score>

// For each entry that's ranked, the entries that lead to it from the first root.
pub type Paths<Id: Key, Body> = ProofOnly<SpecMap<Id, ProofOnly<List<Entry<Id, Body>>>>>

pub type Tree<M: Machine> {
  // The latest final entry. Only its id and its score are kept.
  pub readonly root: M.Id,
  pub readonly entries: PoolOf<M>,
  // The parents that entries name, and that haven't arrived.
  missing: Set<M.Id>,
  // The root and its descendants. An entry that's held and isn't ranked is waiting.
  pub readonly ranking: RankingOf<M>,
  remembered: Remembered<M.Id>,
  pub readonly paths: Paths<M.Id, M.Body>,
}
  claim @ranking.has(@root) and not @entries.has(@root) and @remembered.get(@root) is none
  claim every id: M.Id {
    if @ranking.has(id) { id == @root or @entries.has(id) }
  }
  // An entry is ranked just when its parent is, and is never held once its parent has been dropped.
  claim every id: M.Id {
    if @entries.get(id) is some(entry) {
      @ranking.has(id) == @ranking.has(entry.parent)
        and @remembered.get(id) is none
        and @remembered.get(entry.parent) is none
    }
  }
  claim extend_paths(@entries, @ranking, @paths)
  claim share_arrivals(@entries, @ranking)
  // `missing` has each parent that hasn't arrived, and nothing else.
  claim every id: M.Id {
    if @entries.get(id) is some(entry) {
      entry.parent == @root or @entries.has(entry.parent) or @missing.has(entry.parent)
    }
  }
  claim every id in @missing {
    @entries.has_children(id) and id != @root and not @entries.has(id)
  }
  // The prover can't read a plain claim on a type that calls `M.score`.
  claim every pub method {
    if (old self).is_scored() { @is_scored() }
  }
  claim every pub method except [ban] { @has_bans_of(old self) }

pub fn Tree.new(root: M.Id, take score: M.Score) -> Tree<M> {
  claim result.root == root and result.score(root) == old score and result.path(root).size == 0
  claim every id: M.Id { id == root or result.status(id) is :unknown }
  claim result.is_scored()

  var ranking = RankingOf<M>.new()
  ranking.add(root, score, 0)
  Tree {
    root,
    entries: Pool.new(),
    missing: Set(),
    ranking,
    remembered: Remembered.new(),
    paths: proof_only(SpecMap<M.Id, ProofOnly<List<EntryOf<M>>>>()),
  }
}

// Rebuilds a tree from the parts of a checkpoint that has been checked, and scores its entries. The
// root counts as the first arrival, even if it came after its children.
//
// This mustn't be `pub`. Every user's release proves a `pub` function's `proved require`, and with
// it all the claims that it rests on, for that user's own types.
internal fn Tree.restore(
  root: M.Id,
  take score: M.Score,
  take entries: List<EntryOf<M>>,
  old_ids: [OldId<M.Id>],
  bans: [M.Id],
) -> Tree<M> {
  proved require entries.all_distinct(entry => entry.id)
    and old_ids.all_distinct(old_id => old_id.id)
  proved require every entry in entries { entry.id != root }
  proved require every old_id in old_ids {
    old_id.id != root
      and every entry in entries { old_id.id != entry.id and old_id.id != entry.parent }
  }

  proved require not bans.has(root) and every old_id in old_ids { not bans.has(old_id.id) }
  proved require every entry in entries { not bans.has(entry.id) and not bans.has(entry.parent) }

  claim result.root == root and result.score(root) == old score and result.path(root).size == 0
  claim result.is_scored() and result.has_parts(old entries, old_ids, bans)

  var tree = Tree<M>.new(root, score)
  tree.remembered = Remembered.of(old_ids, bans)
  for at, entry in take entries {
    invariant tree.root == root and tree.score(root) == old score and tree.path(root).size == 0
    invariant tree.is_scored() and tree.has_parts((old entries)[..at], old_ids, bans)

    tree.hold(entry)
  }

  tree
}

// The tree doesn't know which branch is chosen, so it calls each descendant of the root a rival.
pub fn Tree.status(self, id: M.Id) -> Status {
  if id == @root { return :final }
  if @ranking.has(id) { return :rival }
  if @entries.has(id) { return :waiting }
  @remembered.get(id) else :unknown
}

pub fn Tree.entry(self, id: M.Id) -> read EntryOf<M>? { @entries.get(id) }

// Returns an entry whose id came from the tree.
pub fn Tree.held(self, id: M.Id) -> read EntryOf<M> {
  claim result.id == id

  @entry(id) else panic("the tree names only entries that it holds")
}

pub fn Tree.missing_parents(self) -> List<M.Id> {
  claim every id: M.Id {
    result.has(id) == (@status(id) is :unknown and @entries.has_children(id))
  }

  @missing.keys()
}

// The root is the only entry that's ranked and isn't held.
pub fn Tree.waiting_count(self) -> Size {
  proof pigeonhole(@ranking.ids(), id => id, @entries.ids() + [@root])
  @entries.size() - (@ranking.size() - 1)
}

pub fn Tree.old_ids(self) -> List<OldId<M.Id>> { @remembered.old_ids() }

pub fn Tree.bans(self) -> List<M.Id> { @remembered.banned_ids() }

pub fn Tree.score(self, id: M.Id) -> M.Score? { @ranking.score(id) }

pub fn Tree.best(self, incumbent: M.Id) -> M.Id {
  claim @is_best(result)
  claim if @is_best(incumbent) { result == incumbent }

  @ranking.best(incumbent) else panic("the root is always ranked")
}

// Adds an entry that's unknown. If its parent can't be built on, this drops it at once with all
// that were waiting for it, and returns their ids.
pub fn Tree.add(edit self, take entry: EntryOf<M>) -> List<M.Id> {
  require @status(entry.id) is :unknown
  claim @status(old entry.id) is not :unknown and @knows_all_of(old self)
  claim @has_added(old entry, result, old self)

  if @fate_under(entry.parent) is some(outcome) { return @drop_unknown(entry.id, outcome) }
  @hold(entry)
  []
}

// What becomes of a new entry with this parent, or none if it's kept.
pub fn Tree.fate_under(self, parent: M.Id) -> Outcome? {
  if try @remembered.get(parent) is :ruled_out { :ruled_out } else { :discarded }
}

// Holds a new entry. If its parent is ranked, this ranks it with all that were waiting for it.
fn Tree.hold(edit self, take entry: EntryOf<M>) {
  proved require @status(entry.id) is :unknown and @remembered.get(entry.parent) is none
  claim @keeps_ranked(old self) and @holds_one_more(old entry, old self)
  claim if (old self).is_scored() { @is_scored() }

  id = copy entry.id
  parent = copy entry.parent
  @entries.add(entry)
  @missing.swap_remove(id)

  prove if (old self).is_scored() { extend_scores<M>(@entries, @ranking) }
  prove every other in @missing { @entries.has_children(other) }

  // Without this step, the search reaches its limit for some types of id.
  prove every other in @missing { other != id and not @entries.has(other) }
  if @ranking.has(parent) {
    connect<M>(@entries, edit @ranking, edit @paths, id)
  } else if not @entries.has(parent) {
    @missing.add(parent)
  }
}

// Drops an id that's unknown, and all that were waiting for it, and returns their ids.
fn Tree.drop_unknown(edit self, id: M.Id, outcome: Outcome) -> List<M.Id> {
  proved require @status(id) is :unknown
  claim @has_bans_of(old self)
  claim @keeps_ranked(old self) and @has_dropped_unknown(id, result, outcome, old self)
  claim every other: M.Id { @ranking.agrees_on(other, old @ranking) }
  claim if (old self).is_scored() { @is_scored() }

  @missing.swap_remove(id)
  dropped = drop_subtree<M>(edit @entries, edit @ranking, edit @remembered, id, outcome)
  prove every i in 0..dropped.size { not (old @ranking).has(dropped[i]) }
  prove every other: M.Id { @ranking.agrees_on(other, old @ranking) }

  // Without these steps, the search reaches its limit for some types of id.
  proof {
    prove every other in @missing { not dropped.has(other) }
    prove every other in @missing { @entries.has_children(other) } by {
      children_remain<M>(old @entries, @entries, other)
    }

    scores_remain<M>(old @entries, old @ranking, @entries, @ranking)
  }

  dropped
}

// Cuts off a descendant of the root: it and its own descendants become old ids that are ruled out.
// This bans none of them, and returns their ids.
pub fn Tree.cut_off_rival(edit self, id: M.Id) -> List<M.Id> {
  require @status(id) is :rival
  claim @only_rules_out(old self) and @held_count() < (old self).held_count()
  claim every other: M.Id {
    result.has(other)
      == ((old self).entry(other) is some(entry) and (other == id or result.has(entry.parent)))
  }

  claim every other: M.Id {
    if result.has(other) { @status(other) is :ruled_out } else { @agrees_on(other, old self) }
  }

  dropped = drop_subtree<M>(edit @entries, edit @ranking, edit @remembered, id, :ruled_out)
  prove every i in 0..dropped.size { (old @ranking).has(dropped[i]) }

  // Without this step, the search reaches its limit for some types of id.
  prove every other in @missing { @entries.has_children(other) } by {
    prove not dropped.has(other)
    children_remain<M>(old @entries, @entries, other)
  }

  dropped
}

// The same for an entry that's waiting, or that hasn't arrived.
pub fn Tree.cut_off_unranked(edit self, id: M.Id) -> List<M.Id> {
  require @status(id) is :waiting | :unknown
  claim @keeps_ranked(old self) and @only_cuts_off(id, old self)
  claim every other: M.Id { @ranking.agrees_on(other, old @ranking) }
  claim every other: M.Id { @is_best(other) or not (old self).is_best(other) }
  claim every other: M.Id {
    result.has(other) == (@status(other) != (old self).status(other))
  }

  if @entries.has(id) { _ = @release_waiting(id) }
  @drop_unknown(id, :ruled_out)
}

// Keeps a ruled-out id from being forgotten.
pub fn Tree.ban(edit self, id: M.Id) {
  require @status(id) is :ruled_out
  claim @is_banned(id) and @only_bans(id, old self)
  claim if (old self).is_banned(id) { identical(self, old self) }

  @remembered.ban(id)
}

// Makes a child of the root the new root. Drops its rivals, and returns their ids.
pub fn Tree.advance_root(edit self, id: M.Id) -> List<M.Id> {
  require @entry(id)?.parent == @root
  claim @root == id and @status(old @root) is :final and @has_paths_of(old self)
  claim @score(id) == (old self).score(id) and @only_settles(old self)
  claim every other: M.Id {
    result.has(other)
      == (other != id
        and (old self).entry(other) is some(entry)
        and (entry.parent == old @root or result.has(entry.parent)))
  }

  claim every other: M.Id {
    if result.has(other) {
      @status(other) is :discarded
    } else {
      other == id or other == old @root or @agrees_on(other, old self)
    }
  }

  spec before = self
  _ = @entries.remove(id)
  former = replace(edit @root, id)
  @ranking.remove(former)
  @remembered.add_old_id(former, :final)
  discarded = discard_children<M>(edit @entries, edit @ranking, edit @remembered, former)
  prove every other: M.Id {
    if @missing.has(other) { not discarded.has(other) and other != former and other != id }
  }

  prove every other: M.Id {
    if before.entries.get(other) is some(entry) and @missing.has(entry.parent) {
      @entries.is_child(other, entry.parent)
    }
  }

  discarded
}

// Removes the waiting entries that match, as if they had never arrived, and returns them.
pub fn Tree.drop_waiting(edit self, matches: fn(EntryOf<M>) -> Bool) -> List<EntryOf<M>> {
  claim @root == old @root and @has_paths_of(old self)
  claim every entry in result {
    identical((old self).entry(entry.id), some(entry)) and @status(entry.id) is :unknown
  }

  claim every id: M.Id {
    @agrees_on(id, old self) or result.any(entry => entry.id == id)
  }

  claim every id: M.Id {
    if (old self).status(id) is :waiting
        and (old self).entry(id) is some(entry)
        and matches(entry) {
      @status(id) is :unknown
    } else {
      @agrees_on(id, old self)
    }
  }

  ids = @entries.ids_where(entry => not @ranking.has(entry.id) and matches(entry))
  var dropped = List<EntryOf<M>>()
  for at, id in ids {
    invariant @root == old @root and @has_paths_of(old self)
    invariant every other: M.Id {
      if ids[..at].has(other) { @status(other) is :unknown } else { @agrees_on(other, old self) }
    }

    invariant if (old self).is_scored() { @is_scored() }

    invariant dropped.size == at
      and every i in 0..at { identical((old self).entry(ids[i]), some(dropped[i])) }

    dropped.push(@release_waiting(id))
  }

  dropped
}

fn Tree.release_waiting(edit self, id: M.Id) -> EntryOf<M> {
  proved require @status(id) is :waiting
  claim @root == old @root and @has_paths_of(old self) and @status(id) is :unknown
  claim identical((old self).entry(id), some(result))
  claim every other: M.Id { other == id or @agrees_on(other, old self) }

  entry = @entries.remove(id) else panic("a waiting entry is held")
  if @entries.has_children(id) { @missing.add(id) }
  if not @entries.has_children(entry.parent) { @missing.swap_remove(entry.parent) }
  entry
}

pub fn Tree.forget_old_ids(edit self, keep: Size) {
  claim identical(self, Tree { ..old self, remembered: @remembered })
  claim @old_id_count() == min((old self).old_id_count(), keep)
  claim every id: M.Id {
    @status(id) == (old self).status(id) or @status(id) is :unknown
  }

  @remembered.forget_old_ids(keep)
}
