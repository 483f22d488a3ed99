// Every entry that's known, how it's related to the others, and whether it can still be chosen.

import ./closed { OldId, Outcome }
import ./machine { Entry, EntryOf, Machine }
import ./pool { Held, Pool }
import ./ranking { Ranking }
import ./remembered { Remembered }
import ./status { Status }

pub type PoolOf<M: Machine> = Pool<M.Id, M.Body>
pub type RankingOf<M: Machine> = Ranking<M.Id, M.Score>

// For each entry that's ranked, the entries that lead to it from the first root.
pub type Paths<Id: Key, Body> = ProofOnly<SpecMap<Id, ProofOnly<List<Entry<Id, Body>>>>>

pub type Tree<M: Machine> {
  // The latest final entry. Only its id and its score are kept.
  pub readonly root: M.Id,
  pub readonly entries: PoolOf<M>,
  // The parents that entries name, and that haven't arrived.
  missing: Set<M.Id>,
  // The root and its descendants. An entry that's held and isn't ranked is waiting.
  pub readonly ranking: RankingOf<M>,
  remembered: Remembered<M.Id>,
  pub readonly paths: Paths<M.Id, M.Body>,
}
  claim @ranking.has(@root) and not @entries.has(@root) and @remembered.get(@root) is none
  claim every id: M.Id {
    if @ranking.has(id) { id == @root or @entries.has(id) }
  }
  // An entry is ranked just when its parent is, and is never held once its parent has been dropped.
  claim every id: M.Id {
    if @entries.get(id) is some(entry) {
      @ranking.has(id) == @ranking.has(entry.parent)
        and @remembered.get(id) is none
        and @remembered.get(entry.parent) is none
    }
  }
  claim extend_paths(@entries, @ranking, @paths)
  claim share_arrivals(@entries, @ranking)
  // `missing` has each parent that hasn't arrived, and nothing else.
  claim every id: M.Id {
    if @entries.get(id) is some(entry) {
      entry.parent == @root or @entries.has(entry.parent) or @missing.has(entry.parent)
    }
  }
  claim every id in @missing {
    @entries.has_children(id) and id != @root and not @entries.has(id)
  }
  // The prover can't read a plain claim on a type that calls `M.score`.
  claim every pub method {
    if (old self).is_scored() { @is_scored() }
  }
  claim every pub method except [ban] { @has_bans_of(old self) }

pub fn Tree.new(root: M.Id, take score: M.Score) -> Tree<M> {
  claim result.root == root and result.score(root) == old score and result.path(root).size == 0
  claim every id: M.Id { id == root or result.status(id) is :unknown }
  claim result.is_scored()

  var ranking = RankingOf<M>.new()
  ranking.add(root, score, 0)
  Tree {
    root,
    entries: Pool.new(),
    missing: Set(),
    ranking,
    remembered: Remembered.new(),
    paths: proof_only(SpecMap<M.Id, ProofOnly<List<EntryOf<M>>>>()),
  }
}

// Rebuilds a tree from the parts of a checkpoint that has been checked, and scores its entries. The
// root counts as the first arrival, even if it came after its children.
//
// This mustn't be `pub`. Every user's release proves a `pub` function's `proved require`, and with
// it all the claims that it rests on, for that user's own types.
internal fn Tree.restore(
  root: M.Id,
  take score: M.Score,
  take entries: List<EntryOf<M>>,
  old_ids: [OldId<M.Id>],
  bans: [M.Id],
) -> Tree<M> {
  proved require entries.all_distinct(entry => entry.id)
    and old_ids.all_distinct(old_id => old_id.id)
  proved require every entry in entries { entry.id != root }
  proved require every old_id in old_ids {
    old_id.id != root
      and every entry in entries { old_id.id != entry.id and old_id.id != entry.parent }
  }

  proved require not bans.has(root) and every old_id in old_ids { not bans.has(old_id.id) }
  proved require every entry in entries { not bans.has(entry.id) and not bans.has(entry.parent) }

  claim result.root == root and result.score(root) == old score and result.path(root).size == 0
  claim result.is_scored() and result.has_parts(old entries, old_ids, bans)

  var tree = Tree<M>.new(root, score)
  tree.remembered = Remembered.of(old_ids, bans)
  for at, entry in take entries {
    invariant tree.root == root and tree.score(root) == old score and tree.path(root).size == 0
    invariant tree.is_scored() and tree.has_parts((old entries)[..at], old_ids, bans)

    tree.add_and_keep(entry)
  }

  tree
}

// The tree doesn't know which branch is chosen, so it calls each descendant of the root a rival.
pub fn Tree.status(self, id: M.Id) -> Status {
  if id == @root { return :final }
  if @ranking.has(id) { return :rival }
  if @entries.has(id) { return :waiting }
  @remembered.get(id) else :unknown
}

pub fn Tree.entry(self, id: M.Id) -> read EntryOf<M>? { @entries.get(id) }

// Returns an entry whose id came from the tree.
pub fn Tree.held(self, id: M.Id) -> read EntryOf<M> {
  claim result.id == id

  @entry(id) else panic("the tree names only entries that it holds")
}

pub fn Tree.missing_parents(self) -> List<M.Id> {
  claim every id: M.Id {
    result.has(id) == (@status(id) is :unknown and @entries.has_children(id))
  }

  @missing.keys()
}

// The root is the only entry that's ranked and isn't held.
pub fn Tree.waiting_count(self) -> Size {
  proof pigeonhole(@ranking.ids(), id => id, @entries.ids() + [@root])
  @entries.size() - (@ranking.size() - 1)
}

pub fn Tree.old_ids(self) -> List<OldId<M.Id>> { @remembered.old_ids() }

pub fn Tree.bans(self) -> List<M.Id> { @remembered.banned_ids() }

pub fn Tree.score(self, id: M.Id) -> M.Score? { @ranking.score(id) }

pub fn Tree.best(self, incumbent: M.Id) -> M.Id {
  claim @is_best(result)
  claim if @is_best(incumbent) { result == incumbent }

  @ranking.best(incumbent) else panic("the root is always ranked")
}

// Adds an entry that's unknown. If its parent can't be built on, this drops it at once with all
// that were waiting for it, and returns their ids.
pub fn Tree.add(edit self, take entry: EntryOf<M>) -> List<M.Id> {
  require @status(entry.id) is :unknown
  claim @knows(old entry.id) and @knows_all_of(old self)
  claim @has_added(old entry, result, old self)

  if @fate_under(entry.parent) is some(outcome) { return @drop_unknown(entry.id, outcome) }
  @add_and_keep(entry)
  []
}

// What becomes of a new entry with this parent, or none if it's kept.
pub fn Tree.fate_under(self, parent: M.Id) -> Outcome? {
  if try @remembered.get(parent) is :ruled_out { :ruled_out } else { :discarded }
}

fn Tree.add_and_keep(edit self, take entry: EntryOf<M>) {
  proved require @status(entry.id) is :unknown and @remembered.get(entry.parent) is none
  claim @keeps_ranked(old self) and @has_kept(old entry, old self)
  claim if (old self).is_scored() { @is_scored() }

  id = copy entry.id
  parent = copy entry.parent
  @entries.add(entry)
  @missing.swap_remove(id)

  prove if (old self).is_scored() { extend_scores<M>(@entries, @ranking) }
  prove every other in @missing { @entries.has_children(other) }

  // Without this step, the search reaches its limit for some types of id.
  prove every other in @missing { other != id and not @entries.has(other) }
  if @ranking.has(parent) {
    connect<M>(@entries, edit @ranking, edit @paths, id)
  } else if not @entries.has(parent) {
    @missing.add(parent)
  }
}

// Drops an id that's unknown, and all that were waiting for it, and returns their ids.
fn Tree.drop_unknown(edit self, id: M.Id, outcome: Outcome) -> List<M.Id> {
  proved require @status(id) is :unknown
  claim @has_bans_of(old self)
  claim @keeps_ranked(old self) and @has_dropped(id, result, outcome, old self)
  claim every other: M.Id { @ranking.agrees_on(other, old @ranking) }
  claim if (old self).is_scored() { @is_scored() }

  @missing.swap_remove(id)
  dropped = drop_subtree<M>(edit @entries, edit @ranking, edit @remembered, id, outcome)
  prove every i in 0..dropped.size { not (old @ranking).has(dropped[i]) }
  prove every other: M.Id { @ranking.agrees_on(other, old @ranking) }

  // Without these steps, the search reaches its limit for some types of id.
  proof {
    prove every other in @missing { not dropped.has(other) }
    prove every other in @missing { @entries.has_children(other) } by {
      children_remain<M>(old @entries, @entries, other)
    }

    scores_remain<M>(old @entries, old @ranking, @entries, @ranking)
  }

  dropped
}

// Ranks an entry whose parent is ranked, and all that were waiting for it. Like the other helpers,
// it takes a tree's parts, since the tree's claims don't hold partway through a change.
fn connect<M: Machine>(
  entries: PoolOf<M>,
  edit ranking: RankingOf<M>,
  edit paths: Paths<M.Id, M.Body>,
  top: M.Id,
) {
  proved require entries.get(top) is some(entry)
    and ranking.has(entry.parent)
    and not ranking.has(top)
  proved require every id: M.Id {
    if id != top and entries.get(id) is some(entry) { ranking.has(id) == ranking.has(entry.parent) }
  }

  proved require extend_paths(entries, ranking, paths), share_arrivals(entries, ranking)
  claim every id: M.Id {
    if entries.get(id) is some(entry) { ranking.has(id) == ranking.has(entry.parent) }
  }

  claim every id: M.Id {
    if ranking.has(id) { (old ranking).has(id) or entries.has(id) }
  }

  claim every id: M.Id {
    if (old ranking).has(id) {
      ranking.agrees_on(id, old ranking) and identical(path_in(paths, id), path_in(old paths, id))
    }
  }

  claim extend_paths(entries, ranking, paths), share_arrivals(entries, ranking)
  claim if extend_scores<M>(entries, old ranking) { extend_scores<M>(entries, ranking) }

  ids = entries.subtree(top)
  prove every i in 0..ids.size { not ranking.has(ids[i]) }
  for at, id in ids {
    invariant every other: M.Id {
      ranking.has(other) == ((old ranking).has(other) or ids[..at].has(other))
    }

    invariant every other: M.Id {
      if (old ranking).has(other) {
        ranking.agrees_on(other, old ranking)
          and identical(path_in(paths, other), path_in(old paths, other))
      }
    }

    invariant extend_paths(entries, ranking, paths), share_arrivals(entries, ranking)
    invariant if extend_scores<M>(entries, old ranking) { extend_scores<M>(entries, ranking) }

    prove entries.get(id) is some(entry) and ranking.has(entry.parent) and not ranking.has(id)
    rank<M>(entries, edit ranking, edit paths, id)
  }
}

// Ranks one entry, whose parent is ranked.
fn rank<M: Machine>(
  entries: PoolOf<M>,
  edit ranking: RankingOf<M>,
  edit paths: Paths<M.Id, M.Body>,
  id: M.Id,
) {
  proved require entries.get(id) is some(entry)
    and ranking.has(entry.parent)
    and not ranking.has(id)
  proved require extend_paths(entries, ranking, paths), share_arrivals(entries, ranking)
  claim ranking.has(id)
  claim every other: M.Id {
    other == id
      or ranking.agrees_on(other, old ranking)
        and identical(path_in(paths, other), path_in(old paths, other))
  }

  claim extend_paths(entries, ranking, paths), share_arrivals(entries, ranking)
  claim if extend_scores<M>(entries, old ranking) { extend_scores<M>(entries, ranking) }

  Held { entry, arrival } = entries.held(id)
  parent_score = ranking.score(entry.parent) else panic("a parent is ranked before its children")
  ranking.add(id, M.score(parent_score, entry.body), arrival)
  paths = proof_only(paths.with_entry(id, path_in(paths, entry.parent) + [entry]))
}

// Drops a descendant of the root and its own descendants, and returns their ids.
pub fn Tree.rule_out(edit self, id: M.Id) -> List<M.Id> {
  require @status(id) is :rival
  claim @only_rules_out(old self) and @held_count() < (old self).held_count()
  claim every other: M.Id {
    result.has(other)
      == ((old self).entry(other) is some(entry) and (other == id or result.has(entry.parent)))
  }

  claim every other: M.Id {
    if result.has(other) { @status(other) is :ruled_out } else { @agrees_on(other, old self) }
  }

  dropped = drop_subtree<M>(edit @entries, edit @ranking, edit @remembered, id, :ruled_out)
  prove every i in 0..dropped.size { (old @ranking).has(dropped[i]) }

  // Without this step, the search reaches its limit for some types of id.
  prove every other in @missing { @entries.has_children(other) } by {
    prove not dropped.has(other)
    children_remain<M>(old @entries, @entries, other)
  }

  dropped
}

// The same for an entry that's waiting, or that hasn't arrived.
pub fn Tree.rule_out_unranked(edit self, id: M.Id) -> List<M.Id> {
  require @status(id) is :waiting | :unknown
  claim @keeps_ranked(old self) and @only_cuts_off(id, old self)
  claim every other: M.Id { @ranking.agrees_on(other, old @ranking) }
  claim every other: M.Id { @is_best(other) or not (old self).is_best(other) }
  claim every other: M.Id {
    result.has(other) == (@status(other) != (old self).status(other))
  }

  if @entries.has(id) { _ = @release_waiting(id) }
  @drop_unknown(id, :ruled_out)
}

// Keeps a ruled-out id from being forgotten.
pub fn Tree.ban(edit self, id: M.Id) {
  require @status(id) is :ruled_out
  claim @is_banned(id) and @only_bans(id, old self)
  claim if (old self).is_banned(id) { identical(self, old self) }

  @remembered.ban(id)
}

// Makes a child of the root the new root. Drops its rivals, and returns their ids.
pub fn Tree.advance_root(edit self, id: M.Id) -> List<M.Id> {
  require @entry(id)?.parent == @root
  claim @root == id and @status(old @root) is :final and @has_paths_of(old self)
  claim @score(id) == (old self).score(id) and @only_settles(old self)
  claim every other: M.Id {
    result.has(other)
      == (other != id
        and (old self).entry(other) is some(entry)
        and (entry.parent == old @root or result.has(entry.parent)))
  }

  claim every other: M.Id {
    if result.has(other) {
      @status(other) is :discarded
    } else {
      other == id or other == old @root or @agrees_on(other, old self)
    }
  }

  spec before = self
  _ = @entries.remove(id)
  former = replace(edit @root, id)
  @ranking.remove(former)
  @remembered.add_old_id(former, :final)
  discarded = discard_children<M>(edit @entries, edit @ranking, edit @remembered, former)
  prove every other: M.Id {
    if @missing.has(other) { not discarded.has(other) and other != former and other != id }
  }

  prove every other: M.Id {
    if before.entries.get(other) is some(entry) and @missing.has(entry.parent) {
      @entries.is_child(other, entry.parent)
    }
  }

  discarded
}

// Removes the waiting entries that match, as if they had never arrived, and returns them.
pub fn Tree.drop_waiting(edit self, matches: fn(EntryOf<M>) -> Bool) -> List<EntryOf<M>> {
  claim @root == old @root and @has_paths_of(old self)
  claim every entry in result {
    identical((old self).entry(entry.id), some(entry)) and @status(entry.id) is :unknown
  }

  claim every id: M.Id {
    @agrees_on(id, old self) or result.any(entry => entry.id == id)
  }

  claim every id: M.Id {
    if (old self).status(id) is :waiting
        and (old self).entry(id) is some(entry)
        and matches(entry) {
      @status(id) is :unknown
    } else {
      @agrees_on(id, old self)
    }
  }

  ids = @entries.ids_where(entry => not @ranking.has(entry.id) and matches(entry))
  var dropped = List<EntryOf<M>>()
  for at, id in ids {
    invariant @root == old @root and @has_paths_of(old self)
    invariant every other: M.Id {
      if ids[..at].has(other) { @status(other) is :unknown } else { @agrees_on(other, old self) }
    }

    invariant if (old self).is_scored() { @is_scored() }

    invariant dropped.size == at
      and every i in 0..at { identical((old self).entry(ids[i]), some(dropped[i])) }

    dropped.push(@release_waiting(id))
  }

  dropped
}

fn Tree.release_waiting(edit self, id: M.Id) -> EntryOf<M> {
  proved require @status(id) is :waiting
  claim @root == old @root and @has_paths_of(old self) and @status(id) is :unknown
  claim identical((old self).entry(id), some(result))
  claim every other: M.Id { other == id or @agrees_on(other, old self) }

  entry = @entries.remove(id) else panic("a waiting entry is held")
  if @entries.has_children(id) { @missing.add(id) }
  if not @entries.has_children(entry.parent) { @missing.swap_remove(entry.parent) }
  entry
}

pub fn Tree.forget_old_ids(edit self, keep: Size) {
  claim identical(self, Tree { ..old self, remembered: @remembered })
  claim @old_id_count() == min((old self).old_id_count(), keep)
  claim every id: M.Id {
    @status(id) == (old self).status(id) or @status(id) is :unknown
  }

  @remembered.forget_old_ids(keep)
}

// Drops all that descend from an entry that's no longer held, and returns their ids.
fn discard_children<M: Machine>(
  edit entries: PoolOf<M>,
  edit ranking: RankingOf<M>,
  edit remembered: Remembered<M.Id>,
  parent: M.Id,
) -> List<M.Id> {
  proved require not entries.has(parent)
  proved require every id: M.Id { not entries.has(id) or remembered.get(id) is none }
  claim every id: M.Id {
    result.has(id)
      == ((old entries).get(id) is some(entry)
        and (entry.parent == parent or result.has(entry.parent)))
  }

  claim entries.arrivals == old entries.arrivals and remembered.has_bans_of(old remembered)
  claim every id: M.Id {
    if result.has(id) {
      not entries.has(id) and not ranking.has(id) and remembered.get(id) == :discarded
    } else {
      entries.agrees_on(id, old entries)
        and ranking.agrees_on(id, old ranking)
        and remembered.get(id) == (old remembered).get(id)
    }
  }

  var discarded = List<M.Id>()
  children = entries.children(parent)
  for at, child in children {
    invariant entries.arrivals == old entries.arrivals and remembered.has_bans_of(old remembered)
    invariant every id: M.Id {
      discarded.has(id)
        == ((old entries).get(id) is some(entry)
          and (children[..at].has(id) or discarded.has(entry.parent)))
    }

    invariant every id: M.Id {
      if discarded.has(id) {
        not entries.has(id) and not ranking.has(id) and remembered.get(id) == :discarded
      } else {
        entries.agrees_on(id, old entries)
          and ranking.agrees_on(id, old ranking)
          and remembered.get(id) == (old remembered).get(id)
      }
    }

    discarded.append(
      drop_subtree<M>(edit entries, edit ranking, edit remembered, child, :discarded)
    )
  }

  discarded
}

// Drops an entry, which needn't have arrived, and its descendants, and returns their ids.
fn drop_subtree<M: Machine>(
  edit entries: PoolOf<M>,
  edit ranking: RankingOf<M>,
  edit remembered: Remembered<M.Id>,
  top: M.Id,
  outcome: Outcome,
) -> List<M.Id> {
  proved require remembered.get(top) is none
  proved require every id: M.Id { not entries.has(id) or remembered.get(id) is none }
  claim (old entries).is_subtree(result, top)
  claim every id: M.Id {
    result.has(id)
      == (id == top or (old entries).get(id) is some(entry) and result.has(entry.parent))
  }

  claim entries.arrivals == old entries.arrivals and remembered.has_bans_of(old remembered)
  claim if (old entries).has(top) { entries.size() < (old entries).size() }
  claim every id: M.Id {
    if result.has(id) {
      not entries.has(id) and not ranking.has(id) and remembered.get(id) == outcome
    } else {
      entries.agrees_on(id, old entries)
        and ranking.agrees_on(id, old ranking)
        and remembered.get(id) == (old remembered).get(id)
    }
  }

  ids = entries.subtree(top)
  for at, member in ids {
    invariant entries.arrivals == old entries.arrivals and remembered.has_bans_of(old remembered)
    invariant if (old entries).has(top) { entries.size() == (old entries).size() - at }
    invariant every id: M.Id {
      if ids[..at].has(id) {
        not entries.has(id) and not ranking.has(id) and remembered.get(id) == outcome
      } else {
        entries.agrees_on(id, old entries)
          and ranking.agrees_on(id, old ranking)
          and remembered.get(id) == (old remembered).get(id)
      }
    }

    _ = entries.remove(member)
    ranking.remove(member)
    remembered.add_old_id(member, outcome)
  }

  ids
}

// Each ranked entry's score is what the machine makes of its parent's.
spec fn extend_scores<M: Machine>(entries: PoolOf<M>, ranking: RankingOf<M>) -> Bool {
  every id: M.Id {
    if ranking.has(id) and entries.get(id) is some(entry) {
      ranking.score(entry.parent) is some(score) and ranking.score(id) == M.score(score, entry.body)
    }
  }
}

proof fn scores_remain<M: Machine>(
  old_entries: PoolOf<M>,
  old_ranking: RankingOf<M>,
  entries: PoolOf<M>,
  ranking: RankingOf<M>,
) {
  require every id: M.Id { ranking.agrees_on(id, old_ranking) }
  require every id: M.Id { not entries.has(id) or entries.agrees_on(id, old_entries) }
  claim if extend_scores<M>(old_entries, old_ranking) { extend_scores<M>(entries, ranking) }
}

proof fn children_remain<M: Machine>(first: PoolOf<M>, second: PoolOf<M>, parent: M.Id) {
  require first.has_children(parent)
  require every id: M.Id {
    not first.is_child(id, parent) or second.agrees_on(id, first)
  }

  claim second.has_children(parent)
}

// Each ranked entry's path is its parent's, followed by the entry. So none is in a cycle.
spec fn extend_paths<Id: Key + Copy + Owned, Body: Equal + Copy + Owned, Score: Key + Ordered + Copy + Owned>(
  entries: Pool<Id, Body>,
  ranking: Ranking<Id, Score>,
  paths: Paths<Id, Body>,
) -> Bool {
  every id: Id {
    if ranking.has(id) and entries.get(id) is some(entry) {
      ranking.has(entry.parent)
        and identical(path_in(paths, id), path_in(paths, entry.parent) + [entry])
    }
  }
}

// No entry is ranked by another's arrival number, or by one that's still to be given out.
spec fn share_arrivals<Id: Key + Copy + Owned, Body: Equal + Copy + Owned, Score: Key + Ordered + Copy + Owned>(
  entries: Pool<Id, Body>,
  ranking: Ranking<Id, Score>,
) -> Bool {
  every id: Id {
    if ranking.arrival(id) is some(arrival) {
      arrival <= entries.arrivals
        and every other: Id { other == id or entries.arrival(other) != arrival }
    }
  }
}

pub spec fn path_in<Id: Key, Body>(paths: Paths<Id, Body>, id: Id) -> [Entry<Id, Body>] {
  paths.get(id) else []
}

pub spec fn Tree.is_scored(self) -> Bool { extend_scores<M>(@entries, @ranking) }

// The entries that lead from the first root to one that's ranked.
pub spec fn Tree.path(self, id: M.Id) -> [EntryOf<M>] { path_in(@paths, id) }

// Whether two trees know the same about an id.
pub spec fn Tree.agrees_on(self, id: M.Id, other: Tree<M>) -> Bool {
  @entries.agrees_on(id, other.entries)
    and @ranking.agrees_on(id, other.ranking)
    and @remembered.get(id) == other.remembered.get(id)
}

// Whether the root is the same, and all that was ranked still is, with the same score and path.
pub spec fn Tree.keeps_ranked(self, earlier: Tree<M>) -> Bool {
  @root == earlier.root and every id: M.Id {
    if earlier.is_ranked(id) {
      @agrees_on(id, earlier) and identical(@path(id), earlier.path(id))
    }
  }
}

// Whether the only change is that some of the root's descendants have been ruled out.
pub spec fn Tree.only_rules_out(self, earlier: Tree<M>) -> Bool {
  @root == earlier.root and @has_paths_of(earlier) and @has_bans_of(earlier) and every id: M.Id {
    @agrees_on(id, earlier) or earlier.status(id) is :rival and @status(id) is :ruled_out
  }
}

// Whether an id is ruled out, and any other that has changed is ruled out under its parent.
pub spec fn Tree.only_cuts_off(self, top: M.Id, earlier: Tree<M>) -> Bool {
  @status(top) is :ruled_out and every id: M.Id {
    id == top
      or @agrees_on(id, earlier)
      or earlier.entry(id) is some(entry)
        and @status(id) is :ruled_out
        and @status(entry.parent) is :ruled_out
  }
}

// Whether the only change, if any, is that a ruled-out id has been banned.
pub spec fn Tree.only_bans(self, banned: M.Id, earlier: Tree<M>) -> Bool {
  @root == earlier.root
    and identical(@entries, earlier.entries)
    and identical(@missing, earlier.missing)
    and identical(@ranking, earlier.ranking)
    and @has_paths_of(earlier)
    and @status(banned) == earlier.status(banned)
    and every id: M.Id {
      id == banned or @remembered.get(id) == earlier.remembered.get(id)
    }
}

// Whether the only change is that some entries have become final, and their rivals are discarded.
pub spec fn Tree.only_settles(self, earlier: Tree<M>) -> Bool {
  opaque
  @has_paths_of(earlier)
    and @has_bans_of(earlier)
    and (@root == earlier.root or earlier.entries.has(@root))
    and @score(@root) == earlier.score(@root)
    and every id: M.Id {
      if earlier.entry(id) is some(entry) {
        match @status(id) {
          :final => @remembered.get(entry.parent) == :final
          :discarded => @remembered.get(entry.parent) is some(:final | :discarded)
          else => @agrees_on(id, earlier)
        }
      } else {
        @status(id) == earlier.status(id)
      }
    }
}

// Whether this has taken in one entry, and kept it or dropped it as its parent dictates.
pub spec fn Tree.has_added(self, added: EntryOf<M>, dropped: [M.Id], earlier: Tree<M>) -> Bool {
  @keeps_ranked(earlier) and match earlier.fate_under(added.parent) {
    some(outcome) => @has_dropped(added.id, dropped, outcome, earlier)
    none => dropped.is_empty() and @has_kept(added, earlier)
  }
}

pub proof fn settling_carries_over<M: Machine>(first: Tree<M>, second: Tree<M>, third: Tree<M>) {
  require second.only_settles(first), third.only_settles(second)
  claim third.only_settles(first)

  prove every id: M.Id {
    if second.remembered.get(id) is some(outcome) { third.remembered.get(id) == outcome }
  }
}

// Whether this holds one more entry, and has dropped none.
pub spec fn Tree.has_kept(self, added: EntryOf<M>, earlier: Tree<M>) -> Bool {
  identical(@entry(added.id), some(added))
    and identical(@remembered, earlier.remembered)
    and every id: M.Id { id == added.id or identical(@entry(id), earlier.entry(id)) }
}

// Whether this has dropped an unknown id and some of its descendants, and nothing else.
pub spec fn Tree.has_dropped(
  self,
  top: M.Id,
  ids: [M.Id],
  outcome: Outcome,
  earlier: Tree<M>,
) -> Bool {
  ids.has(top) and every id: M.Id {
    if ids.has(id) {
      @status(id) == outcome
        and (id == top or earlier.entry(id) is some(held) and ids.has(held.parent))
    } else {
      @agrees_on(id, earlier)
    }
  }
}

// Whether this holds just these entries, and remembers just these ids.
pub spec fn Tree.has_parts(
  self,
  entries: [EntryOf<M>],
  old_ids: [OldId<M.Id>],
  bans: [M.Id],
) -> Bool {
  (every entry in entries { identical(@entry(entry.id), some(entry)) })
    and (every old_id in old_ids { @remembered.get(old_id.id) == old_id.status })
    and (every id: M.Id { @entries.has(id) == entries.any(entry => entry.id == id) })
    and (every id: M.Id { @is_banned(id) == bans.has(id) })
    and every id: M.Id {
      @remembered.is_old_id(id) == old_ids.any(old_id => old_id.id == id)
    }
}

// Whether this is the root or one of its descendants.
pub spec fn Tree.is_ranked(self, id: M.Id) -> Bool { @ranking.has(id) }

pub spec fn Tree.has_paths_of(self, other: Tree<M>) -> Bool { identical(@paths, other.paths) }

pub spec fn Tree.held_count(self) -> Int { @entries.size() }

// Whether an entry can be chosen, and no other that can has a better score.
pub spec fn Tree.is_best(self, id: M.Id) -> Bool { @ranking.is_best(id) }

pub spec fn Tree.knows(self, id: M.Id) -> Bool {
  id == @root or @ranking.has(id) or @entries.has(id) or @remembered.get(id) is not none
}

pub spec fn Tree.knows_all_of(self, earlier: Tree<M>) -> Bool {
  every id: M.Id { @knows(id) or not earlier.knows(id) }
}

pub spec fn Tree.keeps_ruled_out(self, earlier: Tree<M>) -> Bool {
  every id: M.Id {
    @status(id) is :ruled_out or earlier.status(id) is not :ruled_out
  }
}

pub spec fn Tree.old_id_count(self) -> Int { @remembered.old_id_count() }

pub spec fn Tree.is_banned(self, id: M.Id) -> Bool { @remembered.is_banned(id) }

pub spec fn Tree.has_bans_of(self, other: Tree<M>) -> Bool {
  @remembered.has_bans_of(other.remembered)
}
