// The definitions and lemmas behind Tree's claims. No code calls them.

part of tree

// What holds among a tree's parts.

// The parts that change when entries are dropped.
spec data Parts<M: Machine> {
  entries: PoolOf<M>,
  ranking: RankingOf<M>,
  remembered: Remembered<M.Id>,
}

// Whether the only change is that these ids have been dropped, with this outcome.
spec fn Parts.only_drops(self, ids: [M.Id], outcome: Outcome, earlier: Parts<M>) -> Bool {
  @entries.arrivals == earlier.entries.arrivals
    and @remembered.has_bans_of(earlier.remembered)
    and every id: M.Id {
      if ids.has(id) {
        not @entries.has(id) and not @ranking.has(id) and @remembered.get(id) == outcome
      } else {
        @entries.agrees_on(id, earlier.entries)
          and @ranking.agrees_on(id, earlier.ranking)
          and @remembered.get(id) == earlier.remembered.get(id)
      }
    }
}

pub spec fn path_in<Id: Key, Body>(paths: Paths<Id, Body>, id: Id) -> [Entry<Id, Body>] {
  paths.get(id) else []
}

// Each ranked entry's path is its parent's, followed by the entry. So none is in a cycle.
spec fn extend_paths<Id: Key + Copy + Owned, Body: Equal + Copy + Owned, Score: Key + Ordered + Copy + Owned>(
  entries: Pool<Id, Body>,
  ranking: Ranking<Id, Score>,
  paths: Paths<Id, Body>,
) -> Bool {
  every id: Id {
    if ranking.has(id) and entries.get(id) is some(entry) {
      ranking.has(entry.parent)
        and identical(path_in(paths, id), path_in(paths, entry.parent) + [entry])
    }
  }
}

// Each ranked entry's score is what the machine makes of its parent's.
spec fn extend_scores<M: Machine>(entries: PoolOf<M>, ranking: RankingOf<M>) -> Bool {
  every id: M.Id {
    if ranking.has(id) and entries.get(id) is some(entry) {
      ranking.score(entry.parent) is some(score) and ranking.score(id) == M.score(score, entry.body)
    }
  }
}

// No entry is ranked by another's arrival number, or by one that's still to be given out.
spec fn share_arrivals<Id: Key + Copy + Owned, Body: Equal + Copy + Owned, Score: Key + Ordered + Copy + Owned>(
  entries: Pool<Id, Body>,
  ranking: Ranking<Id, Score>,
) -> Bool {
  every id: Id {
    if ranking.arrival(id) is some(arrival) {
      arrival <= entries.arrivals
        and every other: Id { other == id or entries.arrival(other) != arrival }
    }
  }
}

// What one tree holds.

pub spec fn Tree.is_scored(self) -> Bool { extend_scores<M>(@entries, @ranking) }

// Whether this is the root or one of its descendants.
pub spec fn Tree.is_ranked(self, id: M.Id) -> Bool { @ranking.has(id) }

// Whether an entry can be chosen, and no other that can has a better score.
pub spec fn Tree.is_best(self, id: M.Id) -> Bool { @ranking.is_best(id) }

// The entries that lead from the first root to one that's ranked.
pub spec fn Tree.path(self, id: M.Id) -> [EntryOf<M>] { path_in(@paths, id) }

pub spec fn Tree.is_banned(self, id: M.Id) -> Bool { @remembered.is_banned(id) }

pub spec fn Tree.held_count(self) -> Int { @entries.size() }

pub spec fn Tree.old_id_count(self) -> Int { @remembered.old_id_count() }

// Whether this holds just these entries, and remembers just these ids.
pub spec fn Tree.has_parts(
  self,
  entries: [EntryOf<M>],
  old_ids: [OldId<M.Id>],
  bans: [M.Id],
) -> Bool {
  (every entry in entries { identical(@entry(entry.id), some(entry)) })
    and (every old_id in old_ids { @remembered.get(old_id.id) == old_id.status })
    and (every id: M.Id { @entries.has(id) == entries.any(entry => entry.id == id) })
    and (every id: M.Id { @is_banned(id) == bans.has(id) })
    and every id: M.Id {
      @remembered.is_old_id(id) == old_ids.any(old_id => old_id.id == id)
    }
}

// What two trees have in common.

// Whether two trees know the same about an id.
pub spec fn Tree.agrees_on(self, id: M.Id, other: Tree<M>) -> Bool {
  @entries.agrees_on(id, other.entries)
    and @ranking.agrees_on(id, other.ranking)
    and @remembered.get(id) == other.remembered.get(id)
}

pub spec fn Tree.has_paths_of(self, other: Tree<M>) -> Bool { identical(@paths, other.paths) }

pub spec fn Tree.has_bans_of(self, other: Tree<M>) -> Bool {
  @remembered.has_bans_of(other.remembered)
}

pub spec fn Tree.knows_all_of(self, earlier: Tree<M>) -> Bool {
  every id: M.Id {
    @status(id) is not :unknown or earlier.status(id) is :unknown
  }
}

// Whether the root is the same, and all that was ranked still is, with the same score and path.
pub spec fn Tree.keeps_ranked(self, earlier: Tree<M>) -> Bool {
  @root == earlier.root and every id: M.Id {
    if earlier.is_ranked(id) {
      @agrees_on(id, earlier) and identical(@path(id), earlier.path(id))
    }
  }
}

pub spec fn Tree.keeps_ruled_out(self, earlier: Tree<M>) -> Bool {
  every id: M.Id {
    @status(id) is :ruled_out or earlier.status(id) is not :ruled_out
  }
}

// How a tree differs from an earlier one.

// Whether this has taken in one entry, and kept it or dropped it as its parent dictates.
pub spec fn Tree.has_added(self, added: EntryOf<M>, dropped: [M.Id], earlier: Tree<M>) -> Bool {
  @keeps_ranked(earlier) and match earlier.fate_under(added.parent) {
    some(outcome) => @has_dropped_unknown(added.id, dropped, outcome, earlier)
    none => dropped.is_empty() and @holds_one_more(added, earlier)
  }
}

// Whether this holds one more entry, and has dropped none.
pub spec fn Tree.holds_one_more(self, added: EntryOf<M>, earlier: Tree<M>) -> Bool {
  identical(@entry(added.id), some(added))
    and identical(@remembered, earlier.remembered)
    and every id: M.Id { id == added.id or identical(@entry(id), earlier.entry(id)) }
}

// Whether this has dropped an unknown id and some of its descendants, and nothing else.
pub spec fn Tree.has_dropped_unknown(
  self,
  top: M.Id,
  ids: [M.Id],
  outcome: Outcome,
  earlier: Tree<M>,
) -> Bool {
  ids.has(top) and every id: M.Id {
    if ids.has(id) {
      @status(id) == outcome
        and (id == top or earlier.entry(id) is some(held) and ids.has(held.parent))
    } else {
      @agrees_on(id, earlier)
    }
  }
}

// Whether the only change is that some of the root's descendants have been ruled out.
pub spec fn Tree.only_rules_out(self, earlier: Tree<M>) -> Bool {
  @root == earlier.root and @has_paths_of(earlier) and @has_bans_of(earlier) and every id: M.Id {
    @agrees_on(id, earlier) or earlier.status(id) is :rival and @status(id) is :ruled_out
  }
}

// Whether an id is ruled out, and any other that has changed is ruled out under its parent.
pub spec fn Tree.only_cuts_off(self, top: M.Id, earlier: Tree<M>) -> Bool {
  @status(top) is :ruled_out and every id: M.Id {
    id == top
      or @agrees_on(id, earlier)
      or earlier.entry(id) is some(entry)
        and @status(id) is :ruled_out
        and @status(entry.parent) is :ruled_out
  }
}

// Whether the only change, if any, is that a ruled-out id has been banned.
pub spec fn Tree.only_bans(self, banned: M.Id, earlier: Tree<M>) -> Bool {
  @root == earlier.root
    and identical(@entries, earlier.entries)
    and identical(@missing, earlier.missing)
    and identical(@ranking, earlier.ranking)
    and @has_paths_of(earlier)
    and @status(banned) == earlier.status(banned)
    and every id: M.Id {
      id == banned or @remembered.get(id) == earlier.remembered.get(id)
    }
}

// Whether the only change is that some entries have become final, and their rivals are discarded.
pub spec fn Tree.only_settles(self, earlier: Tree<M>) -> Bool {
  opaque
  @has_paths_of(earlier)
    and @has_bans_of(earlier)
    and (@root == earlier.root or earlier.entries.has(@root))
    and @score(@root) == earlier.score(@root)
    and every id: M.Id {
      if earlier.entry(id) is some(entry) {
        match @status(id) {
          :final => @remembered.get(entry.parent) == :final
          :discarded => @remembered.get(entry.parent) is some(:final | :discarded)
          else => @agrees_on(id, earlier)
        }
      } else {
        @status(id) == earlier.status(id)
      }
    }
}

// The lemmas.

proof fn scores_remain<M: Machine>(
  old_entries: PoolOf<M>,
  old_ranking: RankingOf<M>,
  entries: PoolOf<M>,
  ranking: RankingOf<M>,
) {
  require every id: M.Id { ranking.agrees_on(id, old_ranking) }
  require every id: M.Id { not entries.has(id) or entries.agrees_on(id, old_entries) }
  claim if extend_scores<M>(old_entries, old_ranking) { extend_scores<M>(entries, ranking) }
}

proof fn children_remain<M: Machine>(first: PoolOf<M>, second: PoolOf<M>, parent: M.Id) {
  require first.has_children(parent)
  require every id: M.Id {
    not first.is_child(id, parent) or second.agrees_on(id, first)
  }

  claim second.has_children(parent)
}

pub proof fn settling_carries_over<M: Machine>(first: Tree<M>, second: Tree<M>, third: Tree<M>) {
  require second.only_settles(first), third.only_settles(second)
  claim third.only_settles(first)

  prove every id: M.Id {
    if second.remembered.get(id) is some(outcome) { third.remembered.get(id) == outcome }
  }
}
