// The steps by which a Tree ranks or drops an entry with its descendants. They take the tree's
// parts, since its claims don't hold partway through a change.

part of tree

// Ranks an entry whose parent is ranked, and all that were waiting for it.
fn connect<M: Machine>(
  entries: PoolOf<M>,
  edit ranking: RankingOf<M>,
  edit paths: Paths<M.Id, M.Body>,
  top: M.Id,
) {
  proved require entries.get(top) is some(entry)
    and ranking.has(entry.parent)
    and not ranking.has(top)
  proved require every id: M.Id {
    if id != top and entries.get(id) is some(entry) { ranking.has(id) == ranking.has(entry.parent) }
  }

  proved require extend_paths(entries, ranking, paths), share_arrivals(entries, ranking)
  claim every id: M.Id {
    if entries.get(id) is some(entry) { ranking.has(id) == ranking.has(entry.parent) }
  }

  claim every id: M.Id {
    if ranking.has(id) { (old ranking).has(id) or entries.has(id) }
  }

  claim every id: M.Id {
    if (old ranking).has(id) {
      ranking.agrees_on(id, old ranking) and identical(path_in(paths, id), path_in(old paths, id))
    }
  }

  claim extend_paths(entries, ranking, paths), share_arrivals(entries, ranking)
  claim if extend_scores<M>(entries, old ranking) { extend_scores<M>(entries, ranking) }

  ids = entries.subtree(top)
  prove every i in 0..ids.size { not ranking.has(ids[i]) }
  for at, id in ids {
    invariant every other: M.Id {
      ranking.has(other) == ((old ranking).has(other) or ids[..at].has(other))
    }

    invariant every other: M.Id {
      if (old ranking).has(other) {
        ranking.agrees_on(other, old ranking)
          and identical(path_in(paths, other), path_in(old paths, other))
      }
    }

    invariant extend_paths(entries, ranking, paths), share_arrivals(entries, ranking)
    invariant if extend_scores<M>(entries, old ranking) { extend_scores<M>(entries, ranking) }

    prove entries.get(id) is some(entry) and ranking.has(entry.parent) and not ranking.has(id)
    rank<M>(entries, edit ranking, edit paths, id)
  }
}

// Ranks one entry, whose parent is ranked.
fn rank<M: Machine>(
  entries: PoolOf<M>,
  edit ranking: RankingOf<M>,
  edit paths: Paths<M.Id, M.Body>,
  id: M.Id,
) {
  proved require entries.get(id) is some(entry)
    and ranking.has(entry.parent)
    and not ranking.has(id)
  proved require extend_paths(entries, ranking, paths), share_arrivals(entries, ranking)
  claim ranking.has(id)
  claim every other: M.Id {
    other == id
      or ranking.agrees_on(other, old ranking)
        and identical(path_in(paths, other), path_in(old paths, other))
  }

  claim extend_paths(entries, ranking, paths), share_arrivals(entries, ranking)
  claim if extend_scores<M>(entries, old ranking) { extend_scores<M>(entries, ranking) }

  Held { entry, arrival } = entries.held(id)
  parent_score = ranking.score(entry.parent) else panic("a parent is ranked before its children")
  ranking.add(id, M.score(parent_score, entry.body), arrival)
  paths = proof_only(paths.with_entry(id, path_in(paths, entry.parent) + [entry]))
}

// Drops all that descend from an entry that's no longer held, and returns their ids.
fn discard_children<M: Machine>(
  edit entries: PoolOf<M>,
  edit ranking: RankingOf<M>,
  edit remembered: Remembered<M.Id>,
  parent: M.Id,
) -> List<M.Id> {
  proved require not entries.has(parent)
  proved require every id: M.Id { not entries.has(id) or remembered.get(id) is none }

  spec before = old Parts<M> { entries, ranking, remembered }
  claim every id: M.Id {
    result.has(id)
      == ((old entries).get(id) is some(entry)
        and (entry.parent == parent or result.has(entry.parent)))
  }

  claim Parts<M> { entries, ranking, remembered }.only_drops(result, :discarded, before)

  var discarded = List<M.Id>()
  children = entries.children(parent)
  for at, child in children {
    invariant every id: M.Id {
      discarded.has(id)
        == ((old entries).get(id) is some(entry)
          and (children[..at].has(id) or discarded.has(entry.parent)))
    }

    invariant Parts<M> { entries, ranking, remembered }.only_drops(discarded, :discarded, before)

    discarded.append(
      drop_subtree<M>(edit entries, edit ranking, edit remembered, child, :discarded)
    )
  }

  discarded
}

// Drops an entry, which needn't have arrived, and its descendants, and returns their ids.
fn drop_subtree<M: Machine>(
  edit entries: PoolOf<M>,
  edit ranking: RankingOf<M>,
  edit remembered: Remembered<M.Id>,
  top: M.Id,
  outcome: Outcome,
) -> List<M.Id> {
  proved require remembered.get(top) is none
  proved require every id: M.Id { not entries.has(id) or remembered.get(id) is none }

  spec before = old Parts<M> { entries, ranking, remembered }
  claim (old entries).is_subtree(result, top)
  claim every id: M.Id {
    result.has(id)
      == (id == top or (old entries).get(id) is some(entry) and result.has(entry.parent))
  }

  claim if (old entries).has(top) { entries.size() < (old entries).size() }
  claim Parts<M> { entries, ranking, remembered }.only_drops(result, outcome, before)

  ids = entries.subtree(top)
  for at, member in ids {
    invariant if (old entries).has(top) { entries.size() == (old entries).size() - at }
    invariant Parts<M> { entries, ranking, remembered }.only_drops(ids[..at], outcome, before)

    _ = entries.remove(member)
    ranking.remove(member)
    remembered.add_old_id(member, outcome)
  }

  ids
}
