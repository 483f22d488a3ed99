// The entries that could be chosen as the tip, in order of their branches' scores.

import sorted { SortedMap }

// A score, and then the arrival number negated, so that the earlier of two equals ranks higher.
type Rank<Score> = (Score, Int)

pub type Ranking<Id: Key + Copy + Owned, Score: Key + Ordered + Copy + Owned> {
  ranks: Map<Id, Rank<Score>>,
  by_rank: SortedMap<Rank<Score>, Id>,
}
  claim @by_rank.is_valid() and @by_rank.size == @ranks.size
  claim every id, rank in @ranks { @by_rank.get(rank) == id }
  claim every entry in @by_rank.entries() { @ranks.get(entry.value) == entry.key }

pub fn Ranking.new() -> Ranking<Id, Score> { Ranking { ranks: Map(), by_rank: SortedMap.new() } }

pub fn Ranking.size(self) -> Size { @ranks.size }

pub fn Ranking.has(self, id: Id) -> Bool { @ranks.has(id) }

pub fn Ranking.score(self, id: Id) -> Score? { (try @ranks.get(id)).0 }

// No two entries may have the same arrival number.
internal fn Ranking.add(edit self, id: Id, take score: Score, arrival: Size) {
  require not @has(id)
  proved require every other: Id { @arrival(other) != arrival }
  claim never panics
  claim @score(id) == old score and @arrival(id) == arrival
  claim every other: Id { other == id or @agrees_on(other, old self) }

  rank = (score, -arrival)
  prove if @by_rank.get(rank) is some(other) { @arrival(other) == arrival }
  @ranks[id] = rank
  _ = @by_rank.put(rank, id)
}

pub fn Ranking.remove(edit self, id: Id) {
  claim @score(id) is none
  claim every other: Id { other == id or @agrees_on(other, old self) }

  if @ranks.swap_remove(id) is some(rank) { _ = @by_rank.remove(rank) }
}

// Returns the entry with the best score. A tie goes to the incumbent, if it's still ranked, and
// otherwise to the earliest arrival.
pub fn Ranking.best(self, incumbent: Id) -> Id? {
  claim (result is none) == @ranks.is_empty()
  claim if result is some(id) { @is_best(id) }
  claim if @is_best(incumbent) { result == incumbent }

  top = try @by_rank.last()
  if @score(incumbent) == top.key.0 { incumbent } else { top.value }
}

// Whether an entry is ranked, and none has a better score.
pub spec fn Ranking.is_best(self, id: Id) -> Bool {
  @ranks.get(id) is some(own) and every _, rank in @ranks { rank.0 <= own.0 }
}

pub spec fn Ranking.ids(self) -> [Id] { @ranks.keys() }

pub spec fn Ranking.arrival(self, id: Id) -> Int? { -(try @ranks.get(id)).1 }

pub spec fn Ranking.agrees_on(self, id: Id, other: Ranking<Id, Score>) -> Bool {
  @ranks.get(id) == other.ranks.get(id)
}
