// What the package needs from its user: entries, and a state that can apply and undo them.

// One entry of a log. Its id has to stand for its parent and its body too, as a hash does.
pub data Entry<Id, Body> { id: Id, parent: Id, body: Body }

// A state that entries change reversibly. No member may use a port, so an entry's verdict depends
// only on the branch that it's on, and a failure is never worth retrying.
pub trait Machine: Copy + Owned {
  type Id: Key + Copy + Owned
  type Body: Equal + Copy + Owned
  type Item: Key + Copy + Owned
  type Score: Key + Ordered + Copy + Owned
  type Undo: Copy + Owned
  type Failure

  // Scores the branch that ends with an entry, from the score of the one that ends with its parent.
  // Higher is better. This sees entries that `apply` hasn't checked yet.
  score(parent: Self.Score, body: Self.Body) -> Self.Score uses nothing

  // The things in an entry, such as transactions or their ids, that have to be submitted again if
  // the entry is unwound.
  items(body: Self.Body) -> List<Self.Item> uses nothing

  // Changes the state as an entry says, and pushes a record to the journal for each change that it
  // makes. It may fail at any point, and what it has recorded by then is undone.
  apply(edit self, body: Self.Body, edit journal: List<Self.Undo>) fails Self.Failure uses nothing

  // Reverses one change exactly. Records come back newest first.
  undo(edit self, take record: Self.Undo) uses nothing
}

// An entry with a machine's types of id and body.
pub type EntryOf<M: Machine> = Entry<M.Id, M.Body>

// The claims are written in terms of these definitions, which no code calls.

// What `apply` leaves behind, whether or not it fails.
pub data Attempt<M: Machine> { state: M, journal: List<M.Undo>, is_valid: Bool }

pub fn attempt<M: Machine>(before: M, body: M.Body) -> Attempt<M> {
  var state = copy before, journal = List<M.Undo>()
  state.apply(body, edit journal) catch _ { return Attempt { state, journal, is_valid: false } }
  Attempt { state, journal, is_valid: true }
}

pub fn undone_once<M: Machine>(after: M, record: M.Undo) -> M {
  var state = copy after
  state.undo(record)
  state
}

// The state after undoing a journal's records, newest first.
pub spec fn undone<M: Machine>(after: M, journal: [M.Undo]) -> M {
  record = journal.last() else return after
  undone(undone_once(after, record), journal[..journal.size - 1])
}

// The user's side of the bargain: undoing a journal restores the state, even if `apply` failed.
pub spec fn is_reversible<M: Machine>() -> Bool {
  every state: M, body: M.Body {
    identical(undone(attempt(state, body).state, attempt(state, body).journal), state)
  }
}

// The state after applying entries in order, or none if one of them fails.
pub spec fn replay<M: Machine>(start: M, entries: [EntryOf<M>]) -> M? {
  last = entries.last() else return start
  outcome = attempt(try replay(start, entries[..entries.size - 1]), last.body)
  if outcome.is_valid { outcome.state } else { none }
}

// An entry's items. To a proof, this is none if the machine's `items` doesn't return.
pub fn items_in<M: Machine>(entry: EntryOf<M>) -> List<M.Item>? { M.items(entry.body) }

// How many times some entries have an item.
pub spec fn copies_in<M: Machine>(entries: [EntryOf<M>], item: M.Item) -> Int {
  entries.sum(entry => (items_in<M>(entry) else []).count_of(item))
}
