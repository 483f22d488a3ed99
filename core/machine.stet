// What the package needs from its user: entries, and a state that can apply and undo them.

// One entry of a log. Its id has to stand for its parent and its body too, as a hash does.
pub data Entry<Id, Body> { id: Id, parent: Id, body: Body }

// A state that entries change reversibly. No member may use a port, so an entry's verdict depends
// only on the branch that it's on, and a failure is never worth retrying.
pub trait Machine: Owned {
  type Id: Key + Copy + Owned
  type Body: Equal + Owned
  type Item: Key + Copy + Owned
  type Score: Key + Ordered + Copy + Owned
  type Undo: Owned
  type Failure

  // Scores the branch that ends with an entry, from the score of the one that ends with its parent.
  // Higher is better. This sees entries that `apply` hasn't checked yet.
  score(parent: Self.Score, body: Self.Body) -> Self.Score uses nothing

  // The things in an entry, such as transactions or their ids, that have to be submitted again if
  // the entry is unwound.
  items(body: Self.Body) -> List<Self.Item> uses nothing

  // Changes the state as an entry says, and pushes a record to the journal for each change that it
  // makes. It may fail at any point, and what it has recorded by then is undone.
  apply(edit self, body: Self.Body, edit journal: List<Self.Undo>) fails Self.Failure uses nothing

  // Reverses one change exactly. Records come back newest first.
  undo(edit self, take record: Self.Undo) uses nothing
}

pub type EntryOf<M: Machine> = Entry<M.Id, M.Body>
