// The state, and the entries that have been applied to it. No other module can change the state.

import ./machine { EntryOf, Machine }

// An entry that's applied, and what it takes to unwind it.
type Step<M: Machine> { id: M.Id, journal: List<M.Undo> }

// The steps lead from the root to the tip. The root itself can't be unwound.
pub type Branch<M: Machine> {
  pub readonly state: M,
  pub readonly root: M.Id,
  steps: Deque<Step<M>>,
  applied: Set<M.Id>,
}

pub fn Branch.new(take state: M, take root: M.Id) -> Branch<M> {
  Branch { state, root, steps: Deque(), applied: Set() }
}

pub fn Branch.tip(self) -> M.Id {
  if @steps.last() is some(step) { step.id } else { @root }
}

pub fn Branch.has(self, id: M.Id) -> Bool { id == @root or @applied.has(id) }

// The entries after the root, oldest first.
pub fn Branch.ids(self) -> List<M.Id> { @steps.map(step => step.id) }

// Applies a child of the tip. If it fails, nothing has changed.
pub fn Branch.apply(edit self, entry: EntryOf<M>) fails M.Failure {
  require entry.parent == @tip()
  claim if succeeds { @tip() == entry.id }

  var journal = List<M.Undo>()
  @state.apply(entry.body, edit journal) catch reason {
    roll_back(edit @state, journal)
    fail reason
  }

  @steps.push_back(Step { id: entry.id, journal })
  @applied.add(entry.id)
}

// Takes the tip off the branch.
pub fn Branch.unwind(edit self) {
  step = @steps.pop_back() else panic("the root is never unwound")
  @applied.swap_remove(step.id)
  roll_back(edit @state, step.journal)
}

// Makes the root's child the root, and drops its undo records.
pub fn Branch.advance_root(edit self) {
  step = @steps.pop_front() else panic("the root never passes the tip")
  @applied.swap_remove(step.id)
  @root = step.id
}

fn roll_back<M: Machine>(edit state: M, take journal: List<M.Undo>) {
  var rest = take journal
  while rest.pop() is some(record) { state.undo(record) }
}
