// The state, and the entries that have been applied to it. No other module can change the state.

import ./machine { EntryOf, Machine, attempt, is_reversible, replay, undone }

// An entry that's applied, and what it takes to unwind it.
type Step<M: Machine> { id: M.Id, journal: List<M.Undo> }

// The steps lead from the root to the tip. The root itself can't be unwound.
pub type Branch<M: Machine> {
  pub readonly state: M,
  pub readonly root: M.Id,
  steps: Deque<Step<M>>,
  applied: Set<M.Id>,
  // The state and the root that the branch began with, and all its entries since, even final ones.
  start: ProofOnly<M>,
  first_root: ProofOnly<M.Id>,
  history: ProofOnly<List<EntryOf<M>>>,
}
  claim every pub method {
    if (old self).is_replay() { @is_replay() }
  }

pub fn Branch.new(take state: M, take root: M.Id) -> Branch<M> {
  claim result.is_replay() and identical(result.state, old state) and result.tip() == old root

  Branch {
    start: proof_only(state),
    first_root: proof_only(root),
    history: proof_only([]),
    state,
    root,
    steps: Deque(),
    applied: Set(),
  }
}

pub fn Branch.tip(self) -> M.Id {
  claim if @is_replay() {
    if @history.last() is some(last) { result == last.id } else { result == @first_root }
  }

  if @steps.last() is some(step) { step.id } else { @root }
}

pub fn Branch.has(self, id: M.Id) -> Bool { id == @root or @applied.has(id) }

// The entries after the root, oldest first.
pub fn Branch.ids(self) -> List<M.Id> { @steps.map(step => step.id) }

// Applies a child of the tip. If it fails, nothing has changed.
pub fn Branch.apply(edit self, entry: EntryOf<M>) fails M.Failure {
  require entry.parent == @tip()
  claim if succeeds { @tip() == entry.id }
  claim @has_same_finals(old self)

  var journal = List<M.Undo>()
  @state.apply(entry.body, edit journal) catch reason {
    roll_back(edit @state, journal)
    fail reason
  }

  @steps.push_back(Step { id: entry.id, journal })
  @applied.add(entry.id)
  @history = proof_only(@history + [entry])
}

// Takes the tip off the branch.
pub fn Branch.unwind(edit self) {
  claim @has_same_finals(old self)

  step = @steps.pop_back() else panic("the root is never unwound")
  @applied.swap_remove(step.id)
  roll_back(edit @state, step.journal)
  @history = proof_only(@history[..max(0, @history.size - 1)])
}

// Makes the root's child the root, and drops its undo records.
pub fn Branch.advance_root(edit self) {
  claim @keeps_finals(old self)

  step = @steps.pop_front() else panic("the root never passes the tip")
  @applied.swap_remove(step.id)
  @root = step.id
}

fn roll_back<M: Machine>(edit state: M, take journal: List<M.Undo>) {
  claim identical(state, undone(old state, old journal))

  var rest = take journal
  while rest.pop() is some(record) {
    invariant identical(undone(state, rest), undone(old state, old journal))

    state.undo(record)
  }
}

// Whether the history is the path to the tip, and the state is a replay of it. The second part asks
// nothing of a machine whose `undo` is wrong.
pub spec fn Branch.is_replay(self) -> Bool {
  @is_chain()
    and if is_reversible<M>() {
      identical(replay(@start, @history), some(@state)) and @has_true_journals()
    }
}

// Whether this began as an earlier branch did, and all that was final there is still applied and
// final.
pub spec fn Branch.keeps_finals(self, earlier: Branch<M>) -> Bool {
  count = earlier.final_count()
  identical(@start, earlier.start)
    and @first_root == earlier.first_root
    and if count >= 0 {
      count <= @final_count() and identical(@history[..count], earlier.history[..count])
    }
}

// The same, and nothing more has become final.
pub spec fn Branch.has_same_finals(self, earlier: Branch<M>) -> Bool {
  @keeps_finals(earlier) and @root == earlier.root
}

// Each entry of the history is a child of the one before, and the steps are those after the root.
spec fn Branch.is_chain(self) -> Bool {
  settled = @final_count()
  settled >= 0
    and (if settled == 0 { @root == @first_root } else { @root == @history[settled - 1].id })
    and (@history.size == 0 or @history[0].parent == @first_root)
    and (every i in 1..@history.size { @history[i].parent == @history[i - 1].id })
    and every i in 0..@steps.size { @steps[i].id == @history[settled + i].id }
}

// Each step's journal is the one that its entry writes in a replay.
spec fn Branch.has_true_journals(self) -> Bool {
  settled = @final_count()
  settled >= 0 and every i in 0..@steps.size {
    replay(@start, @history[..settled + i]) is some(before)
      and identical(@steps[i].journal, attempt(before, @history[settled + i].body).journal)
  }
}

spec fn Branch.final_count(self) -> Int { @history.size - @steps.size }
