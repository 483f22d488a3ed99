// The state, and the entries that have been applied to it. No other module can change the state.

import ./machine { EntryOf, Machine, attempt, is_reversible, replay, undone }

// An entry that's applied, and what it takes to unwind it.
pub type Step<M: Machine> { id: M.Id, journal: List<M.Undo> }

// The steps lead from the root to the tip. The root itself can't be unwound.
pub type Branch<M: Machine> {
  pub readonly state: M,
  pub readonly root: M.Id,
  pub readonly steps: Deque<Step<M>>,
  applied: Set<M.Id>,
  // The state and the root that the branch began with, and all its entries since, even final ones.
  pub readonly start: ProofOnly<M>,
  first_root: ProofOnly<M.Id>,
  pub readonly history: ProofOnly<List<EntryOf<M>>>,
}
  // Each entry of the history is a child of the one before.
  claim @history.size == 0 or @history[0].parent == @first_root
  claim every i in 1..@history.size { @history[i].parent == @history[i - 1].id }
  // There's a step for each entry after the root, and no other undo records are kept.
  claim @steps.size <= @history.size
  claim if @steps.size == @history.size {
    @root == @first_root
  } else {
    @root == @history[@history.size - @steps.size - 1].id
  }
  claim every i in 0..@steps.size { @steps[i].id == @history[@history.size - @steps.size + i].id }
  // `applied` has just their ids.
  claim every i in @history.size - @steps.size..@history.size { @applied.has(@history[i].id) }
  claim every id in @applied {
    any i in @history.size - @steps.size..@history.size { @history[i].id == id }
  }
  claim every j in @history.size - @steps.size..@history.size {
    every i in @history.size - @steps.size..j { @history[i].id != @history[j].id }
  }
  claim every pub method {
    if (old self).is_replay() { @is_replay() }
  }

pub fn Branch.new(take state: M, take root: M.Id) -> Branch<M> {
  claim result.is_replay() and identical(result.state, old state) and result.tip() == old root
  claim result.history.size == 0 and identical(result.start, old state)

  Branch {
    start: proof_only(state),
    first_root: proof_only(root),
    history: proof_only([]),
    state,
    root,
    steps: Deque(),
    applied: Set(),
  }
}

pub fn Branch.tip(self) -> M.Id {
  claim if @history.last() is some(last) { result == last.id } else { result == @first_root }

  if @steps.last() is some(step) { step.id } else { @root }
}

pub fn Branch.has(self, id: M.Id) -> Bool { id == @root or @applied.has(id) }

// The entries after the root, oldest first.
pub fn Branch.ids(self) -> List<M.Id> {
  claim result == @history[@final_count()..].map(entry => entry.id)

  @steps.map(step => step.id)
}

// A copy of the state as it was just after the root.
pub fn Branch.state_at_root(self) -> M {
  claim if is_reversible<M>() and @is_replay() {
    identical(replay(@start, @history[..@final_count()]), some(result))
  }

  var state = copy @state
  for at in reverse 0..@steps.size {
    invariant if is_reversible<M>() and @is_replay() {
      identical(replay(@start, @history[..@final_count() + at]), some(state))
    }

    roll_back(edit state, @steps[at].journal)
  }

  state
}

// Applies a child of the tip. If it fails, nothing has changed.
pub fn Branch.apply(edit self, entry: EntryOf<M>) fails M.Failure {
  require entry.parent == @tip() and not @has(entry.id)
  claim identical(@history, if succeeds { old @history + [entry] } else { old @history })
  claim if succeeds { @tip() == entry.id }
  claim @has_same_finals(old self)

  var journal = List<M.Undo>()
  @state.apply(entry.body, edit journal) catch reason {
    roll_back(edit @state, journal)
    fail reason
  }

  @steps.push_back(Step { id: entry.id, journal })
  @applied.add(entry.id)
  @history = proof_only(@history + [entry])
}

// Takes the tip off the branch.
pub fn Branch.unwind(edit self) {
  claim identical(@history, (old @history)[..old @history.size - 1])
  claim @has_same_finals(old self)
  claim @keeps_all_but((old self).tip(), old self)

  step = @steps.pop_back() else panic("the root is never unwound")
  @applied.swap_remove(step.id)
  roll_back(edit @state, step.journal)
  @history = proof_only(@history[..@history.size - 1])
}

// Makes the root's child the root, and drops its undo records.
pub fn Branch.advance_root(edit self) {
  claim identical(@history, old @history) and @final_count() == (old self).final_count() + 1
  claim @keeps_finals(old self)
  claim @keeps_all_but(old @root, old self)

  step = @steps.pop_front() else panic("the root never passes the tip")
  @applied.swap_remove(step.id)
  @root = step.id
}

fn roll_back<M: Machine>(edit state: M, take journal: List<M.Undo>) {
  claim identical(state, undone(old state, old journal))

  var rest = take journal
  while rest.pop() is some(record) {
    invariant identical(undone(state, rest), undone(old state, old journal))

    state.undo(record)
  }
}

// Whether the state is a replay of the history. That asks nothing of a machine whose `undo` is
// wrong.
pub spec fn Branch.is_replay(self) -> Bool {
  if is_reversible<M>() {
    identical(replay(@start, @history), some(@state)) and @has_true_journals()
  }
}

// Whether this began as an earlier branch did, and all that was final there is still applied and
// final.
pub spec fn Branch.keeps_finals(self, earlier: Branch<M>) -> Bool {
  count = earlier.final_count()
  identical(@start, earlier.start)
    and @first_root == earlier.first_root
    and count <= @final_count()
    and identical(@history[..count], earlier.history[..count])
}

// The same, and nothing more has become final.
pub spec fn Branch.has_same_finals(self, earlier: Branch<M>) -> Bool {
  @keeps_finals(earlier) and @root == earlier.root and @final_count() == earlier.final_count()
}

pub spec fn Branch.keeps_all_but(self, gone: M.Id, earlier: Branch<M>) -> Bool {
  every id: M.Id {
    if earlier.has(id) and id != gone { @has(id) }
  }
}

// Each step's journal is the one that its entry writes in a replay.
spec fn Branch.has_true_journals(self) -> Bool {
  settled = @final_count()
  every i in 0..@steps.size {
    replay(@start, @history[..settled + i]) is some(before)
      and identical(@steps[i].journal, attempt(before, @history[settled + i].body).journal)
  }
}

pub spec fn Branch.final_count(self) -> Int { @history.size - @steps.size }
