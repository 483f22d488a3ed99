// Keeps a state on the best of several competing histories.
//
// Entries name their parents, so they form a tree. A Follower applies the branch that scores best,
// and unwinds it again when another takes the lead.

pub module

import ./core/branch { Branch }
import ./core/change { Draft }
import ./core/machine
import ./core/tree { Tree }

pub trait Machine = machine.Machine
pub type Entry<Id, Body> = machine.Entry<Id, Body>
pub type Status = tree.Status
pub type Change<Id, Item, Reason> = change.Change<Id, Item, Reason>
pub type Rejection<Id, Reason> = change.Rejection<Id, Reason>

// A different entry with this id is already held. Ignoring one of the two would hide a fork.
pub data Conflict<Id> { id: Id }

pub type Follower<M: Machine> { tree: Tree<M>, branch: Branch<M> }

// Starts from an entry that's final, given the state and the score after it. That may be the start
// of the log, or a snapshot.
pub fn Follower.new(take state: M, root: M.Id, take score: M.Score) -> Follower<M> {
  Follower { tree: Tree<M>.new(root, score), branch: Branch.new(state, root) }
}

// The state after the chosen branch.
pub fn Follower.state(self) -> read M { @branch.state }

// The last entry of the chosen branch.
pub fn Follower.tip(self) -> M.Id { @branch.tip() }

// The chosen branch's score.
pub fn Follower.score(self) -> M.Score {
  @tree.score(@tip()) else panic("the tip is always ranked")
}

// The entries of the chosen branch that aren't final, oldest first.
pub fn Follower.chosen(self) -> List<M.Id> { @branch.ids() }

pub fn Follower.status(self, id: M.Id) -> Status {
  status = @tree.status(id)
  if status is :rival and @branch.has(id) { :chosen } else { status }
}

// Returns an entry that's waiting, chosen or a rival. The others aren't kept.
pub fn Follower.entry(self, id: M.Id) -> read Entry<M.Id, M.Body>? { @tree.entry(id) }

// The ids that waiting entries name as their parents, and that haven't arrived, in no particular
// order. These are the entries to fetch next.
pub fn Follower.missing(self) -> List<M.Id> { @tree.missing_parents() }

// Takes in an entry, and moves to the best valid branch. If the entry's ancestors haven't all
// arrived, it waits for them. Adding an entry again changes nothing.
pub fn Follower.add(edit self, take entry: Entry<M.Id, M.Body>) -> Change<M.Id, M.Item, M.Failure>
    fails Conflict<M.Id> {
  if @tree.entry(entry.id) is some(held) and held != entry { fail Conflict { id: entry.id } }
  if @tree.status(entry.id) is not :unknown { return Change {} }

  var report = Draft<M.Id, M.Item, M.Failure>.new()
  report.ruled_out = @tree.add(entry)
  @choose(@tip(), edit report)
  report.finish()
}

// Tries the branches from the best down, until one applies. Each failure drops an entry, and the
// root can't fail.
fn Follower.choose(edit self, take incumbent: M.Id, edit report: Draft<M.Id, M.Item, M.Failure>) {
  while not @move_to(@tree.best(incumbent), edit report) {}
}

// Makes the target the tip. If an entry on the way fails, this rules it out, stops at its parent
// and returns false.
fn Follower.move_to(
  edit self,
  take target: M.Id,
  edit report: Draft<M.Id, M.Item, M.Failure>,
) -> Bool {
  var fork = take target, path = List<M.Id>()
  while not @branch.has(fork) {
    path.push(fork)
    fork = @tree.held(fork).parent
  }

  while @tip() != fork {
    report.note_unwound(@tip(), M.items(@tree.held(@tip()).body))
    @branch.unwind()
  }

  for id in reverse path {
    entry = @tree.held(id)
    @branch.apply(entry) catch reason {
      report.rejected.push(Rejection { id, reason })
      report.ruled_out.append(@tree.rule_out(id))
      return false
    }

    report.note_applied(id, M.items(entry.body))
  }

  true
}
