// A slow follower that's written from the spec, and calls nothing of the package's. It never
// unwinds or discards anything, and judges each branch by replaying it from the start.

import forkchoice { BadCheckpoint, Checkpoint, Entry }
import ./typist { Line, Typist }

pub data Model {
  // In order of arrival.
  entries: List<Entry<Text, Line>> = [],
  final: Text = "root",
  tip: Text = "root",
  // The ids that the caller has ruled out.
  bans: List<Text> = [],
}

pub fn Model.has(self, id: Str) -> Bool { id == "root" or @entries.any(one => one.id == id) }

// The entries from the start of the log to this one, or none if some are missing.
pub fn Model.history(self, id: Str) -> List<Entry<Text, Line>>? {
  var history = List<Entry<Text, Line>>(), at: Text = id
  while at != "root" {
    if history.size > @entries.size { return none }
    found = try @entries.first_where(one => one.id == at)
    history.insert(0, found)
    at = found.parent
  }

  history
}

pub fn Model.path(self, id: Str) -> List<Text> { (@history(id) else []).map(one => one.id) }

pub fn Model.is_at_or_after(self, id: Str, ancestor: Str) -> Bool {
  @history(id) is not none and (ancestor == "root" or @path(id).any(one => one == ancestor))
}

// What has been typed after this entry, or none if its branch is incomplete or invalid.
pub fn Model.replay(self, id: Str) -> Text? {
  typed = (try @history(id)).map(one => one.body.text).join("")
  (_, after_x) = typed.cut('x')
  if typed.has('!') or (after_x else "").has('?') { none } else { typed }
}

pub fn Model.score(self, id: Str) -> Int { (@history(id) else []).sum(one => one.body.weight) }

// Whether the caller has ruled out this id, or one of the ancestors that it's known to have.
pub fn Model.is_at_or_after_a_ban(self, id: Str) -> Bool {
  var at: Text = id
  for _ in 0..=@entries.size {
    if @bans.has(at) { return true }
    at = @entries.first_where(one => one.id == at)?.parent else return false
  }

  false
}

pub fn Model.can_choose(self, id: Str) -> Bool {
  @is_at_or_after(id, @final) and @replay(id) is not none and not @is_at_or_after_a_ban(id)
}

pub fn Model.add(edit self, entry: Entry<Text, Line>) {
  if not @has(entry.id) { @entries.push(entry) }
  @choose()
}

pub fn Model.finalize(edit self, id: Str) {
  if @can_choose(id) { @final = id }
  @choose()
}

// This leaves alone an entry that's final, or that competes with one.
pub fn Model.rule_out(edit self, id: Str) {
  if @history(id) is none or (id != @final and @is_at_or_after(id, @final)) { @bans.push(id) }
  @tip = @path(@tip).last_where(one => not @is_at_or_after_a_ban(one)) else "root"
  @choose(next_in_line: copy @final)
}

pub fn Model.drop_waiting(edit self, id: Str) {
  if @history(id) is none and not @is_at_or_after_a_ban(id) { @entries.retain(one => one.id != id) }
}

// What's left of the saved branch is the current one, and then the best is chosen as usual.
pub fn Model.resume(edit self) {
  @tip = @path(@tip).last_where(id => @replay(id) is not none) else "root"
  @choose()
}

// Each refusal that would be right for a checkpoint whose final entry is "root".
pub fn refusals(saved: Checkpoint<Typist>) -> List<BadCheckpoint<Text>> {
  old_ids = saved.old_ids.map(one => one.id) + saved.bans
  ids = saved.entries.map(one => one.id) + old_ids + [saved.last_final]
  repeated = ids.filter(id => ids.count(other => other == id) > 1)
  if not repeated.is_empty() { return repeated.map(id => :repeated_id(id)) }

  late = saved.entries.filter(one => old_ids.has(one.parent))
  if not late.is_empty() { return late.map(one => :old_parent(one.id)) }

  model = Model { entries: saved.entries }
  if model.history(saved.tip) is none { [:unconnected_tip(saved.tip)] } else { [] }
}

// Ties go to the tip, then to the one that's next in line, and then by arrival.
fn Model.choose(edit self, next_in_line: Str = "root") {
  var ids: List<Text> = [@tip, next_in_line]
  ids.append(@entries.map(one => one.id))
  var best: Text? = none
  for id in ids {
    if @can_choose(id) and (best is none or best is some(leader) and @score(id) > @score(leader)) {
      best = id
    }
  }

  @tip = best else panic("the final entry can always be chosen")
}
