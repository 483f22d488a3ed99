// Peers needn't keep to the rule that an id stands for one entry, and once an id is forgotten the
// follower can't tell. The model assumes that rule, so these tests judge a follower only by what it
// accepted and what it reported.

import forkchoice { Checkpoint, Entry, Follower, OldId, Outcome }
import random
import ./model { Model, refusals }
import ./typist { Line, Report, Typist, entry, following }

const ids: List<Text> = ["root", "a", "b", "c", "d", "e", "f"]
const texts: List<Text> = ["", "p", "q", "pq", "qq", "p!"]

// A follower, and a caller's own records of it, which are kept from its reports alone.
type Audit {
  follower: Follower<Typist> = following([]),
  // The latest entry that was accepted under each id.
  accepted: Map<Text, Entry<Text, Line>> = Map(),
  finals: List<Entry<Text, Line>> = [],
  chosen: List<Entry<Text, Line>> = [],
  // The items that were adopted, and haven't been handed back.
  items: List<Char> = [],
  bans: Set<Text> = Set(),
}

fn Audit.add(edit self, one: Entry<Text, Line>) {
  is_new = @follower.status(one.id) == :unknown
  change = @follower.add(one) catch _ { return }
  if is_new { @accepted[one.id] = one }
  @follow(change)
}

fn Audit.finalize(edit self, id: Text) {
  change = @follower.finalize(id) catch refusal {
    report = if refusal is :failed(attempt) { attempt } else { Report {} }
    expect "{refusal}".contains("failed") == not report.rejected.is_empty()
    report
  }

  @follow(change)
}

fn Audit.rule_out(edit self, id: Text) {
  before = copy self
  was = @follower.status(id)
  change = @follower.rule_out(id) catch _ {
    expect was == :final
    return
  }

  if was != :discarded { @bans.add(id) }
  if was is :ruled_out | :discarded {
    var expected = before.follower.checkpoint()
    if was == :ruled_out and not before.bans.has(id) {
      expected.old_ids.retain(one => one.id != id)
      expected.bans.push(id)
    }

    expect change == Report {} and @follower.checkpoint() == expected
    return
  }

  // The id's own family comes first, and any others are there for a failure.
  family = before.family_of(id)
  expect was != :final and change.ruled_out.first_items(family.size) == family
  for other in change.ruled_out[family.size..] {
    expect typed_by(before.branch_to(other) else []).has('!')
  }

  for other in ids {
    is_new = @follower.status(other) == :ruled_out and before.follower.status(other) != :ruled_out
    expect change.ruled_out.count(one => one == other) == Int(is_new)
  }

  @follow(change)
}

fn Audit.forget_old_ids(edit self, keep: Size) {
  before = @follower.checkpoint().old_ids
  @follower.forget_old_ids(keep)
  expect @follower.checkpoint().old_ids == before.last_items(keep)
}

// This lifts some of the bans, or all the ids would soon be banned.
fn Audit.restart(edit self, edit rng: random.Rng) {
  var saved = @follower.checkpoint()
  saved.bans.retain(_ => rng.below(3) == 0)
  @bans = Set.of(saved.bans)
  (follower, change) = Follower.resume(saved)
  expect change == Report {}
  @follower = follower
}

// An id and the held entries that descend from it, a generation at a time.
fn Audit.family_of(self, id: Str) -> List<Text> {
  held = @follower.checkpoint().entries
  var family: List<Text> = [id], at = 0
  while at < family.size {
    family.append(held.filter(one => one.parent == family[at] and one.id != id).map(one => one.id))
    at += 1
  }

  family
}

fn Audit.follow(edit self, change: Report) {
  for id in change.unwound { expect @chosen.pop()?.id == id }
  for id in change.applied { @chosen.push(@accepted[id]) }
  for id in change.finalized {
    expect @chosen[0].id == id
    @finals.push(@chosen.remove(0))
  }

  for item in change.displaced {
    @items.remove(@items.find(item) else panic("{item} was handed back twice"))
  }

  @items.extend(change.adopted)
}

fn Audit.check(self) {
  history = @finals + @chosen
  for at, one in history {
    expect one.parent == if at == 0 { "root" } else { history[at - 1].id }
  }

  expect @follower.chosen() == @chosen.map(one => one.id)
  expect @follower.last_final() == (@finals.last()?.id else "root")
  expect @follower.state().typed == typed_by(history)
  expect @follower.score() == history.sum(one => one.body.weight)
  expect @items.sorted() == typed_by(history).char_list().sorted()
  expect @bans.all(id => @follower.status(id) == :ruled_out)
  expect @follower.checkpoint().bans == @bans.keys()

  for id in ids {
    held = @follower.entry(id) else continue
    expect @follower.status(held.parent) != :ruled_out
    branch = @branch_to(id)
    expect (@follower.status(id) == :waiting) == (branch is none)
    if branch is some(entries) and not typed_by(entries).has('!') {
      expect entries.sum(one => one.body.weight) <= @follower.score()
    }
  }
}

// The entries from the start of the log to a held one, or none if they aren't all there.
fn Audit.branch_to(self, id: Str) -> List<Entry<Text, Line>>? {
  var held = List<Entry<Text, Line>>(), at: Text = id
  while at != @follower.last_final() {
    if held.size > ids.size { return none }
    held.insert(0, try @follower.entry(at))
    at = held[0].parent
  }

  @finals + held
}

fn typed_by(entries: [Entry<Text, Line>]) -> Text { entries.map(one => one.body.text).join("") }

fn Audit.make_random_call(edit self, edit rng: random.Rng) {
  id = ids[rng.below(ids.size)]
  match rng.below(12) {
    0 | 1 => @finalize(id)
    2 => _ = @follower.drop_waiting(one => one.id <= id)
    3 | 4 => @forget_old_ids(rng.below(3))
    5 => @rule_out(id)
    6 => @restart(edit rng)
    else => {
      parent = if rng.below(3) == 0 { @follower.tip() } else { ids[rng.below(ids.size)] }
      @add(entry(id, parent, texts[rng.below(texts.size)], rng.below(4) - 1))
    }
  }

  @check()
}

test "the rules hold when a few ids are used again and again, linked in any way" (seed: u32) {
  set_time_limit(120s)
  var rng = random.new(seed), audit = Audit {}
  for _ in 0..180 { audit.make_random_call(edit rng) }
}

// No follower made this. Its entries may be invalid, its tip is seldom the best, and now and then
// an id is swapped for any other.
fn made_up_checkpoint(edit rng: random.Rng) -> Checkpoint<Typist> {
  outcomes: List<Outcome> = [:final, :ruled_out, :discarded]
  count = rng.below(ids.size)
  var entries = List<Entry<Text, Line>>(), old_ids = List<OldId<Text>>(), bans = List<Text>()
  for at in 1..ids.size {
    id = usually(at, edit rng)
    if at <= count {
      parent = usually(rng.below(at), edit rng)
      entries.push(entry(id, parent, texts[rng.below(texts.size)], rng.below(3) - 1))
    } else if rng.below(2) == 0 {
      old_ids.push(OldId { id, status: outcomes[rng.below(outcomes.size)] })
    } else if rng.below(3) == 0 {
      bans.push(id)
    }
  }

  rng.shuffle(edit entries)
  tip = usually(rng.below(count + 1), edit rng)
  Checkpoint { last_final: "root", state: Typist {}, score: 0, tip, entries, old_ids, bans }
}

fn usually(at: Int, edit rng: random.Rng) -> Text {
  ids[if rng.below(10) == 0 { rng.below(ids.size) } else { at }]
}

test "any checkpoint is rightly refused, or gives a follower that keeps the rules" (seed: u32) {
  set_time_limit(120s)
  var rng = random.new(seed)
  for _ in 0..20 {
    saved = made_up_checkpoint(edit rng)
    (follower, change) = Follower.resume(saved) catch refusal {
      expect refusals(saved).has(refusal)
      continue
    }

    // Until the next call, no id has been reused, so the model can judge the choice.
    expect refusals(saved).is_empty()
    var model = Model { entries: saved.entries, tip: saved.tip }
    chosen = model.history(saved.tip) else panic("the tip leads back")
    model.resume()
    expect follower.tip() == model.tip
    expect not change.unwound.any(id => change.applied.has(id))
    expect change.finalized.is_empty() and change.discarded.is_empty()

    dropped = saved.entries.filter(one => follower.status(one.id) == :ruled_out)
    failed = dropped.filter(one => model.replay(one.parent) is not none)
    expect dropped.all(one => model.replay(one.id) is none)
    expect chosen.all(one => dropped.has(one) or model.replay(one.id) is not none)
    expect change.ruled_out.sorted() == dropped.map(one => one.id).sorted()
    expect change.rejected.map(one => one.id).sorted() == failed.map(one => one.id).sorted()
    expect follower.checkpoint() == Checkpoint {
      ..saved,
      tip: model.tip,
      entries: saved.entries.filter(one => not dropped.has(one)),
      old_ids: saved.old_ids + change.ruled_out.map(id => OldId { id, status: :ruled_out }),
    }

    // The caller's records are of the saved branch.
    accepted = Map.of(saved.entries, one => (one.id, one))
    items = typed_by(chosen).char_list()
    var audit = Audit { follower, accepted, chosen, items, bans: Set.of(saved.bans) }
    audit.follow(change)
    audit.check()
    for _ in 0..9 { audit.make_random_call(edit rng) }
  }
}
