// Peers needn't keep to the rule that an id stands for one entry, and once an id is forgotten the
// follower can't tell. The model assumes that rule, so these tests judge a follower only by what it
// accepted and what it reported.

import forkchoice { Entry, Follower }
import random
import ./typist { Line, Report, Typist, entry, following }

const ids: List<Text> = ["root", "a", "b", "c", "d", "e", "f"]

// A follower, and a caller's own records of it, which are kept from its reports alone.
type Audit {
  follower: Follower<Typist> = following([]),
  // The latest entry that was accepted under each id.
  accepted: Map<Text, Entry<Text, Line>> = Map(),
  finals: List<Entry<Text, Line>> = [],
  chosen: List<Entry<Text, Line>> = [],
  // The items that were adopted, and haven't been handed back.
  items: List<Char> = [],
}

fn Audit.add(edit self, one: Entry<Text, Line>) {
  is_new = @follower.status(one.id) == :unknown
  change = @follower.add(one) catch _ { return }
  if is_new { @accepted[one.id] = one }
  @follow(change)
}

fn Audit.finalize(edit self, id: Text) {
  change = @follower.finalize(id) catch refusal {
    if refusal is :failed(attempt) { attempt } else { Report {} }
  }

  @follow(change)
}

fn Audit.follow(edit self, change: Report) {
  for id in change.unwound { expect @chosen.pop()?.id == id }
  for id in change.applied { @chosen.push(@accepted[id]) }
  for id in change.finalized {
    expect @chosen[0].id == id
    @finals.push(@chosen.remove(0))
  }

  for item in change.displaced {
    @items.remove(@items.find(item) else panic("{item} was handed back twice"))
  }

  @items.extend(change.adopted)
}

fn Audit.check(self) {
  history = @finals + @chosen
  for at, one in history {
    expect one.parent == if at == 0 { "root" } else { history[at - 1].id }
  }

  expect @follower.chosen() == @chosen.map(one => one.id)
  expect @follower.last_final() == (@finals.last()?.id else "root")
  expect @follower.state().typed == typed_by(history)
  expect @follower.score() == history.sum(one => one.body.weight)
  expect @items.sorted() == typed_by(history).char_list().sorted()

  for id in ids {
    if @follower.entry(id) is none { continue }
    branch = @branch_to(id)
    expect (@follower.status(id) == :waiting) == (branch is none)
    if branch is some(entries) and not typed_by(entries).has('!') {
      expect entries.sum(one => one.body.weight) <= @follower.score()
    }
  }
}

// The entries from the start of the log to a held one, or none if they aren't all there.
fn Audit.branch_to(self, id: Str) -> List<Entry<Text, Line>>? {
  var held = List<Entry<Text, Line>>(), at: Text = id
  while at != @follower.last_final() {
    if held.size > ids.size { return none }
    held.insert(0, try @follower.entry(at))
    at = held[0].parent
  }

  @finals + held
}

fn typed_by(entries: [Entry<Text, Line>]) -> Text { entries.map(one => one.body.text).join("") }

test "the rules hold when a few ids are used again and again, linked in any way" (seed: u32) {
  set_time_limit(120s)
  texts = ["", "p", "q", "pq", "qq", "p!"]
  var rng = random.new(seed), audit = Audit {}
  for _ in 0..150 {
    id = ids[rng.below(ids.size)]
    match rng.below(10) {
      0 | 1 => audit.finalize(id)
      2 => _ = audit.follower.drop_waiting(one => one.id <= id)
      3 | 4 => audit.follower.forget_old_ids(rng.below(3))
      else => {
        parent = if rng.below(3) == 0 { audit.follower.tip() } else { ids[rng.below(ids.size)] }
        audit.add(entry(id, parent, texts[rng.below(texts.size)], rng.below(4) - 1))
      }
    }

    audit.check()
  }
}
