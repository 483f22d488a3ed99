import forkchoice { Entry, Follower, Status }
import random
import ./model { Model }
import ./typist { Line, Report, Typist, entry, following }

// A follower and the model, which are given the same calls.
type Pair {
  follower: Follower<Typist> = following([]),
  model: Model = Model {},
  has_forgotten: Bool = false,
}

fn Pair.add(edit self, one: Entry<Text, Line>) {
  before = copy self
  @model.add(one)
  @check(before, @follower.add(one))
}

fn Pair.finalize(edit self, id: Text) {
  before = copy self
  @model.finalize(id)
  status = @follower.status(id)
  change = @follower.finalize(id) catch refusal {
    expect not before.model.can_choose(id)
    match refusal {
      :unknown => expect status == :unknown
      :waiting => expect status == :waiting
      :ruled_out => expect status == :ruled_out
      :discarded => expect status == :discarded
      :failed(attempt) => {
        expect attempt.ruled_out.has(id)
        return @check(before, attempt)
      }
    }

    return @check(before, Report {})
  }

  expect @follower.status(id) == :final
  @check(before, change)
}

fn Pair.rule_out(edit self, id: Text) {
  before = copy self
  @model.rule_out(id)
  is_final = @model.is_at_or_after(@model.final, id)
  change = @follower.rule_out(id) catch _ {
    expect is_final
    return @check(before, Report {})
  }

  expect not is_final
  @check(before, change)
}

fn Pair.drop_waiting(edit self, id: Text) {
  was_waiting = @follower.status(id) == :waiting
  @model.drop_waiting(id)
  expect @follower.drop_waiting(one => one.id == id).size == Int(was_waiting)
  @check_statuses()
}

fn Pair.forget_old_ids(edit self, keep: Size) {
  @follower.forget_old_ids(keep)
  @has_forgotten = true
}

fn Pair.check(self, before: Pair, change: Report) {
  expect @follower.tip() == @model.tip and @follower.last_final() == @model.final
  expect @model.replay(@model.tip) == @follower.state().typed
  expect @follower.score() == @model.score(@model.tip)

  old_path = before.model.path(before.model.tip)
  new_path = @model.path(@model.tip)
  finals = @model.path(@model.final)
  expect @follower.chosen() == new_path[finals.size..]
  expect change.unwound == old_path.filter(id => not new_path.has(id)).reversed()
  expect change.applied == new_path.filter(id => not old_path.has(id))
  expect change.finalized == finals[before.model.path(before.model.final).size..]

  // A typist's items are what it has typed, so the two states say what was lost and gained.
  old_items = before.follower.state().typed.char_list()
  new_items = @follower.state().typed.char_list()
  expect (old_items + change.adopted).sorted() == (new_items + change.displaced).sorted()
  expect not change.displaced.any(item => change.adopted.has(item))
  expect change.displaced == crossed_off(old_items, new_items)
  expect change.adopted == crossed_off(new_items, old_items)

  expect change.ruled_out.sorted() == @newly(:ruled_out, before)
  expect change.discarded.sorted() == @newly(:discarded, before)

  // Of the entries that are ruled out, those with a valid parent are the ones that failed, unless
  // the caller ruled them out.
  failed = @model.entries.filter(
    one => change.ruled_out.has(one.id)
      and @model.replay(one.parent) is not none
      and not @model.is_at_or_after_a_ban(one.id)
  )
  expect change.rejected.map(rejection => rejection.id).sorted()
    == failed.map(one => one.id).sorted()

  @check_statuses()
}

fn Pair.check_checkpoint(self) {
  saved = @follower.checkpoint()
  expect saved.last_final == @model.final and saved.tip == @model.tip
  expect @model.replay(@model.final) == saved.state.typed
  expect saved.score == @model.score(@model.final)

  // An entry that's forgotten can arrive again, which the model doesn't notice.
  if not @has_forgotten {
    expect saved.entries == @model.entries.filter(one => @follower.entry(one.id) is not none)
  }
}

// What's left of some items once each of the others has crossed off the first that equals it.
fn crossed_off(items: [Char], others: [Char]) -> List<Char> {
  var left = copy items
  for other in others {
    if left.find(other) is some(at) { _ = left.remove(at) }
  }

  left
}

fn Pair.newly(self, status: Status, before: Pair) -> List<Text> {
  ids = Set.of(@model.entries.map(one => one.id) + @model.bans).keys()
  ids.filter(id => @follower.status(id) == status and before.follower.status(id) != status).sorted()
}

fn Pair.check_statuses(self) {
  var missing = Set<Text>(), waiting = 0
  for one in @model.entries {
    status = @follower.status(one.id)
    expect @allowed_statuses(one.id).has(status)
    if @follower.status(one.parent) == :ruled_out { expect @follower.entry(one.id) is none }
    if status == :waiting {
      waiting += 1
      if @follower.status(one.parent) == :unknown { missing.add(one.parent) }
    }
  }

  expect @model.bans.all(id => @follower.status(id) == :ruled_out)
  expect Set.of(@follower.missing()) == missing and @follower.waiting_count() == waiting
}

// An invalid entry is only found out if it's tried, so it may have either of two statuses.
fn Pair.allowed_statuses(self, id: Str) -> List<Status> {
  if @model.is_at_or_after_a_ban(id) { return [:ruled_out] }
  if @model.history(id) is none { return [:waiting] }
  if id == @model.final { return [:final] }
  if @model.can_choose(id) {
    return [if @model.is_at_or_after(@model.tip, id) { :chosen } else { :rival }]
  }

  var allowed = List<Status>()
  if @model.is_at_or_after(@model.final, id) {
    allowed.push(:final)
  } else {
    allowed.push(if @model.is_at_or_after(id, @model.final) { :rival } else { :discarded })
    if @model.replay(id) is none { allowed.push(:ruled_out) }
  }

  if @has_forgotten { allowed.append([:unknown, :waiting]) }
  allowed
}

// Most entries build on a recent one. A few name any other, which makes cycles and lost parents.
fn random_log(edit rng: random.Rng, size: Size) -> List<Entry<Text, Line>> {
  texts = ["", "a", "b", "ab", "ca", "bb", "d", "x", "ax", "c?", "?", "a!"]
  List.filled_by(size, n => {
    parent = if rng.below(25) == 0 { rng.below(size + 1) } else { n - 1 - rng.below(4) }
    text = texts[rng.below(texts.size)]
    entry("{n}", if parent < 0 { "root" } else { "{parent}" }, text, rng.below(5) - 1)
  })
}

type Call = add | finalize | drop_waiting | forget_old_ids | rule_out | rule_out_tip

// Makes calls that are drawn from a list, on the entries of a random log.
fn check_random_calls(seed: u32, calls: [Call], log_size: Size, steps: Size) {
  var rng = random.new(seed), pair = Pair {}
  log = random_log(edit rng, log_size)
  for step in 0..steps {
    // Entries come roughly in order, with repeats, so that forks appear before and after finality.
    one = log[rng.below(min(log.size, 4 + step / 2))]
    match calls[rng.below(calls.size)] {
      :add => pair.add(one)
      :finalize => pair.finalize(one.id)
      :drop_waiting => pair.drop_waiting(one.id)
      :forget_old_ids => pair.forget_old_ids(rng.below(4))
      :rule_out => pair.rule_out(one.id)
      :rule_out_tip => pair.rule_out(pair.follower.tip())
    }

    pair.check_checkpoint()
  }
}

test "a follower agrees with the model on shuffled logs" (seed: u32, forgets: Bool) {
  set_time_limit(120s)
  var calls: List<Call> = [:finalize, :finalize, :drop_waiting]
  if forgets { calls.push(:forget_old_ids) }
  calls.grow_to(12, :add)
  check_random_calls(seed, calls, log_size: 16, steps: 48)
}

// The model never forgets an id, so hostile.tests mixes this call with forgetting.
test "a follower agrees with the model when entries are ruled out" (seed: u32) {
  set_time_limit(120s)
  var calls: List<Call> = [:finalize, :drop_waiting, :rule_out, :rule_out, :rule_out_tip]
  calls.grow_to(24, :add)
  check_random_calls(seed, calls, log_size: 24, steps: 64)
}

test "a follower agrees with the model on every log of three entries, in every order" {
  set_time_limit(120s)
  names = ["root", "a", "b", "c"]
  parents = [each(0..4), each(0..4), each(0..4)]
  bodies = [("p", 1), ("p", 0), ("q", 2), ("!", 2)]
  for choice in 0..64 {
    var pair = Pair {}
    for n, pick in [choice % 4, choice / 4 % 4, choice / 16] {
      pair.add(entry(names[n + 1], names[parents[n]], bodies[pick].0, bodies[pick].1))
    }

    for id in names {
      var finalized = copy pair, ruled_out = copy pair
      finalized.finalize(id)
      ruled_out.rule_out(id)
    }
  }
}
