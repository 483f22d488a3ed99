import system { FakeLog, FakeStdout }

test "the lunch payment is handed back, and the rent isn't" {
  var stdout = FakeStdout.new()
  code = with Console = edit stdout, Log = FakeLog.new() { main() }
  expect code == 0
  expect stdout.out.utf8_lossy() == """
    a1 arrives
      applied a1
      at a1: ann 40, bo 50, cy 10
    b2 arrives
      waiting for b1
      at a1: ann 40, bo 50, cy 10
    b1 arrives
      unwound a1
      applied b1
      applied b2
      resubmit payment 2
      at b2: ann 40, bo 60, cy 0
    b3 arrives
      b3 is ruled out, as it overdraws cy
      at b2: ann 40, bo 60, cy 0
    b1 is declared final
      discarded a1
      at b2: ann 40, bo 60, cy 0

    """
}

test "an account that was emptied on a losing branch is listed where it was" {
  ledger = Ledger { balances: Map.of_pairs([("ann", 100), ("bo", 5)]) }
  everything = Payment { number: 1, from: "ann", to: "bo", amount: 100 }
  var follower = Follower.new(ledger, "start", 0)
  _ = follower.add(block("a1", "start", [everything]))
  _ = follower.add(block("b1", "start", []))
  _ = follower.add(block("b2", "b1", []))
  expect follower.state().balances.keys() == ["ann", "bo"]
}

// Small, so that payments often meet in an account, empty it or overdraw it.
type Small = u32 where it <= 3

// `==` ignores the order of a Map, so this compares lists of its entries.
test "undoing any block restores the ledger exactly" (
  balances: List<Small>,
  transfers: List<(Small, Small, Small)>,
) {
  var ledger = Ledger { balances: Map() }, journal = List<Ledger.Undo>()
  for account, balance in balances { ledger.balances["{account}"] = balance }
  payments =
    transfers.map(((from, to, amount)) => Payment { number: 0, from: "{from}", to: "{to}", amount })

  before = ledger.balances.entry_list()
  ledger.apply(Block { payments }, edit journal) catch _ {}  // One that fails is undone too.
  for record in journal.reversed() { ledger.undo(record) }
  expect ledger.balances.entry_list() == before
}
