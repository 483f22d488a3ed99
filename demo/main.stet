// A program that uses the package. It follows a ledger whose blocks arrive out of order, from
// leaders who disagree.

import forkchoice { Change, Entry, Follower, Machine }

data Payment { number: Int, from: Text, to: Text, amount: u32 }
data Block { payments: List<Payment> }
data Ledger { balances: Map<Text, Int> }
data Overdrawn { account: Text }

// What an account held before a change, or none if the change opened it.
data Earlier { account: Text, balance: Int? }

Ledger is Machine {
  Id = Text

  // The longest branch wins.
  fn score(parent: Int, _block: Block) -> Int { parent + 1 }

  fn items(block: Block) -> List<Payment> { block.payments }

  // If the third payment fails, the follower undoes the first two from the journal.
  fn apply(edit self, block: Block, edit journal: List<Earlier>) fails Overdrawn {
    for payment in block.payments {
      if @balance(payment.from) < payment.amount { fail Overdrawn { account: payment.from } }
      @set_balance(payment.from, @balance(payment.from) - payment.amount, edit journal)
      @set_balance(payment.to, @balance(payment.to) + payment.amount, edit journal)
    }
  }

  // This restores the Map's order too. Records come back newest first, so an account that's removed
  // is always the last.
  fn undo(edit self, take earlier: Earlier) {
    match earlier.balance {
      some(balance) => @balances[earlier.account] = balance
      none => _ = @balances.swap_remove(earlier.account)
    }
  }
}

fn Ledger.balance(self, account: Str) -> Int { @balances.get(account) else 0 }

fn Ledger.set_balance(edit self, account: Str, balance: Int, edit journal: List<Earlier>) {
  journal.push(Earlier { account, balance: @balances.get(account) })
  @balances[account] = balance
}

fn block(id: Str, parent: Str, payments: [Payment]) -> Entry<Text, Block> {
  Entry { id, parent, body: Block { payments } }
}

fn print_change(change: Change<Text, Payment, Overdrawn>, follower: Follower<Ledger>) {
  for id in follower.missing() { Console.print("  waiting for {id}") }
  for rejection in change.rejected {
    Console.print("  {rejection.id} is ruled out, as it overdraws {rejection.reason.account}")
  }

  for id in change.unwound { Console.print("  unwound {id}") }
  for id in change.applied { Console.print("  applied {id}") }
  for id in change.discarded { Console.print("  discarded {id}") }
  for payment in change.displaced { Console.print("  resubmit payment {payment.number}") }
  ledger = follower.state()
  balances = ["ann", "bo", "cy"].map(account => "{account} {ledger.balance(account)}")
  Console.print("  at {follower.tip()}: {balances.join(", ")}")
}

fn main() {
  rent = Payment { number: 1, from: "ann", to: "bo", amount: 60 }
  lunch = Payment { number: 2, from: "bo", to: "cy", amount: 10 }
  yacht = Payment { number: 3, from: "cy", to: "ann", amount: 900 }

  var follower = Follower.new(Ledger { balances: Map.of_pairs([("ann", 100)]) }, "start", 0)
  arrivals = [
    block("a1", "start", [rent, lunch]),
    block("b2", "b1", []),
    block("b1", "start", [rent]),
    block("b3", "b2", [lunch, yacht]),
  ]

  for entry in arrivals {
    Console.print("{entry.id} arrives")
    change = follower.add(entry)
    print_change(change, follower)
  }

  Console.print("b1 is declared final")
  change = follower.finalize("b1")
  print_change(change, follower)
}
