#!/bin/sh
# Releases a user's programs, in a new project that adds the package.
set -eu
mode=${1-}
package=$PWD
folder=$(mktemp -d)
trap 'rm -rf "$folder"' EXIT

stet new "$folder/bank" tool empty > /dev/null
cd "$folder/bank"
stet add "$package" local/forkchoice > /dev/null

# Prints a machine, given its type of id and its `score`.
bank() {
  cat <<END
import local/forkchoice { Entry, Follower, Machine }

data Pay { number: Int, from: Int, to: Int, amount: Int }
data Block { term: Int, pays: List<Pay> }
data Bank { blocks: Int = 0 }

Bank is Machine {
  Id = $1

  $2
  fn items(block: Block) -> List<Pay> { block.pays }

  fn apply(edit self, _block: Block, edit journal: List<Int>) {
    journal.push(@blocks)
    @blocks = @blocks.saturating_add(1)
  }

  fn undo(edit self, take blocks: Int) { @blocks = blocks }
}

END
}

by_length() {
  bank "$1" 'fn score(parent: Int, _block: Block) -> Int { parent.saturating_add(1) }'
}

by_term() {
  bank "$1" 'fn score(parent: (Int, Int), block: Block) -> (Int, Int) {
    (block.term, parent.1.saturating_add(1))
  }'
}

# Prints a main that adds one entry, given the root's id and score, that entry's id and more calls.
main() {
  cat <<END
fn main() {
  var follower = Follower.new(Bank {}, $1, $2)
  _ = follower.add(Entry { id: $3, parent: $1, body: Block { term: 1, pays: [] } })$4
  Console.print("{follower.chosen().size}")
}
END
}

other_calls='
  follower = Follower.resume(follower.checkpoint()).0
  _ = follower.rule_out(follower.tip())
  _ = follower.finalize(follower.tip())
  _ = follower.drop_waiting(entry => entry.body.term < 1)
  follower.forget_old_ids(keep: 0)
  _ = (follower.state(), follower.score(), follower.missing(), follower.waiting_count())
  _ = (follower.status(follower.last_final()), follower.entry(follower.tip()))'

# With any claim at all, a release also proves those that our `proved require` lines rest on.
own_claim='
fn fee(amount: Size) -> Int {
  claim result <= amount

  amount / 100
}'

stop() {
  cat src/main.stet ../release.log
  echo "$1"
  exit 1
}

has_claim() { grep -q '^  claim' src/main.stet; }

# Releases the program that it reads, and compares what that prints with its argument.
release() {
  cat > src/main.stet
  if [ "$mode" = with-claims ] && ! has_claim; then echo "$own_claim" >> src/main.stet; fi
  stet release -v > ../release.log 2>&1 || stop "The release failed."
  [ "$(out/main)" = "$1" ] || stop "The program didn't print $1."

  # A search for a proof can pass for these types and reach its limit for others. So a program with
  # no claims of its own mustn't have to prove any of the package's.
  has_claim ||
    grep -q '^claims: [0-9]*, not proved here, because they all belong to packages' ../release.log ||
    stop "The release had to prove the package's claims."
}

{ by_length '[u8; 32]'; main '[0; 32]' 0 '[1; 32]' ''; } | release 1
{ by_length '[u8; 32]'; main '[0; 32]' 0 '[1; 32]' "$other_calls"; } | release 0
{ by_length '[u8; 20]'; main '[0; 20]' 0 '[1; 20]' "$other_calls"; } | release 0
{ by_length '[u64; 4]'; main '[0; 4]' 0 '[1; 4]' "$other_calls"; } | release 0
{ by_length '[u32; 8]'; main '[0; 8]' 0 '[1; 8]' "$other_calls"; } | release 0
{ by_length '(Int, Int)'; main '(0, 0)' 0 '(1, 1)' "$other_calls"; } | release 0
{ by_term '[u8; 32]'; main '[0; 32]' '(0, 0)' '[1; 32]' "$other_calls"; } | release 0
{ by_length Text; main '"start"' 0 '"a1"' "$other_calls"; } | release 0
{ by_length Int; main 0 0 1 "$other_calls"; } | release 0
{ by_length '[u8; 32]'; main '[0; 32]' 0 '[1; 32]' ''; echo "$own_claim"; } | release 1
