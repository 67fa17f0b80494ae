#!/bin/sh
# Deciding never changes the block table or the call. The compiler enforces that, by the `readonly`
# on the lookup's type. No ordinary test would miss that word, since it only rejects programs. So
# this writes a user's program with one lookup after another, and sees which of them compile.
set -eu

mkdir -p tmp
program=tmp/read_only_lookup_$$.stet
trap 'rm -f "$program"' EXIT

# Checks a program whose lookup runs the statement $1 before it answers. The rest of the program is
# always the same, so only that statement can be the cause of a refusal.
check_lookup() {
  cat > "$program" <<END
import io
import portability { Call, Listing, north_america }
import tasks
import web

port Blocks {
  is_open(block: Str) readonly -> Bool
  close(block: Str)
}

type BlockTable { open: Set<Text> }

BlockTable is Blocks {
  fn is_open(self, block: Str) -> Bool { @open.has(block) }
  fn close(edit self, block: Str) { _ = @open.swap_remove(block) }
}

fn main() {
  server = web.Client { site: web.site("https://tables.example") }
  var own_lines = Set<Text>(), setup = Call { dialed: "" }
  own_lines.add("2125550188")
  setup.dialed = "2125550123"
  io.save("blocks.txt", "212555")

  with Blocks = BlockTable { open: Set.of(["212555"]) } {
    Blocks.close("907555")
    decision = portability.decide(copy setup, :next_to_last, north_america, number => {
      $1
      Listing {
        is_block_open: Blocks.is_open(number.first_bytes(6)),
        is_served_here: own_lines.has(number),
      }
    })

    Console.print("{setup.dialed}: {decision}")
  }
}
END
  stet check "$program" 2>&1
}

fail() {
  printf '%s\n%s\n' "$1" "$output" >&2
  exit 1
}

expect_accepted() {
  output=$(check_lookup "$1") || fail "A lookup should be able to run: $1"
}

# $1 is the compiler's error code, so that a slip in the program can't pass for a refusal.
expect_refused() {
  if output=$(check_lookup "$2"); then fail "A lookup shouldn't be able to run: $2"; fi
  case $output in
    *": error: $1: "*) ;;
    *) fail "Expected the error $1 for a lookup that runs: $2" ;;
  esac
}

expect_accepted '_ = io.read("blocks.txt")'
expect_accepted 'Log.line("looking up a number")'
expect_accepted 'Console.print("looking up {number}")'

expect_refused capture-edited 'own_lines.add(number)'
expect_refused capture-edited 'setup.record_answer(none)'
expect_refused effect-not-allowed 'Blocks.close("212555")'
expect_refused effect-not-allowed 'io.save("blocks.txt", "")'
expect_refused effect-not-allowed '_ = server.get("/blocks")'
expect_refused effect-not-allowed '_ = tasks.isolated(() => number.size)'
