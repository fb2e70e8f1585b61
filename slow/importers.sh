#!/bin/sh
# Proves new programs that add the package, as a user's would. See "Importers' proofs" in
# MAINTAINING.md. Run it from the project's top. It takes about a quarter of an hour.
set -eu

package=$PWD
scratch=$(mktemp -d)
trap 'rm -rf "$scratch"' EXIT
mkdir -p "$scratch/program/src"
cd "$scratch/program"
cp "$package/package.stet" .
echo 'fn main() {}' > src/main.stet
stet add "$package" local/genetic > log 2>&1 || { cat log; exit 1; }

give_up() { cat log; echo "FAILED: $1"; exit 1; }

# Proves the program that's on standard input, and expects that exit code. A third argument
# replaces the options for `stet prove`.
proves() {
  cat > src/main.stet
  rm -rf proofs
  started=$(date +%s) code=0
  stet prove ${3:---time-limit 180} > log 2>&1 || code=$?
  [ "$code" -eq "$2" ] || give_up "$1 exits with $code"
  echo "$1: $(($(date +%s) - started)) s"
}

# The same, but it makes the program's own claim false, and expects only that to be reported.
blames_its_own_claim() {
  sed 's/result >= a and result >= b/result < a and result < b/' | proves "$1" 3
  line=$(grep -n 'claim result < a' src/main.stet | cut -d: -f1)
  grep -q "^src/main.stet:$line: this claim is false" log || give_up "the false claim isn't reported"
  if grep -q '^deps/' log; then give_up "a claim of the package is blamed"; fi
}

prints() {
  stet run > printed 2> log || give_up "it doesn't run"
  printf '%s\n' "$@" | diff - printed > log || give_up "it prints something else"
}

larger='
fn larger(a: Int, b: Int) -> Int {
  claim result >= a and result >= b

  if a > b { a } else { b }
}'

# Prints README.md's nth example, with a claim that has nothing to do with the package.
example() {
  awk -v n="$1" '/^```/ { inside = /stet/ && ++seen == n; next } inside' "$package/README.md" |
    sed 's/seed: 1/seed: larger(0, 1)/'
  echo "$larger"
}

tin() { example 1; }
wing() { example 2; }

listed_wing() {
  wing | sed '
    s/^data Wing .*/type Wing = List<F64>/
    s/wing\.drag/wing[0]/; s/wing\.score\.drag/wing.score[0]/
    s/wing\.weight/wing[1]/; s/wing\.score\.weight/wing.score[1]/
    s/Wing { drag: \(.*\), weight: \(.*\) }/[\1, \2]/'
}

is_lighter='
fn is_lighter(a: Wing, b: Wing) -> Bool { weight(a) < weight(b) }'

wing | proves "objectives alone" 0
prints "15 m: 120.0 N, 150 kg" "14 m: 120.3 N, 140 kg" "13 m: 121.2 N, 130 kg" \
  "12 m: 123.0 N, 120 kg"

{
  wing | sed 's/optimiser\.advance()/end_generation(edit optimiser)/'
  echo '
fn end_generation(edit optimiser: Optimiser<Int, Wing>) {
  claim if succeeds { not optimiser.pending().is_empty() }

  optimiser.advance()
}'
} | proves "a claim that rests on the package's" 0

listed_wing | proves "objectives that could panic" 0

{
  wing | sed 's/^  for _ in/  _ = Optimiser<Int, Wing>.new([island], is_lighter, seed: 1)\n&/'
  echo "$is_lighter"
} | proves "objectives and a comparison" 0

tin | proves "a comparison alone" 0
prints "330 ml takes 264 cm² of metal"

tin | sed 's/^  \])$/  ], violation_step: 0.5)/' | proves "a comparison and a step" 0
wing | sed '/with_objectives/s/)$/, violation_step: 0.5)/' | proves "objectives and a step" 0

wing | blames_its_own_claim "a false claim"

{
  listed_wing | sed '/^fn drag/d; /^  objectives:/d; s/with_objectives/new/; s/, objectives,/, is_lighter,/'
  echo "$is_lighter"
} | proves "a comparison that could panic" 0

# Prints a program that scores a batch and ends the generation. Its arguments are the type of a
# score, the score of a number n, and the body of the comparison.
comparing() {
  cat << EOF
import local/genetic { Island, Optimiser, Rng }

$1
fn score_of(n: Int) -> Score { $2 }

fn is_better(a: Score, b: Score) -> Bool {
  $3
}

fn redraw(edit n: Int, edit rng: Rng) { n = rng.below(25) }

fn main() {
  island = Island<Int> { starters: [20], size: 10, operator: :mutation(redraw) }
  var run = Optimiser<Int, Score>.new([island], is_better, seed: larger(0, 1))
  run.score_pending(n => score_of(n))
  run.advance()
}
$larger
EOF
}

with_step() { sed 's/seed: larger(0, 1)/&, violation_step: 0.5/'; }

# Adds a second run, whose objective is this function of a score s.
with_objective() {
  sed '/^  run.advance()/a\
  var other = Optimiser<Int, Score>.with_objectives([island], [:lower(cost)], seed: 1)\
  other.score_pending(n => score_of(n))\
  other.advance()'
  echo "fn cost(s: Score) -> F64 { $1 }"
}

faults() {
  comparing 'data Score { hard: Int, soft: Int }' 'Score { hard: n, soft: 1 }' \
    '100 * a.hard + a.soft < 100 * b.hard + b.soft'
}

sums() { comparing 'type Score = List<Int>' '[n, 1]' 'a.sum() < b.sum()'; }

sums_by_loop() {
  comparing 'type Score = List<Int>' '[n, 1]' 'total(a) < total(b)'
  echo '
fn total(score: Score) -> Int {
  var sum = 0
  for part in score { sum += part }
  sum
}'
}

first_difference() {
  comparing 'type Score = List<F64>' '[F64(n), 1.0]' 'for at, x in a {
    if x != b[at] { return x < b[at] }
  }

  false'
}

faults | proves "weighted faults" 0
stet release > log 2>&1 || give_up "it can't be released"

faults | with_step | proves "weighted faults and a step" 0
faults | with_objective 'F64(s.hard)' | proves "weighted faults and an objective" 0
faults | blames_its_own_claim "weighted faults and a false claim"
sums | proves "sums" 0
sums_by_loop | proves "sums by a loop" 0
first_difference | proves "the first difference" 0

# Adds a claim that rests on the package's, so that the proof has to follow an island's sort.
resting() {
  sed 's/run\.advance()/end_generation(edit run)/'
  echo '
fn end_generation(edit run: Optimiser<Int, Score>) {
  claim if succeeds { not run.pending().is_empty() }

  run.advance()
}'
}

key() { comparing 'type Score = Int' '100 * n + 1' 'a < b'; }
first_item() { comparing 'type Score = List<F64>' '[F64(n), 1.0]' 'a[0] < b[0]'; }

key | resting | proves "a key in the score, and a claim that rests on the package's" 0

# These take minutes. Each starts with an empty cache, since the prover only searches briefly if it
# has just proved a program that differs in nothing but its comparison.
proves_slowly() {
  rm -rf "$scratch/cache"
  proves_again "$1"
}

# This keeps the cache of the last slow proof, as a user would who has just edited that program.
proves_again() (
  export STET_CACHE="$scratch/cache"
  proves "$1" 0 '--time-limit 900'
)

faults | resting | proves_slowly "weighted faults, and such a claim"
first_item | resting | proves_slowly "a comparison that could panic, and such a claim"
first_item | with_step | resting | proves_slowly "a comparison that could panic, a step and such a claim"
first_difference | resting | proves_slowly "the first difference, and such a claim"
first_difference | sed 's/x < b/x > b/' | resting | proves_again "the same, with the comparison reversed"

proves "a helper that never starts a run" 0 << EOF
import local/genetic { Optimiser }

pub fn finish_generation(edit run: Optimiser<Int, F64>) -> Int {
  run.score_pending(n => F64(n))
  run.advance()
  run.front().size
}

fn main() { Console.print("{larger(0, 1)}") }
$larger
EOF

# No comparison may matter to such a proof, whatever it does and whatever else the program uses.
while read -r body; do
  comparing 'type Score = List<Int>' '[n, 1]' "$body" | proves "$body" 0
  comparing 'type Score = List<Int>' '[n, 1]' "$body" | with_step | with_objective 'F64(s.sum())' |
    proves "$body, with a step and an objective" 0
done << 'EOF'
a.sum() < b.sum()
a.sum(x => x * x) <= b.sum(x => x * x)
a[0] * b[1] < b[0] * a[1]
a.sorted().reversed() < b.sorted().reversed()
(a[0] - b[0]).floor_mod(3) == 1
is_better(a[1..].list(), b[1..].list()) or a.first() == b.last()
EOF
