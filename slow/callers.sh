#!/bin/sh
# Takes the package as a caller does: adds it to a new project, and proves and releases programs
# there. The package's own checks can't stand in for this, since a caller's proof covers just the
# code that it reaches, and doesn't have proofs/found. It takes a few minutes.
set -eu

package=$(cd "$(dirname "$0")/.." && pwd)
work=$(mktemp -d)
trap 'rm -rf "$work"' EXIT

# Nor does a caller have the proofs that this machine has cached for the package.
export STET_CACHE="$work/cache"

stet new "$work/app" tool empty > /dev/null
cd "$work/app"
stet add "$package" local/reroute

# Proves and releases the program on standard input, and checks what the release prints.
ship() {
  echo "== $1"
  cat > src/main.stet
  rm -rf out proofs
  stet prove
  stet release
  out/main > "$work/printed"
  printf '%s\n' "$2" | diff - "$work/printed"
}

# Prints one of the README's fenced blocks, given its language and its number among those.
readme_block() {
  awk -v fence="\`\`\`$1" -v wanted="$2" '
    /^```/ { is_inside = $0 == fence && ++seen == wanted; next }
    is_inside
  ' "$package/README.md"
}

# Prints a program from this folder, with the import that a caller would write.
as_caller() {
  sed 's|^import reroute|import local/reroute|' "$package/slow/$1"
}

readme_block stet 1 | ship "the README's first example" "$(readme_block text 1)"
readme_block stet 2 | ship "the README's second example" "$(readme_block text 2)"

as_caller every_call.stet | ship "every call and edit" "laid: 4 changed, 3 turned
previewed: 2 changed, 1 turned
kept: 3 changed, 1 turned
undone: 4 changed, 2 turned
edit 0 of the batch was refused: the cost 0 isn't from 1 to 4294967295
no trial is open
4 nodes, 0 trials
8 to go
7 from 2
by 1
for 2
along [3, 2, 1, 0]"

as_caller own_claims.stet | ship "claims of its own" "2 affected"

as_caller batch_claims.stet | ship "claims on a batch" "true
2 changed
true"

# A proof that holds among all the others may not hold alone, so each call gets a program too.
for call in 'node_count()' 'add_node()' 'apply([:add_goal(0)])' 'preview([:add_goal(0)])' \
  'begin_trial()' 'undo_trial() catch _ { [] }' 'keep_trial() catch _ { [] }' 'trial_count()' \
  'route(0)' 'distance(0)' 'next_step(0)' 'path(0)' 'cost(0, 1)' 'is_goal(0)'
do
  ship "just $call" "done" <<END
import local/reroute { Planner }

fn main() {
  var planner = Planner(2)
  _ = planner.$call
  Console.print("done")
}
END
done

echo "Every caller was proved and released."
