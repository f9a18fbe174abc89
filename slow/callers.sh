#!/bin/sh
# Takes the package as a caller does: adds it to a new project, and proves and releases programs
# there. The package's own checks can't stand in for this, since a caller's proof covers just the
# code that it reaches, and doesn't have proofs/found. It takes a few minutes.
set -eu

package=$(cd "$(dirname "$0")/.." && pwd)
work=$(mktemp -d)
trap 'rm -rf "$work"' EXIT

stet new "$work/app" tool empty > /dev/null
cd "$work/app"
stet add "$package" local/reroute

# Proves and releases the program on standard input, and checks what the release prints.
ship() {
  echo "== $1"
  cat > src/main.stet
  rm -rf out proofs
  stet prove
  stet release
  out/main > "$work/printed"
  printf '%s\n' "$2" | diff - "$work/printed"
}

# Prints one of the README's fenced blocks, given its language and its number among those.
readme_block() {
  awk -v fence="\`\`\`$1" -v wanted="$2" '
    /^```/ { is_inside = $0 == fence && ++seen == wanted; next }
    is_inside
  ' "$package/README.md"
}

readme_block stet 1 | ship "the README's first example" "$(readme_block text 1)"
readme_block stet 2 | ship "the README's second example" "$(readme_block text 2)"

echo "Every caller was proved and released."
