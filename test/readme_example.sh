#!/bin/sh
# Releases README.md's examples from a project of their own, and checks what they print. The
# package's own proofs can pass while a claim or a `must` line in it fails the release of each user.
set -eu

package=$PWD
game=$(mktemp -d)
trap 'rm -rf "$game"' EXIT

# Prints the block with this language and number.
block() {
  awk -v fence="\`\`\`$1" -v wanted="$2" '
    $0 == "```" { is_inside = 0 }
    is_inside { print }
    $0 == fence && ++count == wanted { is_inside = 1 }' "$package/README.md"
}

cd "$game"
stet new . tool empty
stet add "$package" story/dialogue
for example in 1 2 3; do
  block stet $example > src/main.stet
  stet accept
  stet release
  out/main > printed
  block text $example | diff - printed
done
