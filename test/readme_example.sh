#!/bin/sh
# Releases README.md's examples, each from a project of its own, and checks what they print. The
# package's own proofs can pass while a claim or a `must` line in it fails the release of each user.
set -eu

package=$PWD
games=$(mktemp -d)
trap 'rm -rf "$games"' EXIT

# Prints the block with this language and number.
block() {
  awk -v fence="\`\`\`$1" -v wanted="$2" '
    $0 == "```" { is_inside = 0 }
    is_inside { print }
    $0 == fence && ++count == wanted { is_inside = 1 }' "$package/README.md"
}

for example in 1 2 3; do
  stet new "$games/example$example" tool empty
  cd "$games/example$example"
  stet add "$package" story/dialogue
  block stet $example > src/main.stet
  stet accept
  stet release
  out/main > printed
  block text $example | diff - printed
done
