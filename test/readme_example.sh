#!/bin/sh
# Releases README.md's example from a project of its own, and checks what it prints. The package's
# own proofs can pass while a claim or a `must` line in it fails the release of each user.
set -eu

package=$PWD
game=$(mktemp -d)
trap 'rm -rf "$game"' EXIT

block() { sed -n "/^\`\`\`$1\$/,/^\`\`\`\$/p" "$package/README.md" | sed '1d;$d'; }

cd "$game"
stet new . tool empty
stet add "$package" story/dialogue
block stet > src/main.stet
stet release
out/main > printed
block text | diff - printed
