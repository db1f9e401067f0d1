#!/bin/sh
# Puts README.md's example in a new program that imports the package, and proves it there.
#
# An importer's prover doesn't get proofs/found/, and doesn't search as long as `--thorough`. So a
# proof that needs a long search can pass in this folder, and fail for everyone who uses it.
set -eu

package=$(cd "$(dirname "$0")/.." && pwd)
work=$(mktemp -d)
trap 'rm -rf "$work"' EXIT

stet new "$work/viewer" tool empty >/dev/null
cd "$work/viewer"
stet add "$package" studio/frameseq >/dev/null
sed -n '/^```stet$/,/^```$/p' "$package/README.md" | grep -v '^```' >src/main.stet

stet prove --fresh

# Whether a long search succeeds can turn on any small edit, so a new one is a failure too. Give its
# hard step a function or a `prove` of its own.
known='Holes.add|Layout.move_into|Sequence.fill|Sequence.remove|Volume.write|fill'
if ls proofs/found 2>/dev/null | grep -Ev "^($known)-"; then
  echo "those proofs now take a long search in an importer's program" >&2
  exit 1
fi
