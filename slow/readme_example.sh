#!/bin/sh
# Puts README.md's example in a new program that imports the package, and proves and runs it there.
#
# An importer's prover doesn't get proofs/found/, and doesn't search as long as `--thorough`. So a
# proof that needs a long search can pass in this folder, and fail for everyone who uses it.
set -eu

package=$(cd "$(dirname "$0")/.." && pwd)
work=$(mktemp -d)
trap 'rm -rf "$work"' EXIT

stet new "$work/viewer" tool empty >/dev/null
cd "$work/viewer"
stet add "$package" studio/frameseq >/dev/null
sed -n '/^```stet$/,/^```$/p' "$package/README.md" | grep -v '^```' >src/main.stet

stet prove --fresh

# Whether a long search succeeds can turn on any small edit, so a new one is a failure too. Give its
# hard step a function or a `prove` of its own.
known='Holes.add|Layout.move_into|Sequence.fill|Sequence.remove|Volume.write|fill'
if ls proofs/found 2>/dev/null | grep -Ev "^($known)-"; then
  echo "those proofs now take a long search in an importer's program" >&2
  exit 1
fi

stet build -o "$work/example"
"$work/example" >"$work/printed"

diff - "$work/printed" <<'END'
beauty.####.exr 1-3,6
[4-5]
beauty.0001.exr
the pixels of 0002
frame 1 has 18 bytes
frame 2 has 18 bytes
frame 3 has 18 bytes
frame 6 has 18 bytes
2 seeks
beauty.####.exr 1001-1003,1006
END

# The example shows what a line prints in a comment, which may go on after a colon.
sed -n 's|.*Console\.print(.*)  // \([^:]*\).*|\1|p' src/main.stet >"$work/shown"
grep -v '^frame ' "$work/printed" | diff "$work/shown" -
