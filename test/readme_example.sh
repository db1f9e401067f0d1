#!/bin/sh
# Puts README.md's example in a new program that imports the package, and builds and runs it there.
# Proving it takes longer, and is left to slow/readme_example.sh.
set -eu

package=$(cd "$(dirname "$0")/.." && pwd)
work=$(mktemp -d)
trap 'rm -rf "$work"' EXIT

stet new "$work/viewer" tool empty >/dev/null
cd "$work/viewer"
stet add "$package" studio/frameseq >/dev/null
sed -n '/^```stet$/,/^```$/p' "$package/README.md" | grep -v '^```' >src/main.stet

stet build -o "$work/example"
"$work/example" >"$work/printed"

diff - "$work/printed" <<'END'
beauty.####.exr 1-3,6
[4-5]
beauty.0001.exr
the pixels of 0002
frame 1 has 18 bytes
frame 2 has 18 bytes
frame 3 has 18 bytes
frame 6 has 18 bytes
2 seeks
beauty.####.exr 1001-1003,1006
END

# The example shows what a line prints in a comment, which may go on after a colon.
sed -n 's|.*Console\.print(.*)  // \([^:]*\).*|\1|p' src/main.stet >"$work/shown"
grep -v '^frame ' "$work/printed" | diff "$work/shown" -
