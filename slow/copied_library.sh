#!/bin/sh
# A new project's tests and proofs pass with a copy of the library, which has none of the proofs
# that are saved in proofs/. This takes a few minutes, so the gate doesn't run it.
set -eu

top=$(cd "$(dirname "$0")/.." && pwd)
scratch=$(mktemp -d)
trap 'rm -rf "$scratch"' EXIT
cd "$scratch"
"$top/test/copied_library.sh" test prove
