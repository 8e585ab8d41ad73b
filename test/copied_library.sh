#!/bin/sh
# Copies the library into a new project, as README.md says to, and checks that project. The
# arguments are other commands of stet's to run there.
set -eu

stet new project tool
cp -R "$(dirname "$0")/../src/concordance" project/src/
cd project
for command in check "$@"; do stet "$command"; done
