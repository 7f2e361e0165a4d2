#!/bin/sh
# Adds the package to a new project, as a user would. That proves some claims afresh, without
# proofs/, and can fail where `stet prove` passes here.
# It then runs README.md's first program there, which has to print what README.md says.
# It takes over a minute, so the gate leaves it out. Run it from the top, after changing any claim.
set -e
package=$PWD
scratch=$(mktemp -d)
trap 'rm -rf "$scratch"' EXIT
cd "$scratch"
stet new app tool empty >/dev/null
cd app
stet add "$package" you/sharpcorners

first_block() {
  awk -v fence="$1" '$0 == fence { on = 1; next } on && /^```/ { exit } on' "$package/README.md"
}

first_block '```stet' >src/main.stet
stet build
tmp/main >printed
first_block '```text' | diff - printed
