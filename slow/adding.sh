#!/bin/sh
# Adds the package to a new project, as a user would. That proves some claims afresh, without
# proofs/, and can fail where `stet prove` passes here.
# It takes over a minute, so the gate leaves it out. Run it from the top, after changing any claim.
set -e
package=$PWD
scratch=$(mktemp -d)
trap 'rm -rf "$scratch"' EXIT
cd "$scratch"
stet new app tool empty >/dev/null
cd app
stet add "$package" you/sharpcorners
