#!/bin/sh
# Adds the package to new apps, as README.md says to. `stet add` checks the package as a dependency,
# and can refuse what `stet prove` and `stet release` accept here.
set -eu

package=$PWD
apps=$(mktemp -d)
trap 'rm -rf "$apps"' EXIT

fail() {
  printf '%s\n' "$@" >&2
  exit 1
}

start_app() {
  stet new "$apps/$1" tool empty >/dev/null
  cd "$apps/$1"
}

# Runs a command of stet's, which has to pass with no warning that something isn't proved.
passes() {
  said=$(stet "$@" 2>&1) || fail "stet $1 exited with $?:" "$said"
  [ "$(printf '%s\n' "$said" | tail -n 1)" = "$1: passed." ] || fail "stet $1 didn't pass:" "$said"
  if printf '%s\n' "$said" | grep -qiE 'not proved|not ready'; then fail "stet $1 warned:" "$said"; fi
}

start_app empty
passes add "$package" market/tiplog
