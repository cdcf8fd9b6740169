# What the scripts that add the package to a new app share.

package=$PWD
apps=$(mktemp -d)
trap 'rm -rf "$apps"' EXIT

fail() {
  printf '%s\n' "$@" >&2
  exit 1
}

start_app() {
  stet new "$apps/$1" tool empty >/dev/null
  cd "$apps/$1"
}

# Runs a command of stet's, which has to pass with no warning that something isn't proved.
passes() {
  said=$(stet "$@" 2>&1) || fail "stet $1 exited with $?:" "$said"
  [ "$(printf '%s\n' "$said" | tail -n 1)" = "$1: passed." ] || fail "stet $1 didn't pass:" "$said"
  if printf '%s\n' "$said" | grep -qiE 'not proved|not ready'; then fail "stet $1 warned:" "$said"; fi
}

app_prints() {
  passes build
  printed=$(tmp/main)
  [ "$printed" = "$1" ] || fail "the app printed:" "$printed" "and not:" "$1"
}

# The package's name comes from README.md, so that it can't go stale.
name=$(sed -n 's/.*`stet add DIR \([^`]*\)`.*/\1/p' README.md)
