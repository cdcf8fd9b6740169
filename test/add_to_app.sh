#!/bin/sh
# Adds the package to new apps, as README.md says to, and then builds and runs them. `stet add`
# checks the package as a dependency, and can refuse what `stet prove` and `stet release` accept here.
set -eu

package=$PWD
apps=$(mktemp -d)
trap 'rm -rf "$apps"' EXIT

fail() {
  printf '%s\n' "$@" >&2
  exit 1
}

start_app() {
  stet new "$apps/$1" tool empty >/dev/null
  cd "$apps/$1"
}

# Runs a command of stet's, which has to pass with no warning that something isn't proved.
passes() {
  said=$(stet "$@" 2>&1) || fail "stet $1 exited with $?:" "$said"
  [ "$(printf '%s\n' "$said" | tail -n 1)" = "$1: passed." ] || fail "stet $1 didn't pass:" "$said"
  if printf '%s\n' "$said" | grep -qiE 'not proved|not ready'; then fail "stet $1 warned:" "$said"; fi
}

app_prints() {
  passes build
  printed=$(tmp/main)
  [ "$printed" = "$1" ] || fail "the app printed:" "$printed" "and not:" "$1"
}

# Makes the app's code the first, second or third example in README.md.
copy_example() {
  awk -v wanted="$1" '/^```$/ { inside = 0 } inside; /^```stet$/ { inside = ++seen == wanted }' \
    "$package/README.md" >src/main.stet
}

# The package's name and the examples come from README.md, so that they can't go stale.
name=$(sed -n 's/.*`stet add DIR \([^`]*\)`.*/\1/p' README.md)

start_app example
passes add "$package" "$name"
copy_example 1
app_prints "1. Sprout the seed.
2. Hill the rows."
copy_example 2
app_prints "Lost 7's 1 to 1.
0 tips are left."
copy_example 3
app_prints "Refused [1, 2], and holds [3, 7]."
passes prove deps

# The package's own code only ever uses the simulated disk, so this app brings another.
start_app own_disk
cat >src/main.stet <<'STET'
import market/tiplog { Entry, Store }
import market/tiplog/disk { Disk, page_size }

type MemoryDisk { pages: List<List<u8>> = [] }

MemoryDisk is Disk {
  fn page_count(self) -> Size { @pages.size }

  fn read(edit self, page: Size, edit into: [u8]) { into.copy_from(@pages[page]) }

  fn write(edit self, page: Size, contents: [u8]) {
    while @pages.size <= page { @pages.push(List.filled(page_size, u8(0))) }
    @pages[page].copy_from(contents)
  }

  fn sync(edit self) {}
}

fn main() {
  var store = Store.open(MemoryDisk {})
  store.add([Entry { author: 7, number: 1, body: "Sprout the seed.".bytes }])
  for tip in store.history(7) {
    :single(body) = tip.content else panic("the tip has forked")
    Console.print("{tip.number}. {body.utf8_lossy()}")
  }
}
STET
passes add "$package" "$name"
app_prints "1. Sprout the seed."
passes prove deps
