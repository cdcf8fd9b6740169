#!/bin/sh
# Adds the package to a new app, as README.md says to, and then runs its examples. `stet add`
# checks the package as a dependency, and can refuse what `stet prove` and `stet release` accept here.
set -eu
. test/new_app.inc

# Makes the app's code one of the examples in README.md, counting from 1.
copy_example() {
  awk -v wanted="$1" '/^```$/ { inside = 0 } inside; /^```stet$/ { inside = ++seen == wanted }' \
    "$package/README.md" >src/main.stet
}

start_app example
passes add "$package" "$name"
copy_example 1
app_prints "7's tip 1: Sprout the seed.
7's tip 2: Hill the rows.
8's tip 1: Watch for frost."
copy_example 2
app_prints "Wrote tips 1, 2 and 6."
copy_example 3
app_prints "Refused [1], and holds [2, 3, 7]."
copy_example 4
app_prints "Lost 7's 1 to 1.
0 tips are left."
passes prove deps
