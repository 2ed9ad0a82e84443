#!/bin/sh
# Adds this package to new projects, as README.md says to, and proves, releases and runs each.
# With no arguments it runs every case, and otherwise the ones that are named.
set -eu

package=$(cd "$(dirname "$0")/.." && pwd)
programs=$package/slow/programs
work=$(mktemp -d)
trap 'rm -rf "$work"' EXIT
trap 'exit 130' INT TERM
status=0

# Reports that the current case failed, and goes on, so that one run shows every step that fails.
fail() {
  echo "$name: FAILED: $1" >&2
  sed 's/^/    /' "$work/log" >&2
  status=1
}

# Runs a stet command, which has to pass and report nothing as unproved. Every release says that it
# hasn't proved "anything that the claims don't say", so that line doesn't count.
step() {
  code=0
  stet "$@" >"$work/log" 2>&1 || code=$?
  if [ "$code" != 0 ]; then
    fail "stet $1 exited with $code"
  elif grep -v "that the claims don't say" "$work/log" | grep -Eiq "(not |n't |un)proved"; then
    fail "stet $1 reported something as unproved"
  fi
}

# Enters a new project for a program. Its cache is empty, since a proof that this machine has kept
# could hide one that a user's wouldn't find.
new_project() {
  name=$1
  echo "$name"
  export STET_CACHE="$work/$name.cache"
  step new "$work/$name" tool empty
  cd "$work/$name"
  sed 's|^import winstack |import ui/winstack |' "$2" >src/main.stet
}

# Proves and releases the program, which has to print the given text.
release() {
  rm -rf out
  step prove
  step release
  if [ -x out/main ]; then
    out/main >"$work/printed" 2>"$work/log" || fail "the release exited with $?"
    printf '%s\n' "$1" | diff - "$work/printed" >"$work/log" || fail "it printed something else"
  else
    : >"$work/log"
    fail "there's no release"
  fi
}

# Takes all three steps with this package.
ship() {
  step add "$package" ui/winstack
  release "$1"
}

# Prints README.md's block in this language.
readme_block() {
  sed -n '/^```'"$1"'$/,/^```$/p' "$package/README.md" | sed '/^```/d'
}

readme_block stet >"$work/example.stet"
example_prints=$(readme_block text)

case_example() {
  new_project example "$work/example.stet"
  ship "$example_prints"
}

case_demo() {
  demo_prints=$(cd "$package" && stet run demo/main.stet)
  new_project demo "$package/demo/main.stet"
  ship "$demo_prints"
}

case_one_drag() {
  new_project one_drag "$programs/one_drag.stet"
  ship "on its title bar
Rect { x: 200, y: 200, width: 400, height: 300 }"
}

case_no_drag() {
  new_project no_drag "$programs/no_drag.stet"
  ship "Rect { x: 300, y: 200, width: 400, height: 300 }"
}

# The older copy comes from this repository's history. Adding it passes, but reports a guard as
# unproved, so that one step only has to exit with 0.
case_upgrade() {
  mkdir "$work/older"
  git -C "$package" archive 316f449 | tar -x -C "$work/older"
  new_project upgrade "$work/example.stet"
  stet add "$work/older" ui/winstack >"$work/log" 2>&1 || fail "the older copy wasn't added"
  release "$example_prints"
  ship "$example_prints"
}

case_every_call() {
  new_project every_call "$programs/every_call.stet"
  ship "2 displays
the dialog blocks the editor
and takes its click
1 closed
preview: Rect { x: 0, y: 0, width: 500, height: 700 }
canceled: Rect { x: 100, y: 100, width: 400, height: 300 }
tiled: Rect { x: 1960, y: 0, width: 960, height: 1080 }
nothing is active
restored: Rect { x: 1100, y: 50, width: 600, height: 400 }"
}

case_own_claims() {
  new_project own_claims "$programs/own_claims.stet"
  ship "Rect { x: 0, y: 0, width: 1000, height: 700 }"
}

# Proves a program that makes only the calls that are named, with nothing saved from another.
prove_calls() {
  name="some_calls ($*)"
  echo "$name"
  for call in "$@"; do
    grep -F "desktop.$call(" "$work/all_lines.stet" || fail "no line calls $call"
  done >"$work/lines"
  { sed '/var desktop/q' "$work/all_lines.stet" && cat "$work/lines" && echo "}"; } >src/main.stet
  rm -rf proofs
  step prove --fresh
}

# Tries each of the package's calls alone, and then five sets of them that are drawn at random.
case_some_calls() {
  new_project some_calls "$programs/one_call_per_line.stet"
  cp src/main.stet "$work/all_lines.stet"
  step add "$package" ui/winstack
  calls=$(sed -n 's/^pub fn Desktop\.\([a-z_]*\)(.*/\1/p' "$package/winstack.stet" | grep -vx new)
  for alone in $calls; do prove_calls "$alone"; done
  for count in 2 3 5 8 13; do prove_calls $(echo "$calls" | sort -R | head -n "$count"); done
}

[ $# -gt 0 ] || set -- example demo one_drag no_drag upgrade every_call own_claims some_calls
for each in "$@"; do "case_$each"; done
if [ "$status" = 0 ]; then echo "All passed."; else echo "Some failed."; fi
exit "$status"
