# For scripts that ship a program as a user would, from a project of its own that adds this package.
# A release from inside the package isn't the same, and has passed where a user's failed.

set -eu
package=$PWD
box=$(mktemp -d)
trap 'rm -rf "$box"' EXIT

fail() {
  echo "$1" >&2
  exit 1
}

# Only shows a command's output if it fails.
in_box() {
  output=$(cd "$box" && "$@" 2>&1) || fail "$output"
}

in_box stet new . tool empty
echo '  may read stdin' >> "$box/package.stet"
in_box stet add "$package" bus/wiresort

# Has the code on standard input import the package by the name that it was added under.
as_a_user() { sed 's|^import wiresort|import bus/wiresort|'; }

# Releases the program on standard input. The arguments are its name, and any code to add to it.
release() {
  echo "releasing $1${2:+, with more code}"
  as_a_user > "$box/src/main.stet"
  echo "${2:-}" >> "$box/src/main.stet"
  in_box stet release
}

run() { "$box/out/main"; }

expect_same() {
  [ "$1" = "$2" ] || fail "expected: $2
but got: $1"
}
