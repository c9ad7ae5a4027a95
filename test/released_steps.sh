#!/bin/sh
# Releases a separate program that takes its calls from its input, and plays the tests' scripts on it.

. callers/helpers.sh

as_a_user < tests/steps.stet > "$box/src/steps.stet"
sed 's|^import ../tests/steps|import ./steps|' callers/play.stet | release 'a player of scripts'

expect_same "$(echo 'X P10 C11 Q R P1' | run | grep '^spread 2:')" \
  'spread 2: (X) (P10) (C11) Q P10 C11 R [10] P1 flush [1 in run 1]; 3 noise, 1 false start | 0 late, 1 dropped'

# The tests say what's right for each script that they write out in full. So the release only has to
# agree with the same program when it's built inside the package, as they are.
scripts=$(grep -oh 'outcome("[^"{]*"' tests/*.tests | cut -d '"' -f 2)
[ "$(echo "$scripts" | wc -l)" -ge 50 ] || fail "too few scripts were found: $scripts"
echo "$scripts" | run > "$box/released.txt"
echo "$scripts" | stet run callers/play.stet > "$box/inside.txt"
diff "$box/inside.txt" "$box/released.txt"
