#!/bin/sh
# Releases separate programs that use this package, and runs them.

. callers/helpers.sh

# If one of the package's guards rests on a claim, every user's release has to prove the package's
# claims again, for callbacks and calls that were never tried here. So each must be proved without.
guards=$(stet check wiresort.stet -v 2>&1 | grep '^Guards')
echo "$guards" | grep -Eq 'proved, 0 remain; [0-9]+ panics on purpose$' || fail "$guards"

# A program that has any claim of its own does prove them again, so each is also tried with this.
own_claim='
pub fn doubled(n: u8) -> Int {
  claim result >= n

  2 * Int(n)
}'

readme_block() { sed -n "/^\`\`\`$1\$/,/^\`\`\`\$/p" README.md | sed '/^```/d'; }

for extra in '' "$own_claim"; do
  for ending in flush reset; do
    readme_block stet | sed "s/sorter\.flush/sorter.$ending/" |
      release "README.md's example, with a $ending" "$extra"
    expect_same "$(run)" "$(readme_block text)"
  done

  release 'a lone grouper' "$extra" < callers/lone_grouper.stet
  expect_same "$(run)" 'a fix for tick 10'

  release 'a relay' "$extra" < callers/relay.stet
  expect_same "$(stet run callers/station.stet | run)" relayed

  release 'every call' "$extra" < callers/every_call.stet
  expect_same "$(stet run callers/station.stet | run | grep -c '^relayed')" 8
done

release 'claims about a grouper' < callers/own_claims.stet
expect_same "$(run)" 'a fix for tick 10'
