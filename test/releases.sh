#!/bin/sh
# Releases separate programs that use this package, and runs them.

. test/callers/helpers.sh

release 'a relay' < test/callers/relay.stet
expect_same "$(stet run test/callers/station.stet | run)" relayed

for ending in flush reset; do
  sed -n '/^```stet$/,/^```$/p' README.md | sed "/^\`\`\`/d; s/sorter\.flush/sorter.$ending/" \
    | release "README.md's example, with a $ending"
  expect_same "$(run)" 'a message for tick 7
tick 7 is at 1200, -300
5 bytes of noise'
done

release 'a lone grouper' < test/callers/lone_grouper.stet
expect_same "$(run)" 'a fix for tick 10'
