#!/bin/sh
# Releases a separate program that takes its calls from its input, and checks what it prints.

. callers/helpers.sh

release 'a program of steps' < callers/steps.stet

# Takes a spread and steps, each step with the events that it should give, and the last counts.
check() {
  printed=$(echo "$1" | run)
  expect_same "$(echo "$printed" | sed 's/^x[0-9a-f]*:/bytes:/; s/ |.*//' | paste -sd ' ')" "$2"
  expect_same "$(echo "$printed" | sed -n '$s/.*| //p')" "$3"
  expect_same "$(echo "$printed" | grep -E '^(pause|flush|reset):' | grep -v ', 0 held')" ''
}

check '3 P10 S10 pause P11 S11 C10 pause P12 S12 C11 pause flush' \
  "P10: P10 S10: S10 pause: P11: P11 S11: S11 C10: C10 [10 C S] pause: \
P12: P12 S12: S12 C11: C11 [11 C S] pause: flush: [12 S]" \
  '8 messages in 182 bytes, 0 noise, 0 false starts, 0 held, 0 late, 0 dropped'

check '3 P10 S10 flush P11 S11 C10 flush P12 S12 C11 flush' \
  "P10: P10 S10: S10 flush: [10 S] P11: P11 S11: S11 C10: C10 flush: [11 S] \
P12: P12 S12: S12 C11: C11 flush: [12 S]" \
  '8 messages in 182 bytes, 0 noise, 0 false starts, 0 held, 2 late, 0 dropped'

false_start=x25f003
check "3 $false_start P10 S10 pause $false_start P11 C10 pause flush" \
  'bytes: P10: S10: pause: P10 S10 bytes: P11: C10: pause: P11 C10 [10 C S] flush: [11]' \
  '4 messages in 86 bytes, 6 noise, 2 false starts, 0 held, 0 late, 0 dropped'

# The pause comes between the two halves of P11.
check '1 C10 pause P10 x230b00000064000000c8 pause x0000002003efb2bdda87 S10 flush' \
  'C10: C10 pause: P10: P10 bytes: pause: bytes: S10: S10 [10 C S] flush:' \
  '3 messages in 66 bytes, 20 noise, 1 false starts, 0 held, 0 late, 0 dropped'

check '0 P500 pause P1 pause P2 pause P3 flush' \
  'P500: P500 pause: P1: P1 pause: P2: P2 pause: P3: P3 [500] flush: [3 in run 1]' \
  '4 messages in 80 bytes, 0 noise, 0 false starts, 0 held, 2 late, 0 dropped'

check '2 P500 C501 pause reset P1 flush' \
  'P500: P500 C501: C501 pause: reset: [500] P1: P1 flush: [1 in run 1]' \
  '3 messages in 56 bytes, 0 noise, 0 false starts, 0 held, 0 late, 1 dropped'

check '0 P10 P999999 P11 P12 P999999 P13 P14 P999999 P15 P16 flush' \
  "P10: P10 P999999: P999999 [10] P11: P11 P12: P12 P999999: P999999 P13: P13 P14: P14 \
P999999: P999999 P15: P15 P16: P16 flush: [999999]" \
  '10 messages in 200 bytes, 0 noise, 0 false starts, 0 held, 6 late, 0 dropped'

# This is a C500 whose data is P900, without its last byte.
damaged=x251400f401000001000100238403000064000000c80000002003fbdaf2958bd480aae8
check "0 P500 $damaged P501 P502 P503 flush" \
  'P500: P500 bytes: P501: P900 [500] P501 P502: P502 P503: P503 [900] flush: [503 in run 1]' \
  '5 messages in 100 bytes, 15 noise, 1 false starts, 0 held, 2 late, 0 dropped'
