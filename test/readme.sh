#!/bin/sh
# Runs README.md's example of signaling by messages. It's run as a test, so that time is simulated.
set -eu

mkdir -p tmp
trap 'rm -f tmp/signaling.stet' EXIT
sed -n '/^### Signaling by messages/,/^```$/p' README.md |
  sed -e '1,/^```stet$/d' -e '$d' -e 's|hotel/trunk|trunk|' > tmp/signaling.stet

cat >> tmp/signaling.stet <<'END'

test "a call is opened, heard, closed and released" {
  expect main() == 0
  expect Console.print.calls.map(call => call.args.t)
    == ["call 1 is open", "call 1: Buenos dia", "booking: two nights in Tulum", "call 1 is released"]
}
END

stet test tmp/signaling.stet
