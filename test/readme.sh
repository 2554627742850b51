#!/bin/sh
# Runs README.md's three examples. They're run as tests, so that time is simulated.
set -eu

mkdir -p tmp
trap 'rm -f tmp/example.stet' EXIT

# Tests the example under this heading, with the test that's on standard input.
test_example() {
  sed -n "/^##* $1/,/^\`\`\`\$/p" README.md |
    sed -e '1,/^```stet$/d' -e '$d' -e 's|hotel/trunk|trunk|' > tmp/example.stet
  cat >> tmp/example.stet
  stet test tmp/example.stet
}

# The lines that README.md says the first one prints, each in quotes and followed by a comma.
printed=$(sed -n '/^It prints:$/,/^```$/p' README.md |
  sed -e '1,/^```text$/d' -e '$d' -e 's/.*/"&",/' | tr '\n' ' ')

test_example "Carrying a call" <<END

test "two calls share a packet" {
  expect main() == 0
  expect Console.print.calls.map(call => call.args.t) == [$printed]
}
END

test_example "Signaling by messages" <<'END'

test "a call is opened, heard, closed and released" {
  expect main() == 0
  expect Console.print.calls.map(call => call.args.t)
    == ["call 1 is open", "call 1: Buenos dia", "booking: two nights in Tulum", "call 1 is released"]
}
END

test_example "Changing a call's codec" <<'END'

test "a call turns into a fax and back" {
  expect main() == 0
  expect Console.print.calls.map(call => call.args.t)
    == ["load: 65600", "call 1: 10 bytes", "call 1: 80 bytes", "load: 9600", "call 1: 9 bytes"]
}
END
