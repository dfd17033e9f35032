#!/bin/sh
# Runs the built program, $PROGRAM, up to its default limit and just past it.
set -eu
. "$(dirname "$0")/helpers.sh"

# With no --limit, an endless loop ends after a million instructions, whatever the delays.
echo '3101 e000' > endless.hex
cat > at_limit <<END
reached the limit at 00, after 1,000,000 instructions
r1 = 500000

self-timed  24,007,801 ns, with 999,998 stale instructions dropped
clocked     76,000,038 ns, in 2,000,001 cycles of 38 ns
speedup     3.17
additions   500,000, with a mean longest carry chain of 1.0 bits out of 32
END
exits_with 3 "$PROGRAM" --hex endless.hex --show summary
diff at_limit out
for delays in "--branch 100" "$longest"; do
  exits_with 3 "$PROGRAM" --hex endless.hex --show summary $delays
  [ "$(head -n 3 out)" = "$(head -n 3 at_limit)" ]
done

# The other views end there too. They print too much to save.
for view in table events; do
  { "$PROGRAM" --hex endless.hex --show $view || echo "exit $?"; } | tail -n 8 > out
  { cat at_limit; echo 'exit 3'; } | diff - out
done

# This program's halt is its millionth instruction.
echo '1107 21a1 211e 31ff f103 0000' | exits_with 0 "$PROGRAM" --hex - --show summary
diff - out <<END
halted at 05, after 1,000,000 instructions

self-timed  30,524,244 ns, with 999,994 stale instructions dropped
clocked     94,999,924 ns, in 2,499,998 cycles of 38 ns
speedup     3.11
additions   499,998, with a mean longest carry chain of 15.0 bits out of 32
END

# To go round its loop once more, it needs a higher limit.
echo '1107 21a1 211f 31ff f103 0000' > longer.hex
exits_with 3 "$PROGRAM" --hex longer.hex --show summary
has_line 'reached the limit at 04, after 1,000,000 instructions'
exits_with 0 "$PROGRAM" --hex longer.hex --show summary --limit 10000000000
diff - out <<END
halted at 05, after 1,000,002 instructions

self-timed  30,524,304 ns, with 999,996 stale instructions dropped
clocked     95,000,114 ns, in 2,500,003 cycles of 38 ns
speedup     3.11
additions   499,999, with a mean longest carry chain of 15.0 bits out of 32
END

# Its halt is then a target that's too far off for the default limit.
exits_with 3 "$PROGRAM" --hex longer.hex --show summary --until 05
has_line 'reached the limit at 04, after 1,000,000 instructions'
exits_with 3 "$PROGRAM" --hex longer.hex --show summary --limit 1000001
sed 's/the limit/the target/' out > at_target
exits_with 5 "$PROGRAM" --hex longer.hex --show summary --until 05 --limit 10000000000
diff at_target out
