#!/bin/sh
# Runs the built program, $PROGRAM, on its largest program and delays, and with real pipes.
set -eu
. "$(dirname "$0")/helpers.sh"

# All 256 addresses hold `addi r1 -1`, which is the bytes 31 ff, so the program goes round forever.
for _ in $(seq 256); do printf '\061\377'; done > countdown

# Ten million instructions give the same answer with the usual delays and with the longest.
for delays in "" "$longest"; do
  exits_with 3 "$PROGRAM" countdown --show summary --limit 10000000 $delays
  has_line 'reached the limit at 80, after 10,000,000 instructions'
  has_line 'r1 = 4284967296'
done
has_line 'clocked     660,000,066,000,000 ns, in 20,000,002 cycles of 33,000,000 ns'

# While one branch's news crawls back, a million stale instructions are dropped. They include
# writes, a store, a halt and the branch itself, over and over.
echo '1107 E005 1209 D100 0000 0000' > stale.hex
exits_with 0 "$PROGRAM" --hex stale.hex --show summary \
  --fetch 1 --decode 1 --execute 1 --write 1 --handshake 0 --branch 1000000
printf 'halted at 05, after 3 instructions\nr1 = 7\n\n' > expected
head -n 3 out | diff expected -
has_line 'self-timed  1,000,008 ns, with 1,000,002 stale instructions dropped'

# Every address is among them, and none of those fetches reaches a target.
for target in 00 02 ff; do
  exits_with 0 "$PROGRAM" --hex stale.hex --show summary --until $target \
    --fetch 1 --decode 1 --execute 1 --write 1 --handshake 0 --branch 1000000
  head -n 3 out | diff expected -
done

# Endless input is refused as soon as it can't be a program.
exits_with 2 "$PROGRAM" /dev/zero
grep -qF 'more than 256 instructions' err
exits_with 2 "$PROGRAM" --hex /dev/zero
grep -qF 'line 1: expected pairs of hex digits' err
yes 0000 | exits_with 2 "$PROGRAM" --hex -
grep -qF 'more than 256 instructions' err

# Text that's run as raw bytes gets its hint last, even if it's endless or a pipe splits it up.
hint='unclocked: this looks like text, so you may have meant --hex or --asm'
yes halt | exits_with 2 "$PROGRAM" -
printf '%s\n' 'unclocked: the program has more than 256 instructions' "$hint" | diff - err
echo '112a 0000' > text.hex
exits_with 1 "$PROGRAM" text.hex
{ printf '112a'; sleep 0.1; echo ' 0000'; } | "$PROGRAM" - > both 2>&1 || [ $? = 1 ]
{ cat out; echo "$hint"; } | diff - both
{ printf '112a'; sleep 0.1; printf '\000\000'; } | exits_with 0 "$PROGRAM" -
[ ! -s err ]

# A program may come after a million lines of comments.
{ yes '# a remark' | head -n 1000000; echo 0000; } | exits_with 0 "$PROGRAM" --hex -
has_line 'halted at 00, after 1 instruction'

# A pipe may split a byte-order mark, and a CR LF.
for piece in '\357' '\273' '\277112a # set\r' '\n0000\r' 'zz'; do
  printf "$piece"
  sleep 0.1
done | exits_with 2 "$PROGRAM" --hex -
grep -qF 'line 3: expected pairs of hex digits' err

# An endless run streams its rows, and ends when its reader goes away.
[ "$("$PROGRAM" countdown --limit 10000000000 | head -n 100000 | wc -l)" -eq 100000 ]

if [ -w /dev/full ]; then
  code=0
  "$PROGRAM" countdown --limit 10000000000 > /dev/full 2> err || code=$?
  [ "$code" = 4 ] || { echo "lost output gave exit code $code"; exit 1; }

  # The hint follows the message about lost output, and losing the hint changes nothing.
  exits_with 4 sh -c '"$0" text.hex > /dev/full' "$PROGRAM"
  [ "$(sed 1d err)" = "$hint" ]
  exits_with 1 sh -c '"$0" text.hex 2> /dev/full' "$PROGRAM"
  { cat out; echo "$hint"; } | diff - both
fi
