#!/bin/sh
# Runs the built program, $PROGRAM, on assembly that's as large as it can be, and with real pipes.
set -eu
. "$(dirname "$0")/helpers.sh"

# Every limit is met at once, after a million comments and ten million separators on one line.
{
  yes '# a remark' | head -n 1000000
  yes ', ' | head -n 5000000 | tr -d '\n'
  echo "init [0] $(seq -s ' ' -f '%032g' 1 256)"
  seq -f 'init r%g -1' 0 15
  seq -f 'jz r0 _%031g' 255
  seq -f '_%031g:' 1000
  echo halt
} > largest.asm
cat largest.asm | exits_with 0 "$PROGRAM" --asm - --init "[1]=$(seq -s , 1001 1255)"
has_line 'halted at ff, after 256 instructions'
has_line 'r15 = 4294967295'
has_line '[0] = 1'
has_line '[255] = 1255'

# The last of its labels can be the target.
exits_with 5 "$PROGRAM" --asm largest.asm --until "$(printf '_%031d' 1000)"
has_line 'reached the target at ff, after 255 instructions'

# Endless input is refused as soon as it can't be a program.
is_refused() {
  exits_with 2 "$PROGRAM" --asm -
  [ ! -s out ]
  grep -qF -- "$1" err || { echo "no '$1' in: $(cat err)"; exit 1; }
}

is_refused 'is too long' < /dev/zero
yes halt | is_refused 'line 257: '
{ printf 'init [0]'; yes ' 1' | tr -d '\n'; } | is_refused 'line 1: the value 1 would go past'

# A pipe may split a byte-order mark, a word and a CR LF.
for piece in '\357' '\273\277ha' 'lt # stop\r' '\nhalt\r' 'zz'; do
  printf "$piece"
  sleep 0.1
done | is_refused 'line 3: expected an instruction, but found zz'
