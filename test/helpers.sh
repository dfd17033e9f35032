# What the scripts share.

# Runs a command, saves what it prints in the files out and err, and checks its exit code.
exits_with() {
  wanted=$1
  shift
  code=0
  "$@" > out 2> err || code=$?
  [ "$code" = "$wanted" ] || { echo "$*: exited with $code, not $wanted: $(cat err)"; exit 1; }
}

has_line() {
  grep -qxF -- "$1" out || { echo "no line '$1' in: $(cat out)"; exit 1; }
}

# The options that make every delay as long as it can be.
longest=
for delay in fetch decode execute write carry memory handshake branch; do
  longest="$longest --$delay 1000000"
done
