# What the scripts in this folder share. With no #! line, this isn't run as a test.

# Runs a command, saves what it prints in the files out and err, and checks its exit code. A command
# that fails has to leave out empty.
expect_exit() {
  expected_code=$1
  shift
  code=0
  "$@" > out 2> err || code=$?
  if [ "$code" != "$expected_code" ]; then
    echo "$*: expected exit code $expected_code, but got $code: $(cat err)"
    exit 1
  fi
  if [ "$code" != 0 ] && [ -s out ]; then
    echo "$*: failed, but wrote: $(head out)"
    exit 1
  fi
}

# Checks that the file $1 has the text $2.
expect_text() {
  grep -qF -- "$2" "$1" || { echo "expected '$2' in $1, but got: $(head "$1")"; exit 1; }
}

# Runs the awk statements $1, which can call `zone` to write a rectangular zone.
generate() {
  awk 'function zone(header, east, north, width, height) {
    print "zone", header
    print "corner", east, north
    print "corner", east + width, north
    print "corner", east + width, north + height
    print "corner", east, north + height
    print "end"
  }
  BEGIN { '"$1"' }'
}
