# The checks that run.sh and speed.sh share. Each script runs in an empty folder, and $PROGRAM is
# the built program.

fail() {
  printf '%s\n' "$1"
  exit 1
}

# Runs the program, and saves what it prints in the files out and err. The first argument is the
# exit code to expect, or a pattern such as '[01]'. A request should take a few seconds at most, and
# the limit allows for a slow and busy machine.
expect_exit() {
  expected_code=$1
  shift
  code=0
  timeout 20 "$PROGRAM" "$@" > out 2> err || code=$?
  case $code in
    $expected_code) ;;
    *) fail "$*: expected exit code $expected_code, but got $code (124 is a timeout): $(cat err)" ;;
  esac
}

# Checks that a file holds some text.
expect_text() {
  grep -qF -- "$2" "$1" || fail "expected '$2' in $1, but it ends: $(tail -c 500 "$1")"
}

# Checks all the set lines in the file out, joined by semicolons.
expect_settings() {
  listed=$(sed -n 's/^  set //p' out | paste -sd ';' -)
  [ "$listed" = "$1" ] || fail "expected the settings '$1', but got: $(echo "$listed" | cut -c -500)"
}

# A long plan takes several kilobytes, so the whole of the file out is compared by its checksum.
expect_checksum() {
  [ "$(cksum < out)" = "$1" ] || fail "the plan has changed: $(cut -c -100 out)"
}
