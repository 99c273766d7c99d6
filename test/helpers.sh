# What the scripts here and in slow/ share. It has no #! line, so that it isn't run as a test.

fail() {
  echo "$1" >&2
  exit 1
}

# expect_exit CODES COMMAND... runs the command, and saves what it prints in the files out and err.
# CODES is the exit code that it has to give, or a choice such as '0 or 4'.
expect_exit() {
  expected_codes=$1
  shift
  code=0
  "$@" > out 2> err || code=$?
  case " $expected_codes " in *" $code "*) return ;; esac
  if [ "$1" = timeout ] && [ "$code" = 124 ]; then fail "$*: it ran out of time"; fi
  fail "$*: expected exit code $expected_codes, but got $code: $(cat err)"
}

# expect_text FILE TEXT checks that the file has this text somewhere.
expect_text() {
  grep -qF -- "$2" "$1" || fail "expected '$2' in $1, which ends: $(tail -c 2000 "$1")"
}

# expect_line PATTERN checks that some whole line of the output matches.
expect_line() {
  grep -qx -- "$1" out || fail "expected a line '$1' in out, which ends: $(tail -c 2000 out)"
}

# expect_lines COUNT PATTERN checks that exactly this many whole lines of the output match.
expect_lines() {
  count=$(grep -cx -- "$2" out || true)
  [ "$count" = "$1" ] || fail "expected $1 lines '$2' in out, but got $count"
}

# Writes the file letters, with 10,000 whole letters of about 2,500 characters.
write_whole_letters() {
  words=$(yes 'Please keep our parish in one district. ' | head -n 62 | tr -d '\n')
  seq 10000 | sed "s/.*/Letter &. $words/" > letters
}

# milliseconds_for COMMAND... prints how long the command takes.
milliseconds_for() {
  start=$(date +%s%N)
  "$@"
  echo $((($(date +%s%N) - start) / 1000000))
}
