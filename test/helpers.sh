# What the scripts share. Each runs in an empty folder, and $PROGRAM is the built program.

fail() {
  echo "$*"
  exit 1
}

# Runs a command, saves what it prints in the files printed and errors, and checks its exit code.
expect_exit() {
  expected_code=$1
  shift
  code=0
  "$@" > printed 2> errors < /dev/null || code=$?
  [ "$code" = "$expected_code" ] ||
    fail "$*: expected exit code $expected_code, but got $code: $(cat errors)"
}

# Usage: expect_text FILE TEXT
expect_text() {
  grep -qF -- "$2" "$1" || fail "expected '$2' in $1, but got: $(cat "$1")"
}

# Usage: run_layout [--OPTION VALUE]... LINE...
# Runs the layout that has these lines, and saves its results in a new folder, out.
run_layout() (
  options=
  while [ "${1#--}" != "$1" ]; do
    options="$options $1 $2"
    shift 2
  done

  rm -rf out
  printf '%s\n' "$@" > in.tank
  expect_exit 0 "$PROGRAM" in.tank -o out $options
  [ ! -s errors ] || fail "expected no warning, but got: $(cat errors)"
)

# Takes run_layout's arguments, and all that should be printed on standard input. The saved report
# has to be the same, up to the list of files.
expect_report() {
  run_layout "$@"
  diff - printed
  head -n -2 printed | diff - out/report.txt
}
