# What the scripts share. Each runs in an empty folder, with the built program in $PROGRAM.

# Usage: expect_exit CODE ARGUMENT...
# Runs the program, and leaves what it prints in the files out and err. If the script has set
# cpu_seconds, the program gets only that much processor time.
expect_exit() {
  expected=$1
  shift
  code=0
  (
    if [ -n "${cpu_seconds:-}" ]; then ulimit -t "$cpu_seconds"; fi
    exec "$PROGRAM" "$@"
  ) > out 2> err || code=$?
  [ "$code" = "$expected" ] ||
    { echo "$*: expected exit code $expected, but got $code: $(tail out err)"; exit 1; }
}

# Usage: expect_last LINE ARGUMENT...
# The program has to succeed, and print this line last. A * in it stands for any text.
expect_last() {
  pattern=$1
  shift
  expect_exit 0 "$@"
  last_line=$(tail -n 1 out)
  case $last_line in
    $pattern) ;;
    *) echo "$*: expected '$pattern', but got '$last_line'"; exit 1 ;;
  esac
}

# Usage: expect_text FILE TEXT
expect_text() {
  grep -qF -- "$2" "$1" || { echo "expected '$2' in $1, but got: $(cat "$1")"; exit 1; }
}
