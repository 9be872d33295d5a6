# What the scripts in this folder share. Each runs in an empty folder, with the built program's path
# in $PROGRAM. This file has no #! line, so that it isn't run as a test.

repeat() { awk -v text="$1" -v count="$2" 'BEGIN { while (count-- > 0) printf "%s", text }'; }

# Runs a command, saves what it prints in the files out and err, and checks its exit code.
expect_exit() {
  expected_code=$1
  shift
  code=0
  "$@" > out 2> err || code=$?
  if [ "$code" != "$expected_code" ]; then
    echo "$*: expected exit code $expected_code, but got $code: $(cat err)"
    exit 1
  fi
}

# Takes an exit code, some text that the error has to have, and a command that mustn't print a name.
expect_refusal() {
  refusal_code=$1
  refusal_text=$2
  shift 2
  expect_exit "$refusal_code" "$@"
  test ! -s out
  grep -qF -- "$refusal_text" err || { echo "expected '$refusal_text' in: $(cat err)"; exit 1; }
}
