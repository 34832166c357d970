# For the scripts here, which each leave the program's latest output in the file `out`.

run_within_a_minute() {
  timeout 60 "$PROGRAM" "$@" > out || { echo "$*: no outcome within a minute"; exit 1; }
}

expect_line() {
  grep -qxF -- "$1" out && return
  echo "expected '$1', but the output begins and ends:"
  head -n 1 out
  tail -n 2 out
  exit 1
}
