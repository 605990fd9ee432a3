# What the scripts that run large scenarios share. It has no #! line, so it isn't run by itself.

# Usage: expect_totals SECONDS FILE TOTALS [OPTION]...
# Runs a scenario through the built program, $PROGRAM, within a time limit. TOTALS is an extended
# regular expression, and has to match the whole of the last line.
expect_totals() {
  seconds=$1 file=$2 pattern=$3
  shift 3
  timeout "$seconds" "$PROGRAM" run "$@" "$file" > out ||
    { echo "$file: failed, or took over $seconds s"; exit 1; }
  tail -n 1 out | grep -qxE "$pattern" ||
    { echo "$file: expected '$pattern', but got: $(tail -n 1 out)"; exit 1; }
}
