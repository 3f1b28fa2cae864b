# What the scripts that run a benchmark share. It has no #! line, so it isn't run as one of them.
set -eu

folder=$(mktemp -d)
trap 'rm -rf "$folder"' EXIT

# Builds bench/$1.stet, and runs it with the other arguments. The checks below read what it printed.
run_benchmark() {
  stet build "bench/$1.stet" -o "$folder/benchmark"
  TIMEFORMAT='%R %U %S'
  { time "$folder/benchmark" "${@:2}" > "$folder/printed" 2>&3; } 3>&2 2> "$folder/total"
  cat "$folder/printed" "$folder/total"
}

# Fails if an awk condition is true of any line that it printed, and gives that line and a reason.
refuse_line() {
  awk -v reason="$2" "$1"' { print $0 ": " reason; exit 1 }' "$folder/printed"
}

expect_seconds_at_most() {
  refuse_line "\$2 > $1 * 1000000" "that took too long"
}

expect_one_thread() {
  awk '$2 + $3 > 1.1 * $1 { print "it took more CPU time than time"; exit 1 }' "$folder/total"
}

expect_printed() {
  echo "$1" | diff - "$folder/printed"
}
