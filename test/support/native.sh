# The scripts that run an optimized program read this file first. Each is named for its program, so
# test/bench_whole.sh runs bench/whole.stet.
set -e
folder=$(mktemp -d)
trap 'rm -r "$folder"' EXIT

# Takes a program, a time limit in seconds and the program's arguments. Only what the program prints
# goes to standard output.
build_and_run() {
  program=$1
  seconds=$2
  shift 2
  stet build "$program" -o "$folder/program" >&2
  timeout "$seconds" "$folder/program" "$@"
}
