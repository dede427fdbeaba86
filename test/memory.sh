#!/bin/sh
# People size their machines by README.md, so this measures the peak memory of tests/peak.stet's jobs.

set -eu

# Prints the number that comes just before these words in README.md, which has to give just one.
figure() {
  found=$(grep -o "[0-9][0-9.,]* $1" README.md | cut -d ' ' -f 1 | sort -u)
  case $found in
    '' | *[!0-9]*) echo "README.md has to give one whole number of \"$1\"" >&2; return 1 ;;
    *) echo "$found" ;;
  esac
}

per_batch=$(figure "bytes for each batch")
per_thousand=$(figure "bytes for every thousand records")

work=$(mktemp -d)
trap 'rm -rf "$work"' EXIT
stet build tests/peak.stet -o "$work/peak" >"$work/log" 2>&1 || { cat "$work/log"; exit 1; }
status=0

# Runs a job, and sets $peak and $outcome.
run() {
  job=$*
  STET_CORES=4 "$work/peak" "$@" >"$work/printed" || { echo "$job: exited with $?"; exit 1; }
  read -r peak outcome <"$work/printed"
}

at_most() {
  [ "$peak" -le "$1" ] || { echo "$job: peaked at $peak bytes, which is over $1"; status=1; }
}

# If one of these changes, undo the change to the code.
gives() { [ "$outcome" = "$1" ] || { echo "$job: the outcome changed to $outcome"; status=1; }; }

drawn_lists() {
  for seed in $(seq "$2" "$3"); do run drawn "$1" "$seed"; at_most "$limit"; done
}

# A list that's partly in order takes at most a fifth more than one that's all scattered.
run start grouped 0; gives f1e951c7a5ef3d70; at_most 420000000
limit=$((peak * 6 / 5))
run start grouped 8192; gives 0a92a33dc3a309b4; at_most $limit
run start grouped 2000000; gives 9177f9cdf1b60066; at_most $limit
drawn_lists grouped 1 16

run start plain 0; gives c243b2115211f276; at_most 420000000
limit=$((peak * 6 / 5))
run start plain 8192; gives ce6c37d104dc7aa0; at_most $limit
run start plain 2000000; gives 0f081fc2dee42a08; at_most $limit
drawn_lists plain 17 32

# README.md's figures are round ones, and the process takes a few megabytes of its own.
at_most_about() { at_most $(($1 * 11 / 10 + 4000000)); }

# A lone worker holds the order, at 8 bytes for each record, and its batches, at up to 10 more.
size=20000000
for batch_size in 1 2 3 9 33 500; do
  run batches $size $batch_size
  at_most_about $((18 * size + per_batch * size / batch_size))
done

# A sample holds 16 bytes for each record drawn, and more for those that it's drawn from.
for size in 200000000 1000000000 20000000000; do
  for count in 10 20000000; do
    run sample $size $count
    at_most_about $((16 * count + per_thousand * size / 1000))
  done
done

exit $status
