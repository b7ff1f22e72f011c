#!/bin/sh
# Times two hours of 100 hosts, each writing its own line every 15 seconds. It takes some minutes.
# Run it in an empty folder, with $PROGRAM as the built program's path.
set -eu

now_ms() { echo $(($(date +%s%N) / 1000000)); }

for thousand in $(seq 0 47); do
  start=$(now_ms)
  for number in $(seq $((thousand * 1000)) $((thousand * 1000 + 999))); do
    echo "host=h$((number % 100)) $((number / 100 * 15000)) $number" | "$PROGRAM" write db
  done

  took=$(($(now_ms) - start))
  first=${first:-$took}
  echo "thousand $thousand: $took ms"
  [ "$took" -le $((2 * first)) ] || { echo "that's over twice as long as the first"; exit 1; }
done

[ "$("$PROGRAM" summarize db count --by '')" = "* 0 48000" ]
