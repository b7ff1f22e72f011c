#!/bin/sh
# Runs a day of samples through the built program, with writers and queries at the same time.
set -eu

# Prints 240 rounds, which is an hour, for 250 series. The pods change every six hours.
hour_of_samples() {
  awk -v writer="$1" -v hour="$2" 'BEGIN {
    for (round = hour * 240; round < (hour + 1) * 240; round++)
      for (host = 0; host < 250; host++)
        printf "host=h%d,pod=p%d,writer=%s %.0f %d\n", host, hour / 6, writer,
          1700000000000 + round * 15000 + (round * host) % 7, host * 1000 + (round * round) % 41
  }'
}

write_a_day() {
  for hour in $(seq 0 23); do
    hour_of_samples "$1" "$hour" > "hour.$1"
    "$PROGRAM" write db < "hour.$1"
    cat "hour.$1" >> "sent.$1"
  done
}

check() { [ "$2" = "$3" ] || { echo "$1: expected $3, but got $2"; exit 1; }; }

"$PROGRAM" write db < /dev/null
write_a_day a & first=$!
write_a_day b & second=$!

# A query sees only whole writes, whatever is being sealed or merged.
for _ in $(seq 40); do
  "$PROGRAM" query db host=h7 > seen
  check "samples from part of a write" $(($(wc -l < seen) % 240)) 0
  sleep 0.05
done
wait $first
wait $second

# Each series' lines were sent in order of time.
increases=$(awk '{
  split($1, label, ",")
  line = sprintf("%s %.0f", label[2], $2 - $2 % 3600000)
  total[line] += !($1 in last) ? 0 : $3 < last[$1] ? $3 : $3 - last[$1]
  last[$1] = $3
} END { for (line in total) printf "%s %.0f\n", line, total[line] }' sent.a sent.b | LC_ALL=C sort)

hourly_increases() { "$PROGRAM" summarize db increase --step 3600000 --by pod; }

expected=$(cat sent.a sent.b | LC_ALL=C sort | cksum)
check "after the writes" "$("$PROGRAM" query db | LC_ALL=C sort | cksum)" "$expected"
check "increases after the writes" "$(hourly_increases)" "$increases"
"$PROGRAM" seal db
"$PROGRAM" merge db
check "after a merge" "$("$PROGRAM" query db | LC_ALL=C sort | cksum)" "$expected"
check "increases after a merge" "$(hourly_increases)" "$increases"
check "files" "$(ls db | wc -l)" 2
check "under 3 bytes a sample" $(($(cat db/* | wc -c) < 3 * 2880000)) 1

"$PROGRAM" query db host=h7 writer=a --from 1700040000000 --to 1700040060000 --stats > seen 2> stats
check "a minute of one series" "$(cat stats)" "opened blocks=1 chunks=1"

# The log is sealed by its size, even if its samples are all from one moment.
awk 'BEGIN { for (i = 0; i < 200000; i++) printf "id=%0200d 0 %d\n", i, i }' > wide
"$PROGRAM" write wide.db < wide
check "a large write" "$("$PROGRAM" status wide.db | cut -d ' ' -f 1,5)" "2.block series=200000"
"$PROGRAM" query wide.db | cmp - wide
"$PROGRAM" summarize wide.db last --by id | cmp - wide

# One wrong byte is found in the middle of a large block.
"$PROGRAM" discard wide.db 2.block 2> refused || true
check "a sound block" "$(cat refused)" "metrics: that file isn't damaged, so it was kept"
printf x | dd of=wide.db/2.block bs=1 seek=20000000 conv=notrunc 2> /dev/null
check "a damaged block" "$("$PROGRAM" discard wide.db 2.block)" "discarded 2.block from=0 to=0"
check "files after a discard" "$(ls -A wide.db)" manifest
