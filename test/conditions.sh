#!/bin/sh
# Many conditions, of any kind and in any order, take about as long from a block as from the log.
set -euf

# `id` and `uid` differ in every series, `zone` has three values, and each `nN` is rare.
awk -v count="${SERIES:-50000}" 'BEGIN {
  for (i = 1; i <= count; i++) printf "id=%d,uid=u%d,zone=z%d,n%d=x 0 1\n", i, i, i % 3, i % 500
}' > series
"$PROGRAM" write logged < series
"$PROGRAM" write sealed < series
"$PROGRAM" seal sealed
"$PROGRAM" status logged | grep -q '^1.log '

# Prints how many milliseconds a query of a store takes, and saves its lines.
time_query() {
  start=$(date +%s%N)
  "$PROGRAM" query "$@" > "$1.out"
  echo $((($(date +%s%N) - start) / 1000000))
}

# A busy machine can slow any one run, so the block gets three tries.
failed=0
compare() {
  kind=$1
  shift
  for _ in 1 2 3; do
    from_log=$(time_query logged "$@")
    from_block=$(time_query sealed "$@")
    cmp logged.out sealed.out
    echo "$kind: $from_log ms from the log, and $from_block ms from a block"
    if [ "$from_block" -le $((2 * from_log + 50)) ]; then return; fi
  done

  failed=1
}

numbered() { seq -f "$1" "${2:-500}"; }

compare "values left out" $(numbered 'id!=%g')
compare "patterns left out" $(numbered 'id!~%g?')
compare "one pattern, repeated" $(numbered 'id~*%g' | tr -d 0-9)
compare "values that contradict" $(numbered 'id=%g' 5000)
compare "two labels in turn" $(numbered '%g' 250 | sed 's/.*/id!=& uid!=u&/')
compare "a label with few values" $(numbered 'zone!~x%g*')
compare "rare labels" $(numbered 'n%g!=y')
compare "labels that no series has" $(numbered 'none%g=')

# The log stops testing a series at the first condition that it fails.
compare "patterns after a value" id=7 $(numbered 'uid!~*x%g*' 5000)
compare "patterns around a value" 'uid!~x*' id=7 $(numbered 'uid!~*x%g*' 5000)
compare "absent labels after a value" id=7 $(numbered 'none%g=' 20000)
compare "required labels after a value" id=7 $(numbered 'none%g!=' 20000)
exit $failed
