#!/bin/sh
# With 10,000 whole letters, no publisher that --help lists takes more than three times as long as
# the honest one, wherever the target is, with or without receipts. This takes a few minutes:
#
#     stet build && slow/every_publisher.sh tmp/main
set -eu

program=$1
letters=$(mktemp)
trap 'rm "$letters"' EXIT
words=$(yes 'Please keep our parish in one district. ' | head -n 62 | tr -d '\n')
seq 10000 | sed "s/.*/Letter &. $words/" > "$letters"

publishers=$("$program" --help | sed -n 's/.*--publisher.*(one of honest, \([^)]*\)).*/\1/p' | tr -d ,)
[ -n "$publishers" ]

# Prints the milliseconds that a run takes. It fails unless the run ends with 0 or 4.
time_run() {
  start=$(date +%s%N)
  "$program" --submissions "$letters" "$@" > /dev/null || [ $? = 4 ] || return 1
  echo $((($(date +%s%N) - start) / 1000000))
}

too_slow=0
for receipts in '' --receipts; do
  honest=$(time_run --publisher honest $receipts)
  echo "$honest ms: honest $receipts"
  for publisher in $publishers; do
    if [ "$publisher" = omit ] && [ -z "$receipts" ]; then continue; fi
    for target in 1 2500 5000 9999 10000; do
      taken=$(time_run --publisher "$publisher" --target $target $receipts)
      echo "$taken ms: $publisher --target $target $receipts"
      if [ "$taken" -gt $((3 * honest)) ]; then too_slow=$((too_slow + 1)); fi
    done
  done
done

echo "$too_slow runs took over three times as long as the honest one"
[ "$too_slow" = 0 ]
