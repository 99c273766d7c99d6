#!/bin/sh
# With 10,000 whole letters, no publisher that --help lists takes more than three times as long as
# the honest one, wherever the target is, with or without receipts. This takes a few minutes:
#
#     stet build && slow/every_publisher.sh tmp/main
set -eu
. "$(dirname "$0")/../test/helpers.sh"

program=$(realpath "$1")
folder=$(mktemp -d)
trap 'rm -r "$folder"' EXIT
cd "$folder"
write_whole_letters

expect_exit 0 "$program" --help
publishers=$(sed -n 's/.*--publisher.*(one of honest, \([^)]*\)).*/\1/p' out | tr -d ,)
[ -n "$publishers" ] || fail "--help lists no cheating publishers"

# The reports aren't read, and saving them would only blur the times.
ln -sf /dev/null out

time_run() {
  milliseconds_for expect_exit '0 or 4' "$program" --submissions letters "$@"
}

too_slow=0
for receipts in '' --receipts; do
  honest=$(time_run --publisher honest $receipts)
  echo "$honest ms: honest $receipts"
  for publisher in $publishers; do
    if [ "$publisher" = omit ] && [ -z "$receipts" ]; then continue; fi
    for target in 1 2500 5000 9999 10000; do
      taken=$(time_run --publisher "$publisher" --target $target $receipts)
      echo "$taken ms: $publisher --target $target $receipts"
      if [ "$taken" -gt $((3 * honest)) ]; then too_slow=$((too_slow + 1)); fi
    done
  done
done

echo "$too_slow runs took over three times as long as the honest one"
[ "$too_slow" = 0 ]
