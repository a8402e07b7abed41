#!/bin/sh
# A report or a help text that couldn't be written has to end with exit code 3, and say so.
if [ ! -w /dev/full ]; then
  echo "there's no device that's always full" > "$SKIP_FILE"
  exit 0
fi

echo '{"regions": [], "bidders": [], "increment_percent": 10, "activity_percent": 80}' > rules.json
for argument in rules.json --help; do
  "$PROGRAM" "$argument" > /dev/full 2> errors
  code=$?
  cat errors
  [ "$code" -eq 3 ] && grep -q '^clock-auction: the output is incomplete: ' errors || exit 1
done
