#!/bin/sh
# A flag that's out of range is refused by name, with exit code 2.
set -e

for bad in turns=0 turns=101 turn-rate=0 turn-rate=181 range-step=0 range-step=11 \
  bearing-step=0 bearing-step=7 order-time=0s wait-time=0s wait-time=999ms; do
  flag="--${bad%=*}"
  code=0
  timeout 10 "$PROGRAM" --listen "127.0.0.1:$PORT" "$flag" "${bad#*=}" 2>error.txt || code=$?
  test "$code" = 2
  grep -q -e "$flag" error.txt
done
