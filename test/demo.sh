#!/usr/bin/env bash
# Runs the README's demo. The limits are wide, since a shell on a busy machine is a slow meter.
set -e
"$PROGRAM" --listen "127.0.0.1:$PORT" --max-skew 10s --window 10s > server.log &
server=$!
trap 'kill $server; wait $server' EXIT
for _ in $(seq 200); do
  if grep -q listening server.log; then break; fi
  sleep 0.05
done

"$(dirname "$0")/../demo.sh" "$PORT" > demo.log
cat demo.log
for position in roof hearth; do
  grep -q "$position < refused .* flue-changed roof 1 2$" demo.log
  grep -q "$position < draft .* 2 12500 5 6$" demo.log
  tail -n 2 demo.log | grep -q "$position < result .* 2 3 11834 11001 12500$"
done
