#!/bin/sh
# Sends the built server two asks for each of 21 threads, all at once from one account, and each with
# the longest note. A thread takes just one, and the day has room for 20.
set -eu
. "$(dirname "$0")/server.inc"

start_server ADMIN_EMAIL=ann@example.com ADMIN_PASSWORD=a-password
sign_in ann
longest=$(yes 🐢 | head -n 300 | tr -d '\n')
for i in $(seq 21); do
  call ann threads/start '{"opening":{"title":"Bike lanes","body":"Do we need one?"}}'
  thread="\"thread_id\":$(cat answer)"
  for _ in 2 3; do call ann posts/reply "{$thread,\"written\":{\"body\":\"Yes\"}}"; done
  printf '{%s,"note":"%s"}' "$thread" "$longest" >"ask.$i"
done

# The limit starts again at midnight UTC, so the race mustn't run across that.
while [ "$(date -u +%H%M%S)" -ge 235945 ]; do sleep 1; done

(
  for i in $(seq 21); do
    for window in 1 2; do call_in "window.$i.$window" ann requests/ask "$(cat "ask.$i")" & done
  done
  wait
)

sent=$(cat window.*/status | grep -c 200)
refused=$(cat window.*/status | grep -c 400)
call ann queue/page '{"wanted":1}'
queued=$(grep -o "\"note\":\"$longest\"" answer | wc -l)
echo "sent $sent, refused $refused and queued $queued"
call ann queue/size '{}'
[ "$sent $refused $queued $(cat answer)" = "20 22 20 20" ]
