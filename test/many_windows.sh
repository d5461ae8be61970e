#!/bin/sh
# Sends the built server forty of the longest replies at once, from one account. It serves them on
# several cores, which a scene only simulates. The thread's share has room for just two.
set -eu
. "$(dirname "$0")/server.inc"

start_server ADMIN_EMAIL=ann@example.com ADMIN_PASSWORD=a-password
sign_in ann
call ann threads/start '{"opening":{"title":"Bike lanes","body":"Do we need one?"}}'
longest=$(yes 🐢 | head -n 5000 | tr -d '\n')
reply="{\"thread_id\":$(cat answer),\"written\":{\"body\":\"$longest\"}}"

(
  for window in $(seq 40); do call_in "window.$window" ann posts/reply "$reply" & done
  wait
)

posted=$(grep -hx '[0-9][0-9]*' window.*/answer | sort -n | tr '\n' ' ')
refused=$(grep -l 'your share of this thread is full' window.*/answer | wc -l)
echo "posted as ${posted}and refused $refused times"
[ "$posted" = "2 3 " ] && [ "$refused" -eq 38 ]
