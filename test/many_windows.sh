#!/bin/sh
# Sends the built server forty of the longest replies at once, from one account. It serves them on
# several cores, which a scene only simulates. The thread's share has room for just two.
set -eu

ADMIN_EMAIL=ann@example.com ADMIN_PASSWORD=a-long-password "$PROGRAM" >server.log 2>&1 &
server=$!
trap 'kill "$server"; wait "$server" || true' EXIT
curl -sS --retry 30 --retry-delay 1 --retry-connrefused -o /dev/null "$URL/healthz" 2>/dev/null

call() {
  route=$1
  shift
  curl -sS --max-time 60 -H 'content-type: application/json' "$@" "$URL/_calls/$route"
}

call account/sign_in -c cookies -o /dev/null -d '{"email":"ann@example.com","password":"a-long-password"}'
thread=$(call threads/start -b cookies -d '{"opening":{"title":"Bike lanes","body":"Do we need one?"}}')
longest=$(yes 🐢 | head -n 5000 | tr -d '\n')
printf '{"thread_id":%s,"written":{"body":"%s"}}' "$thread" "$longest" >reply.json

(
  for window in $(seq 40); do
    call posts/reply -b cookies -d @reply.json -o "answer.$window" &
  done
  wait
)

posted=$(grep -hx '[0-9][0-9]*' answer.* | sort -n | tr '\n' ' ')
refused=$(grep -l 'your share of this thread is full' answer.* | wc -l)
echo "posted as ${posted}and refused $refused times"
[ "$posted" = "2 3 " ] && [ "$refused" -eq 38 ]
