#!/bin/sh
# Sends the built server two asks for each of 21 threads, all at once from one account, and each with
# the longest note. A thread takes just one, and the day has room for 20.
set -eu

ADMIN_EMAIL=ann@example.com ADMIN_PASSWORD=a-long-password "$PROGRAM" >server.log 2>&1 &
server=$!
trap 'kill "$server"; wait "$server" || true' EXIT
curl -sS --retry 30 --retry-delay 1 --retry-connrefused -o /dev/null "$URL/healthz" 2>/dev/null

call() {
  route=$1
  shift
  curl -sS --max-time 60 -H 'content-type: application/json' -b cookies "$@" "$URL/_calls/$route"
}

call account/sign_in -c cookies -o /dev/null -d '{"email":"ann@example.com","password":"a-long-password"}'
longest=$(yes 🐢 | head -n 300 | tr -d '\n')
for i in $(seq 21); do
  thread=$(call threads/start -d '{"opening":{"title":"Bike lanes","body":"Do we need one?"}}')
  for _ in 2 3; do call posts/reply -o /dev/null -d "{\"thread_id\":$thread,\"written\":{\"body\":\"Yes\"}}"; done
  printf '{"thread_id":%s,"note":"%s"}' "$thread" "$longest" >"ask.$i"
done

# The limit starts again at midnight UTC, so the race mustn't run across that.
while [ "$(date -u +%H%M%S)" -ge 235945 ]; do sleep 1; done

(
  for i in $(seq 21); do
    for window in 1 2; do call requests/ask -d "@ask.$i" -o /dev/null -w '%{http_code}\n' >"status.$i.$window" & done
  done
  wait
)

sent=$(cat status.* | grep -c 200)
refused=$(cat status.* | grep -c 400)
queued=$(call queue/page -d '{"wanted":1}' | grep -o "\"note\":\"$longest\"" | wc -l)
echo "sent $sent, refused $refused and queued $queued"
[ "$sent $refused $queued $(call queue/size -d '{}')" = "20 22 20 20" ]
