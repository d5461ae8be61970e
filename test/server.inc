# What the scripts use to start the built server and to call it.

# Takes any settings, as NAME=value. The server stops when the script does.
start_server() {
  env "$@" "$PROGRAM" >server.log 2>&1 &
  server=$!
  trap 'kill "$server"; wait "$server" || true' EXIT
  curl -sS --retry 30 --retry-delay 1 --retry-connrefused -o /dev/null "$URL/healthz" 2>/dev/null
}

# Takes who is calling, the route and its arguments, and writes the files `answer` and `status`.
call() {
  curl -sS --max-time 60 -H 'content-type: application/json' -b "$1.cookies" -c "$1.cookies" \
    -d "$3" -o answer -w '%{http_code}\n' "$URL/_calls/$2" >status
}

# Takes a new folder's name and then what `call` does. The call writes its files in that folder, so
# that several can run at once.
call_in() (
  mkdir "$1"
  cp "$2.cookies" "$1"
  cd "$1"
  call "$2" "$3" "$4"
)

sign_in() {
  call "$1" account/sign_in "{\"email\":\"$1@example.com\",\"password\":\"a-password\"}"
  expect "$(cat status)" 200
}

# Prints each value that the last answer has for a field, with | between them.
values() { grep -o "\"$1\":[^,}]*" answer | cut -d: -f2- | tr -d '"' | paste -sd '|' -; }

expect() { [ "$1" = "$2" ] || { echo "got '$1' and not '$2', from $(cat answer)"; exit 1; }; }
