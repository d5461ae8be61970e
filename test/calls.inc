# What the scripts that open older data use to call the server.

# Takes who is calling, the route and its arguments.
call() {
  curl -sS --max-time 60 -H 'content-type: application/json' -b "$1.cookies" -c "$1.cookies" \
    -d "$3" -o answer -w '%{http_code}' "$URL/_calls/$2" >status
}

# Prints each value that the last answer has for a field, with | between them.
values() { grep -o "\"$1\":[^,}]*" answer | cut -d: -f2- | tr -d '"' | paste -sd '|' -; }

expect() { [ "$1" = "$2" ] || { echo "got '$1' and not '$2', from $(cat answer)"; exit 1; }; }
