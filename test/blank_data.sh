#!/bin/sh
# Starts the built server on blank_data/, which the forum saved when spaces and U+FFFC told names
# apart, and text could be blank. In it, ann@ has joined as "Ann Lee", lee@ as "AnnLee", cy@ as "Cy"
# and U+FFFC, and blank@ as just U+FFFC, and third@ is invited as "Ann L ee". Cy started a thread,
# which Admin renamed to U+2800. Then Ann started one whose title and post are U+200B, and Lee
# reported that post with U+200B as the reason.
set -eu
. "$(dirname "$0")/server.inc"

cp -R "$(dirname "$0")/blank_data" data
start_server SMTP=log
for person in admin ann lee cy blank; do sign_in "$person"; done

call ann threads/list '{"filter":"mine","search":"","before":""}'
thread="\"thread_id\":\"$(values id)\""
for person in ann lee cy blank; do
  call "$person" posts/reply "{$thread,\"written\":{\"body\":\"Hello\"}}"
done
call ann posts/page "{$thread,\"wanted\":1}"
expect "$(values author)" "Ann Lee|Ann Lee|AnnLee|Cy$(printf '\357\277\274')|Unnamed"

call admin people/invite '{"name":"Ann L ee","email":"third@example.com","role":"member"}'
expect "$(cat status)" 200
call admin people/invite '{"name":"Cy","email":"fourth@example.com","role":"member"}'
expect "$(values message)" 'Someone here already has that name.'

call ann threads/list '{"filter":"latest","search":"","before":""}'
expect "$(values title)" 'Untitled|Untitled'
call admin queue/page '{"wanted":1}'
expect "$(values title)" Untitled
call admin queue/remove "{$thread,\"number\":1,\"reporter_ids\":[\"$(values reporter_id)\"]}"
expect "$(cat status)" 200
