#!/bin/sh
# Starts the built server on old_data/, which the forum saved when names could be shared and removals
# weren't recorded. In it, ann@ and lee@ have joined as "Ann Lee", and third@ is invited by that
# name. Ann started a thread and read Lee's reply, and Admin exempted her and removed that reply.
# A scene couldn't sign them in, since it doesn't use real password hashes.
set -eu
. "$(dirname "$0")/server.inc"

cp -R "$(dirname "$0")/old_data" data
start_server ADMIN_EMAIL=second@example.com ADMIN_PASSWORD=a-password SMTP=log
for person in ann lee second; do sign_in "$person"; done

call second people/list '{}'
expect "$(values name)" 'Admin|Ann Lee|Ann Lee|Ann Lee|Admin'
expect "$(values role)" 'admin|member|member|member|admin'
call second people/invite '{"name":"Ann Lee","email":"third@example.com","role":"member"}'
expect "$(cat status)" 200
call second people/invite '{"name":"Ann Lee","email":"fourth@example.com","role":"member"}'
expect "$(values message)" 'Someone here already has that name.'

call ann threads/list '{"filter":"latest","search":"","before":""}'
expect "$(values last_read)" 2
thread="\"thread_id\":\"$(values id)\""
for person in ann lee; do call "$person" posts/reply "{$thread,\"written\":{\"body\":\"Hello\"}}"; done
call ann posts/page "{$thread,\"wanted\":1}"
expect "$(values author)" 'Ann Lee|Ann Lee|Ann Lee|Ann Lee'

call second posts/take_down "{$thread,\"number\":2,\"how\":\"remove\"}"
expect "$(cat status)" 200
call ann moderation/log "{$thread}"
expect "$(values sentence)" 'Admin exempted Ann Lee to answer questions.'

call second queue/size '{}'
expect "$(cat answer)" 0
call lee requests/report "{$thread,\"number\":1,\"reason\":\"Unkind\"}"
call second queue/page '{"wanted":1}'
expect "$(values reason)" Unkind
call second queue/keep "{$thread,\"number\":1,\"reporter_ids\":[\"$(values reporter_id)\"]}"
call lee requests/report "{$thread,\"number\":3,\"reason\":\"Unkind\"}"
call second queue/page '{"wanted":1}'
expect "$(values kept)" 1
