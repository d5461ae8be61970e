# Slow Mode for the Loudest

A discussion forum that holds back only the people who are filling a thread. Once you have your share of its last ten posts, you wait until others have spoken or a day has passed, and you're shown exactly how many posts, and until when. A strip above each thread shows who has been taking up the room. Moderators set the share and exempt those who are there to answer questions, on a record that every member can read. NOTES.md has the rules in full.

## Starting it

    ADMIN_EMAIL=you@example.com ADMIN_PASSWORD=choose-one stet run --watch

Open http://127.0.0.1:8081 and sign in, or join with the code that the command prints in place of a mail. It needs Node 22.15 or later. The two settings are optional, but only an admin can make moderators, which they do under People. Admins can demote or disable each other. Anyone can join, unless share/joining.stet says otherwise.

## What's proved
`stet prove` shows these for every input. It takes the store and the sign-in library on trust, and says nothing about a call that panics.

Of every mutation, and also checked on each change as the server runs (src/rules.stet):
- Nobody posts while their share of the last ten posts is full, unless they're exempt or haven't posted there for a day.
- A post goes at the end of its thread, with its true author and time, and keeps all three. Withdrawn and removed posts are counted with the rest.
- Only its author withdraws a post, only a moderator removes one, and nobody rewrites one.
- Only a moderator changes a thread's share, exemptions or title, and each such change adds to a log that nobody can alter. That each decision has the effect that its name says is only tested.
- Nobody moves another's bookmark.

Of the functions that work out a wait (share/pace.stet, `access.check_turn` and `room.standing`):
- They hold back nobody else.
- The number of posts by others that they give will free you, and fewer won't. If nobody posts, the time that they give will, and no earlier one.
- No wait is over ten posts, nor over a day unless the server's clock has been set back.
- A post within a day of your last never takes you past your share, unless you're exempt.

## What's only tested
`stet test --scripts` tries these.
- A reply that's in turn is saved, and just once, through lost replies, crashes and restarts.
- Windows that post at once get no extra turn. That rests on the store making one change at a time, so it's tried in a simulation and against the built server.
- Everything that the screens show, including that they're given the right thread's and the right person's wait.
- No reply gives away a withdrawn post's words or what someone else has read, or shows a member another's email address.
- Joining, signing in and giving out roles.

## The code
- share/pace.stet is slow mode itself, and the place to start reading.
- src/ is the server. state.stet has the data, rules.stet what every change has to follow, and access.stet who may do what.
- site/src/ is the page, which starts in app.stet. Its tests are in src/scenes/, since they run the server too.

To take pictures of a forum that has people in it, which are saved in tmp/screenshots:

    stet eval src/main.stet 'neighbors().theo.open_tab("/").screenshot("threads")'

The page uses Stet's look, data table, pagination, dialogs, menus, tabs, toasts, tooltips, combobox, avatars and icons. It leaves out MultiSelect, since each exemption is a decision of its own that a stray Backspace shouldn't undo, and shortcuts, since there are too few commands for a palette. The strip is drawn by hand, as there's no part for it.

## Putting it online
Stet's pages are experimental, and `stet doc KNOWN.pages` lists their known bugs.

For a hosting service, run `stet release --verify --target x86_64-linux-gnu` and then `stet deploy docker`, which adds a Dockerfile and out/backup. Ship everything in out/, and give it these settings. `stet doc DEPLOY BACKUPS` has the rest.
- HOST=0.0.0.0 serves other machines, and PORT is 8080 by default. HOSTS lists the names that people call it by, separated by commas, such as notes.example.com or a router's nas.lan or nas.fritz.box. The server refuses any other, apart from an address or a local name such as localhost.
- STET_BEHIND_PROXY=https says that a proxy in front of it handles TLS. With no proxy, as on a local network, set it to `none`. Passwords and cookies then travel unencrypted.
- DATA is the folder that it saves in, which has to be on a disk that lasts. After the first start, set DATA_THERE=1, so that it won't start empty if that disk is missing. Back it up with `out/backup --from FOLDER --to NEW_FOLDER`, and never with cp.
- ADMIN_EMAIL and ADMIN_PASSWORD add an admin. Use an address that's yours, since its mail can reset the password. If no admin can sign in, a new address adds another.
- SMTP is the mail relay's HOST:PORT, and SMTP_LOGIN is user:password@HOST if it needs a login. MAIL_FROM is the sender's address, and SITE_URL is where a mail's links lead.
