# Slow Mode for the Loudest

A discussion forum that holds back only the people who are filling a thread. Once you have your share of its last ten posts, you wait until others have spoken or a day has passed, and you're shown exactly how many posts, and until when. A strip above each thread shows who has been taking up the room. Moderators set the share, exempt those who are there to answer questions, remove posts and unlist threads, all on a record that every member can read. Members can ask them for room or report a post, and those requests wait in a queue, which also shows how each reporter's other reports went. NOTES.md has the rules in full.

## Starting it

    ADMIN_EMAIL=you@example.com ADMIN_PASSWORD=choose-one stet run --watch

Open http://127.0.0.1:8081 and sign in, or join with the code that the command prints in place of a mail. It needs Node 22.15 or later. The two settings are optional, but only an admin can make moderators, which they do under People. Admins can demote or disable each other. Anyone can join, unless share/joining.stet says otherwise.

Nobody can join or be invited under a name that another account has, whatever its case, spaces or invisible characters, which NOTES.md lists. Look-alike letters still get through, such as a Cyrillic "А" in "Аnn Lee", and so do other characters that a font may leave blank.

**Reports on a moderator's own posts need a second moderator.** Nobody can see, count or answer a report on their own post, even an admin. So if the forum has only one, those stay open until there's another, or the post is withdrawn. They're also left out of the "Other reports" lines that this moderator sees, so it takes another to notice that someone is hounding them.

## What's proved
`stet prove` shows these for every input. Three gaps apply throughout:
- The proofs trust the store and the sign-in library, including their word on who is calling.
- They say nothing about a call that panics, or that's turned away before it reaches the app's code, as an overlong post is.
- They stop at what the server returns. What the screens show, and what their buttons send, is only tested.

**A wait** (share/pace.stet):
- You wait just when your share of a thread's last ten posts is full and you've posted there within a day, unless you're exempt.
- While the thread's share stays the same, you're freed by the number of posts by others that you're told. Fewer won't do, unless the server's clock has been set back.
- If nobody posts, you're freed at the time that you're told, and no sooner.
- No wait is over ten posts, nor over a day unless the server's clock has been set back.
- A post within a day of your last never takes you past your share, unless you're exempt.

**What every change follows.** The server also checks these as it runs (src/rules.stet and src/request_rules.stet):
- Nobody posts while they have to wait. Withdrawn and removed posts are counted with the rest.
- Nobody passes the daily limit on posts, or the one on requests. That the limits are 1,000 and 20, counted by the date in UTC, is only tested.
- A post goes at the end of its thread, with its true author and time, and keeps all three.
- Only its author withdraws a post, and only a moderator removes one. It loses its words once, and nothing else about it ever changes.
- No new title, post or reason is blank. Which text counts as blank is only tested, though with every space and invisible character.
- Only a moderator changes a thread's share, exemptions or title, unlists it or lists it again, or removes a post. Each such change adds one entry to the end of the thread's record, which says just what changed.
- Nothing else is added to a record, and nobody alters it, or the name of anyone in it. Finding whom it names is only tested.
- A member gives their own name once, and can't change it or give anyone else's.
- Nobody is given a name that another account has, or "Admin", apart from a new admin who takes that one. Which spellings count as the same name is only tested, though with every character in Unicode but those for private use.
- Nobody changes how far another person has read.
- A request, which is an ask for room or a report, has its true sender and time. It's saved as closed just once, and never loses or changes its note or reason.
- Only someone who's waiting asks for room, and not again in that thread until they've posted there.
- After each post or change of settings, every ask that's still open in that thread is from someone who's waiting.
- An ask is "Room given" only if a change to the thread's settings leaves its sender free, and "Declined" only by a moderator. Both have to come before the sender's day is up.
- An ask is "Wait ended" only if a post frees its sender or their day is up. That Your requests shows this as soon as the day is up is only tested.
- A member reports only someone else's post that still has words, and only once.
- A report is "Removed" or "Withdrawn" only if its post is, and "Kept" only by a moderator who didn't write the post. Taking a post down leaves none of its reports open.

**How threads and posts fit together.** A new release also checks this on the data that it starts with (src/invariants.stet):
- Every thread has an opening post, and the time of its last. Its posts are numbered with no gaps, and a post only answers another in the same thread.

**What's accepted, and what it does:**
- A reply is refused only if its author has to wait or has reached the daily limit, or there's no such thread or answered post. Starting a thread is refused only at the daily limit. Both are saved as they were written.
- A name is refused as taken only if it's "Admin" or another account has it.
- An author can always withdraw a post, and a moderator can always remove someone else's. That post then has no words, and no other has changed.
- What a moderator chooses under Moderate takes effect. It's refused only if there's no such thread or member, or the setting has changed since they saw it.
- An ask or a report that the rules above allow is accepted, with its note or reason as it was written.
- Set share, Exempt and Decline in the queue are refused if the ask has closed. Set share is also refused if the share wouldn't free the asker, or has changed since the moderator saw it. Otherwise they're accepted, as long as the thread and the member exist.
- Exempt and Decline then take effect. If Set share changes the share, it's to the one that was chosen, and the ask is "Room given". That it does change the share is only tested.
- Keep and Remove are refused on a moderator's own post, or if none of the reports that they name is open. Otherwise Keep closes just those reports.
- A Remove that's accepted takes that post's words and no other's. That it's accepted when it should be is only tested.
- Asking, reporting, declining and keeping change no thread, post or record, and so nobody's wait.
- Marking a page as read marks nothing if a post on an earlier page is unread. Otherwise it marks as far as the post that the screen names, as "Mark all as read" always does.
- Loading a thread's heading, strip, pages or row in the list is never refused. Which posts are on a page, and which threads are under each filter, is only tested.

**What a thread's screen is sent** (src/room.stet and src/promises.stet):
- It has your own wait in that thread, and says that you're waiting just when slow mode would refuse a reply. It doesn't warn of the daily limit.
- The strip has the same posts that the wait counts, in order, and marks those that were taken down.
- "After this reply you'll wait for N more posts" comes true, and if you weren't warned you don't wait. That holds however long you take to write, as long as nothing else changes meanwhile.
- Taking a post down changes nobody's wait there, and nor does unlisting the thread or listing it again.

**The lists of requests** (src/access.stet and src/queue.stet):
- The lookup behind Your requests finds only your own.
- The lookups behind the queue find just the asks that are open, and no report on the reader's own post.
- The figures for an "Other reports" line count each of that member's other reports just once, under the state that it has. They leave out only asks, the report that they're for, and reports on the reader's own posts.
- The rest is only tested: that each list loads and leaves nothing out, its order and pages, the Queue link's number, and that the figures go with the right report and change nothing else in the queue.

## What's checked but not proved
- As the server runs, it refuses a change in which a moderator or an admin alters the name of someone who has joined, including their own.
- The compiler keeps the bookmarks' table inside the module src/state.stet, which only hands out the user's own. It also checks that only the requests for opening a page and "Mark all as read" set one.

## What's only tested
`stet test --scripts` tries these.
- A reply is saved just once, through lost replies, crashes and restarts.
- Windows that post at once get no extra turn, even while another withdraws a post. That rests on the store making one change at a time, so it's tried in a simulation, and racing replies are tried against the built server.
- Other people's waits, and who would wait under another share. src/model.tests compares those, the rest of slow mode, the record, the filters, requests and the queue with a plain model, over long runs of random steps.
- Requests that are sent at once get no extra ask and don't pass the daily limit, and of two moderators who answer at once, one is refused.
- No reply gives away a request to another member, or a report to the moderator who wrote the post. How long a reply takes isn't compared.
- That the "Other reports" line updates by itself, and wraps on a phone, which needs Chromium. The color of the Queue link's number was only checked in pictures.
- When "Everyone here is waiting" is shown, and that an empty list of threads gives a true reason, on any page and under any filter or search.
- That a page fits windows of 360 and 1,280 pixels whatever was typed, which is tried with five kinds of long text, and needs Chromium.
- Which text in a post is a link, and the colors in the demonstration.
- How the screens and a refusal put the server's figures into words, including that a time is rounded up.
- Which name is shown for an account, and that an odd one can't pass for the reader in the strip or garble a line. One of those tests needs Chromium. Under "Who has the room", an account named "bo (you)" does look like the reader to bo.
- No reply gives away a withdrawn or removed post's words or what someone else has read, or shows a member another's email address.
- Older data still opens, with its shared names and its unrecorded removals, and an empty queue. So does data with blank text, and each screen calls a blank title "Untitled".
- A visitor is refused everything but joining, signing in and resetting a password.
- Joining, signing in and giving out roles. That includes two people who ask for a name at once, and that a visitor needs the right code to learn that one is taken.

## The code
- share/pace.stet is slow mode itself, and the place to start reading.
- src/ is the server. state.stet has the data, rules.stet, request_rules.stet and invariants.stet what every change has to follow, and access.stet who may do what. requests.stet has the members' side of asks and reports, and queue.stet the moderators'.
- site/src/ is the page, which starts in app.stet. Its tests are in src/scenes/, since they run the server too.

To take pictures of a forum that has people in it, which are saved in tmp/screenshots:

    stet eval src/main.stet 'neighbors().theo.open_tab("/").screenshot("threads")'

The page uses Stet's look, data table, pagination, dialogs, menus, tabs, toasts, tooltips, combobox, avatars and icons. It leaves out MultiSelect, since each exemption is a decision of its own that a stray Backspace shouldn't undo, and shortcuts, since there are too few commands for a palette. The strip is drawn by hand, as there's no part for it. The queue is a list of cards and not a data table, since its two kinds of item have no columns in common.

## Putting it online
Stet's pages are experimental, and `stet doc KNOWN.pages` lists their known bugs.

**While anyone may join, one person can have several accounts.** Each needs only another address, even ann+2@ in place of ann@. It has a share of its own, and its posts free the first account too. A moderator can disable it.

**Those accounts can also fill the server,** and then nobody can post or join. Posts stay in memory for good, even in an unlisted thread, and 1,000 a day can come to about 20 MB. So 18 accounts in a day, or one in 18 days, could fill a server of 512 MB.

To require invitations, set `anyone_may_join` to false in share/joining.stet before you build the release. Moderators and admins then invite people under People, and existing accounts stay.

Back up the data before an upgrade. Once a removal or an unlisting is on a record, or anyone has made a request, a release from before those were saved won't start on it.

For a hosting service, run `stet release --verify --target x86_64-linux-gnu` and then `stet deploy docker`, which adds a Dockerfile and out/backup. Ship everything in out/, and give it these settings. `stet doc DEPLOY BACKUPS` has the rest.
- HOST=0.0.0.0 serves other machines, and PORT is 8080 by default. HOSTS lists the names that people call it by, separated by commas, such as notes.example.com or a router's nas.lan or nas.fritz.box. The server refuses any other, apart from an address or a local name such as localhost.
- STET_BEHIND_PROXY=https says that a proxy in front of it handles TLS. With no proxy, as on a local network, set it to `none`. Passwords and cookies then travel unencrypted.
- DATA is the folder that it saves in, which has to be on a disk that lasts. After the first start, set DATA_THERE=1, so that it won't start empty if that disk is missing. Back it up with `out/backup --from FOLDER --to NEW_FOLDER`, and never with cp.
- ADMIN_EMAIL and ADMIN_PASSWORD add an admin. Use an address that's yours, since its mail can reset the password. If no admin can sign in, a new address adds another.
- SMTP is the mail relay's HOST:PORT, and SMTP_LOGIN is user:password@HOST if it needs a login. MAIL_FROM is the sender's address, and SITE_URL is where a mail's links lead.
