# Slow Mode for the Loudest

This is a discussion forum for a group in which a few people tend to drown out the rest. It holds back only those who are filling a thread. Once you have your share of a thread's last ten posts, you wait until others have spoken or a day has passed, and you're shown exactly how many posts, and until when. A strip above each thread shows who has been taking up the room.

Moderators set a thread's share, exempt those who are there to answer questions, remove posts and unlist threads. All of that goes on the thread's record, which every member can read. A member can also send the moderators a request, which either asks for room or reports a post. Requests wait in a queue, which shows how each reporter's other reports went. NOTES.md has the rules in more detail.

## Running it
You need Stet, and Node 22.15 or later. Start the server from this folder:

    ADMIN_EMAIL=you@example.com ADMIN_PASSWORD=choose-one stet run --watch

The first build takes a while. When it prints "Open http://127.0.0.1:8081", you can see a wait for yourself:
1. Open that address, and sign in as you@example.com with the password choose-one.
2. Choose "Start a thread", type a title and an opening post, and choose "Start thread".
3. Post a reply. The form now warns "After this reply you'll wait for 8 more posts from others, or a day."
4. Post a second reply, which fills your share of three. The notice "Time to let others speak" gives you "8 more posts from others" and a time tomorrow, and you can't post there until one of those comes.

You can do the same from a second terminal, in this folder:

    call() { curl -s -b tmp/cookies -c tmp/cookies -H 'content-type: application/json' -d "$2" "http://127.0.0.1:8081/_calls/$1"; echo; }
    call account/sign_in '{"email": "you@example.com", "password": "choose-one"}'
    id=$(call threads/start '{"opening": {"title": "Bike lanes", "body": "Do we need one?"}}')
    reply="{\"thread_id\": $id, \"written\": {\"body\": \"And another thing.\"}}"
    for try in 1 2 3; do call posts/reply "$reply"; done

Signing in prints null. The first two replies print their numbers, and the third is refused:

    null
    2
    3
    {"kind":"invalid","message":"That wasn't posted, since your share of this thread is full. You can post after 8 more posts from others, or in 24 hours."}

Other people join with "Create an account", and the server prints their code in place of mailing it. The two settings above are optional, but only an admin can make moderators, which they do under People. Admins can demote or disable each other. Everything is saved in the folder data/.

## Limits to know before you run a forum

### Accounts
- **While anyone may join, one person can have several accounts.** Each needs only another address, even ann+2@ in place of ann@. It has a share of its own, and its posts free the first account too. A moderator can disable it, or you can require invitations, as "Putting it online" explains.
- **A disabled admin's open invitations work until they're withdrawn.** So when you disable an admin, look under People for anyone whom they may have invited.

### Names
- **Nobody can take down an abusive name.** It stays on that person's posts and on any record that has it, even once the posts are removed and the account is disabled.
- **One name can still look like another.** A name is refused if it differs from another account's only in case, spaces or the invisible characters that NOTES.md lists. Look-alike letters get through, such as a Cyrillic "А" in "Аnn Lee", and so do other characters that a font may leave blank. Under "Who has the room", an account named "bo (you)" looks like the reader to bo.

### Reports
- **Reports on a moderator's own posts need a second moderator.** No account can see, count or answer a report on its own post, even an admin's. So if the forum has only one moderator, those stay open until there's another, or the post is withdrawn. They're also left out of the "Other reports" lines that this moderator sees, so it takes another to notice that someone is hounding them.
- **A moderator with a second moderator's account sees reports on their own posts there.** That includes the reporter's name, though the reporter was told that the author wouldn't be.

### The server
- **Members can fill the server,** and then nobody can post or join. Posts stay in memory for good, even in an unlisted thread, and an account's 1,000 a day can take 20 to 30 MB. So 18 accounts in a day, or one in 18 days, could fill a server of 512 MB.
- **The words of a post that's taken down may remain in the server's files and backups.**
- **A wait goes by the server's clock.** If that has run fast, a wait from that time isn't cut short when it's put right, and so can last over a day. After it's set back, fewer posts than were shown may free someone.
- **You may not be able to go back after an upgrade,** so back up the data first. Once a removal or an unlisting is on a record, or anyone has made a request, a release from before those were saved won't start on it.
- **Stet's pages are experimental,** and `stet doc KNOWN.pages` lists their known bugs.

## What's proved
`stet prove` shows that the points in this section hold for every input. Three gaps apply to all of them:
- The proofs trust the store and the sign-in library, including their word on who is calling.
- They say nothing about a call that panics, or that's turned away before it reaches the app's code, as an overlong post is.
- They stop at what the server returns, and don't cover the screens.

### A wait
These claims are in share/pace.stet.
- You wait just when your share of a thread's last ten posts is full and you've posted there within a day, unless you're exempt.
- While the thread's share stays the same, you're freed by the number of posts by others that you're told. Fewer won't do, unless the server's clock has been set back.
- If nobody posts, you're freed at the time that you're told, and no sooner.
- No wait is over ten posts, nor over a day unless the server's clock has been set back.
- A post within a day of your last never takes you past your share, unless you're exempt.

### What every change follows
The server also checks these rules as it runs, starting from src/rules.stet.
- Nobody posts while they have to wait. Withdrawn and removed posts are counted with the rest.
- Nobody passes the daily limit on posts, or the one on requests.
- A post goes at the end of its thread, with its true author and time, and keeps all three.
- Only its author withdraws a post, and only a moderator removes one. It loses its words once, and nothing else about it ever changes.
- No new title, post or reason is one that the server counts as blank.
- Only a moderator changes a thread's share, exemptions or title, unlists it or lists it again, or removes a post. Each such change adds one entry to the end of the thread's record, which says just what changed.
- Nothing else is added to a record, and nobody alters it, or the name of anyone whom the server finds in it.
- A member gives their own name once, and can't change it or give anyone else's.
- Nobody is given a name that the server counts as another account's, or as "Admin", apart from a new admin who takes that one.
- Nobody changes how far another person has read.
- A request has its true sender and time. It's saved as closed just once, and never loses or changes its note or reason.
- Only someone who's waiting asks for room, and not again in that thread until they've posted there.
- After each post or change of settings, every ask that's still open in that thread is from someone who's waiting.
- An ask is "Room given" only if a change to the thread's settings leaves its sender free, and "Declined" only by a moderator. Both have to come before the sender's day is up.
- An ask is "Wait ended" only if a post frees its sender or their day is up.
- A member reports only someone else's post that still has words, and only once.
- A report is "Removed" or "Withdrawn" only if its post is, and "Kept" only by a moderator who didn't write the post. Taking a post down leaves none of its reports open.

### How threads and posts fit together
This is in src/invariants.stet. A new release also checks it on the data that it starts with.
- Every thread has an opening post, and the time of its last. Its posts are numbered with no gaps, and a post only answers another in the same thread.

### What's accepted, and what it does
These claims are on the server's calls.
- A reply is refused only if its author has to wait or has reached the daily limit, or there's no such thread or answered post. Starting a thread is refused only at the daily limit. Both are saved as they were written.
- A name is refused as taken only if it's "Admin" or another account has it.
- An author can always withdraw a post, and a moderator can always remove someone else's. That post then has no words, and no other has changed.
- What a moderator chooses under Moderate takes effect. It's refused only if there's no such thread or member, or the setting has changed since they saw it.
- An ask or a report that the rules above allow is accepted, with its note or reason as it was written.
- Set share, Exempt and Decline in the queue are refused if the ask has closed. Set share is also refused if the share wouldn't free the asker, or has changed since the moderator saw it. Otherwise they're accepted, as long as the thread and the member exist.
- Exempt and Decline then take effect. If Set share changes the share, it's to the one that was chosen, and the ask is "Room given".
- Keep and Remove are refused on a moderator's own post, or if none of the reports that they name is open. Otherwise Keep closes just those reports.
- A Remove that's accepted takes that post's words and no other's.
- Asking, reporting, declining and keeping change no thread, post or record, and so nobody's wait.
- Marking a page as read marks nothing if a post on an earlier page is unread. Otherwise it marks as far as the post that the screen names, as "Mark all as read" always does.
- Loading a thread's heading, strip, pages or row in the list is never refused.

### What a thread's screen is sent
These claims are in src/room.stet and src/promises.stet.
- The screen is sent your own wait in that thread, which says that you're waiting just when slow mode would refuse a reply. It doesn't warn of the daily limit.
- The strip has the same posts that the wait counts, in order, and marks those that were taken down.
- "After this reply you'll wait for N more posts" comes true, and if you weren't warned you don't wait. That holds however long you take to write, as long as nothing else changes meanwhile.
- Taking a post down changes nobody's wait there, and nor does unlisting the thread or listing it again.

### The lists of requests
These claims are in src/access.stet and src/other_reports.stet.
- The lookup behind Your requests finds only your own.
- The lookups behind the queue find just the asks that are open, and no report on the reader's own post.
- The figures for an "Other reports" line count each of that member's other reports just once, under the state that it has. They leave out only asks, the report that they're for, and reports on the reader's own posts.

## What's checked but not proved
- As the server runs, it refuses a change in which a moderator or an admin alters the name of someone who has joined, including their own.
- The compiler keeps the bookmarks' table inside the module src/state.stet, which only hands out the user's own. It also checks that only the requests for opening a page and "Mark all as read" set one.

## What's only tested
`stet test --scripts` tries the points in this section on chosen or random cases, and none of them is proved.

### What the proofs take as given
- The daily limits are 1,000 posts and 20 requests, counted by the date in UTC.
- Text counts as blank just when it's all spaces and invisible characters. That's tried with every one of those.
- Spellings count as the same name if they differ only in case, spaces or invisible characters. That's tried with every character in Unicode but those for private use.
- The server finds everyone whom a record names.

### Slow mode and threads
- A reply is saved just once, through lost replies, crashes and restarts.
- Windows that post at once get no extra turn, even while another withdraws a post. That rests on the store making one change at a time, so it's tried in a simulation, and racing replies are tried against the built server.
- Other people's waits are right, and so is the list of who would wait under another share. src/model.tests compares those, the rest of slow mode, the record, the filters, requests and the queue with a plain model, over long runs of random steps.
- Each page of a thread has the right posts, and each filter has the right threads.
- An empty list of threads gives a true reason, on any page and under any filter or search.

### Requests and the queue
- Requests that are sent at once get no extra ask and don't pass the daily limit. Of two moderators who answer at once, one is refused.
- Set share in the queue does change the share, and Remove is accepted when it should be.
- Your requests shows "Wait ended" as soon as the asker's day is up.
- Your requests and the queue both load, leave nothing out, and have the right order and pages. The Queue link has the right number.
- The figures in an "Other reports" line go with the right report, and change nothing else in the queue.

### Privacy and accounts
- No answer from the server gives away a request to another member, or a report to the moderator who wrote the post. How long an answer takes isn't compared.
- No answer gives away a withdrawn or removed post's words or what someone else has read, or shows a member another's email address.
- A visitor is refused everything but joining, signing in and resetting a password.
- People can join, sign in and be given roles. Of two who ask for a name at once, only one gets it, and a visitor needs the right code to learn that one is taken.

### The screens
- The screens show what the server sent, and their buttons send what they say. They and the refusals put the server's figures into the right words, and round a time up.
- "Everyone here is waiting" is shown just when that's so, and the "Other reports" line updates by itself.
- The right text in a post becomes a link, and each person in the demonstration keeps their color.
- The right name is shown for an account, and an odd one can't pass for the reader in the strip or garble a line. One of those tests needs Chromium.
- A page fits windows of 360 and 1,280 pixels with five kinds of long text typed into it, and the "Other reports" line wraps on a phone. Those tests need Chromium too.
- The color of the Queue link's number has no test, and was only checked in pictures.

### Older data
- Older data still opens, with an empty queue. Its accounts keep any names that they share, and its earlier removals have no entry on the record.
- Data with blank text opens too, and each screen calls a blank title "Untitled".

## The code
- share/pace.stet is slow mode itself, and the place to start reading.
- src/ is the server. state.stet has the data, rules.stet and the files that it names have what every change has to follow, and access.stet says who may do what. The code calls a thread's record its `log`.
- src/requests.stet has the members' side of requests. The moderators' side is in queue.stet, queue_answers.stet and other_reports.stet.
- site/src/ is the page, which starts in app.stet. Its tests are in src/scenes/, since they run the server too. The scripts in test/ run the built server.

This takes a picture of a forum that has people in it, and saves it in tmp/screenshots:

    stet eval src/main.stet 'neighbors().theo.open_tab("/").screenshot("threads")'

The page uses Stet's look, data table, pagination, dialogs, menus, tabs, toasts, tooltips, combobox, avatars and icons. It leaves out MultiSelect, since each exemption is a decision of its own that a stray Backspace shouldn't undo, and shortcuts, since there are too few commands for a palette. The strip is drawn by hand, as there's no part for it. The queue is a list of cards and not a data table, since its two kinds of item have no columns in common.

## Putting it online
To require invitations, set `anyone_may_join` to false in share/joining.stet before you build the release. Moderators and admins then invite people under People, and existing accounts stay.

For a hosting service, run `stet release --verify --target x86_64-linux-gnu` and then `stet deploy docker`, which adds a Dockerfile and out/backup. Ship everything in out/, and give it these settings. `stet doc DEPLOY BACKUPS` has the rest.
- HOST=0.0.0.0 serves other machines, and PORT is 8080 by default. HOSTS lists the names that people call it by, separated by commas, such as forum.example.com or a router's nas.lan or nas.fritz.box. The server refuses any other, apart from an address or a local name such as localhost.
- STET_BEHIND_PROXY=https says that a proxy in front of it handles TLS. With no proxy, as on a local network, set it to `none`. Passwords and cookies then travel unencrypted.
- DATA is the folder that it saves in, which has to be on a disk that lasts. After the first start, set DATA_THERE=1, so that it won't start empty if that disk is missing. Back it up with `out/backup --from FOLDER --to NEW_FOLDER`, and never with cp.
- ADMIN_EMAIL and ADMIN_PASSWORD add an admin. Use an address that's yours, since its mail can reset the password. If no admin can sign in, a new address adds another.
- SMTP is the mail relay's HOST:PORT, and SMTP_LOGIN is user:password@HOST if it needs a login. MAIL_FROM is the sender's address, and SITE_URL is where a mail's links lead.
