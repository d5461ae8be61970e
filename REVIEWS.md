# Reviews

## 2027-01-08, of a8ba2f5

One bug matters, and two are small. None was found in slow mode, in who may see or do what, or in the "Other reports" line.

### Bugs
1. **A stranger can join as "Admin", or under any member's name, by adding an invisible character.**
   - Input: join with the right code, as "Admin" followed by U+FFFC or U+FFF9. Or, where "Ann Lee" is a member, join as "Ann Lee" with U+FFFC after the "L" or at the end. Then post.
   - Right answer: "Someone here already has that name." README.md promises that "whatever its case or invisible characters", and so do rule 13 and the lines on names in NOTES.md. These aren't the look-alike letters or the Braille cell that README.md excepts.
   - What it did: each one joined, and invitations under such names are accepted too. In Chromium those characters draw nothing and have no width. So the posts, the strip and "Who has the room" showed three people called "Admin" and three called "Ann Lee", told apart only by color. A name of just U+FFFC had a blank byline and a blank tile, where NOTES.md says "Unnamed".
   - The server also accepts "Admin" followed by U+FFFB, U+13430, U+16FE4, U+1D159 or U+2D7F. How those are drawn wasn't checked.
2. **A report's reason and a thread's title can be blank.**
   - Input: paste just U+200B as the title and start the thread. As another member, report its post with just U+200B as the reason. The server also takes U+2800 or U+0000 for either.
   - Right answer: both are refused, as spaces are. NOTES.md says that a reason can't be blank.
   - What it did: it saved both. The thread's row has no title. The queue's item has "bo:" with no reason, and its link to the thread is 0 pixels wide, so a moderator can't click through to rename or unlist it.
3. **A long name with no spaces makes a thread's screen scroll sideways.**
   - Input: "Maria_Fernanda_Rodriguez_de_la_Cruz_Hernandez_1987" starts a thread, which is opened 360 pixels wide. A name of 100 "W"s does it at 1,280.
   - Right answer: the name wraps, as it does on posts, in the list and in the queue.
   - What it did: with the 100 "W"s, "Started by …" ran off the right edge. With either name, the page was wider than the window.

### For the owner to decide
README.md or NOTES.md names each of these gaps. Each was tried, and could hurt someone.
- **A second account gets round a wait.** While Ann was waiting, ann+2@ joined and replied at once. Should joining need an invitation?
- **A second account also gets round rule 15,** which neither file says. An admin invited admin+2@ as a moderator. That account's queue had a report on the admin's own post, with the reporter's name, Keep and Remove. The report form says "its author won't be told".
- **With one moderator, nobody sees a report on their posts.** After 20 days it was still "Open" for its sender, and the queue was empty. Should the sender be told?
- **"Other reports" leaves out the reader's own posts,** though the ticket counts them. Under the same report, Admin was sent 1 open and Mo, whose post the other one was on, none. This is the open question in NOTES.md.
- **Look-alike names get through.** "Аnn Lee" with a Cyrillic "А" was accepted beside "Ann Lee". So was U+3164 in place of the space, which README.md doesn't list.
- **One account can add about 28 MB in a second.** That's what 1,000 threads of the largest size added to the server's memory, where README.md says about 20 MB. Nothing frees it. A full server wasn't tried.
- **A withdrawn post's words stay in the data folder,** as plain text, and so in backups.
- **A clock that ran fast makes a long wait.** Posts made while it was ten days ahead held their author for 264 hours, under the words "That's a day after your last post."

### What else was tried
- **The built server:** visitors and members calling moderators' routes, extreme numbers and very long ids, 30 replies at once, Keep, Remove and Withdraw at once, inviting a member or a higher rank again, joining from an invited address, ADMIN_EMAIL set to an existing account, both daily limits, a restart and a kill.
- **Size:** 7,001 threads paged with none lost or repeated, a thread of 4,901 posts, and 220 reports over six pages of the queue. A search, a page of posts and a page of the queue each took under 50 ms.
- **The page:** drafts across threads, pages and Back, typing or leaving during a slow reply, a lost answer to a report, a post withdrawn while it's being reported, reports changing while Remove is being confirmed, bookmarks at a page's edge, bad addresses, odd links and right-to-left text, random clicks, and pictures on a phone and in the dark.
- **Live updates:** a moderator's open queue was sent nothing extra when their own post was reported, or when someone read a thread.

## 2027-01-08, a second review, of 0b7d5e1

This looked where the first didn't, and found four small bugs, all in what the page shows. None loses data or gets anyone past their share. The first review's bugs weren't tried again, since the code hasn't changed.

### Bugs
1. **The list says "You've read everything." with 20 threads unread, and "Nobody has said anything yet." in a busy forum.**
   - Input: with 21 unread threads, choose Unread and then "Older threads". Open the one thread there, and press Back. Or, with 21 threads under Latest, choose "Older threads", reply in the one that's there, and press Back.
   - Right answer: nothing that's untrue of the forum, such as that there are no older threads. Someone who catches up from the oldest thread is told that they're done when they aren't.
   - What it did: Unread said "You've read everything.", while the server still had 20 unread threads for that member. Latest said "Nobody has said anything yet. Start the first thread." That also appeared by itself on an open page, when someone else replied in its only thread or a moderator unlisted it. The "Newest threads" link was still under each message.
2. **The demonstration on the first screen draws Dev's posts as Bo's.**
   - Input: as a visitor, or under How it works, post as Ann, Cal and Dev, choose "Let a day pass", and post as Ann, Cal and Dev again.
   - Right answer: Dev's four tiles stay the salmon of his button. These tiles have no names, so color alone says whose they are.
   - What it did: all four turned the lavender of Bo's button. So Bo seemed to have four of the ten, with a share of three, and was "Free to post". Dev seemed to have none, and "Waits for 4 posts". That's the opposite of the rule that it's there to teach.
3. **A member can pass for the reader under "Who has the room".**
   - Input: "bo" has posted in a thread. Another account, named "bo (you)", posts there too, and bo opens it.
   - Right answer: just one row is marked as the reader's. README.md says that an odd name "can't pass for the reader".
   - What it did: two rows read "bo (you)", each with its own count, and neither had any other mark of being his.
4. **One post can make a thread's screen scroll sideways for its other readers.**
   - Input: reply with U+1F469 U+200D, which is an emoji and a joiner, 100 times over. Open the thread 1,280 pixels wide.
   - Right answer: the post stays in its column, as other long words do.
   - What it did: the page was 2,115 pixels wide. With posts of 2,500 such pairs, it was 50,027.

### For the owner to decide
NOTES.md or README.md names the first two of these gaps. Each was tried.
- **An abusive name can't be taken down, even by an admin.** An account called "Ann Lee lives at 12 Mill Road" posted once. After that post was removed and the account disabled, the name was still on the thread's screen and in the list of threads. The removal also put it on the record for good. Should an admin be able to hide a name?
- **A full server refuses replies, reports and bookmarks.** With STET_MEMORY=512M, 18 accounts filled it in 34 seconds, which is the number of accounts that README.md gives. The refusal was clear. Reading, signing in, withdrawing, removing, unlisting and disabling still worked, and a short reply was accepted ten seconds later. It restarted in a second.
- **A disabled admin's invitations still work.** One invited a spare address as an admin, and was then disabled. The link still made a working admin. Should disabling someone end their invitations?

### What else was tried
- **Drafts, in Chromium:** two windows with different drafts, closed tabs, an answer or an overlong reply through a reload, a lost answer followed by a closed tab and a restart, and another person signing in on the same device. None was lost, posted twice or shown to the wrong person.
- **Windows and buttons:** eight windows posting at once, double clicks and a held Enter on Keep, Back during a confirmation or to a removed post, and being demoted or disabled with a screen open.
- **Text and size:** markup and control characters in a title and posts, stacked accents, and searches in Latin, Greek, Cyrillic, Devanagari and Japanese. A page of 25 posts with 1,666 paragraphs each took about 6 seconds to open, on a busy machine.
- **Screens:** each signed-in one at 320 pixels, and a wait's time in Kathmandu.
- **Accounts:** two admins demoting each other at once, 150 times, eight taken names on one code, addresses that differ in case, a reset for an invited or disabled address, and ADMIN_EMAIL set to an invited one.
- **Mail:** a relay that refuses, defers or hangs on some addresses among good ones, one that's down until after a restart, and none at all.
- **Data:** a file cut short, a folder reached through a link, a missing one with DATA_THERE, and two servers on one folder.
- **A release that needs invitations,** built in a scratch copy as README.md says. Its tests passed, it refused a stranger, and an existing account still worked.
- **Not tried:** out/backup, the Dockerfile and the check that `--verify` adds, since this copy of Stet lacks their tools.
