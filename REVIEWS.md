# Reviews

## 2027-01-08, of a8ba2f5

One bug matters, and two are small. None was found in slow mode, in who may see or do what, or in the "Other reports" line.

### Bugs
1. **A stranger can join as "Admin", or under any member's name, by adding an invisible character.**
   - Input: join with the right code, as "Admin" followed by U+FFFC or U+FFF9. Or, where "Ann Lee" is a member, join as "Ann Lee" with U+FFFC after the "L" or at the end. Then post.
   - Right answer: "Someone here already has that name." README.md promises that "whatever its case or invisible characters", and so do rule 13 and the lines on names in NOTES.md. These aren't the look-alike letters or the Braille cell that README.md excepts.
   - What it did: each one joined, and invitations under such names are accepted too. In Chromium those characters draw nothing and have no width. So the posts, the strip and "Who has the room" showed three people called "Admin" and three called "Ann Lee", told apart only by color. A name of just U+FFFC had a blank byline and a blank tile, where NOTES.md says "Unnamed".
   - The server also accepts "Admin" followed by U+FFFB, U+13430, U+16FE4, U+1D159 or U+2D7F. How those are drawn wasn't checked.
2. **A report's reason and a thread's title can be blank.**
   - Input: paste just U+200B as the title and start the thread. As another member, report its post with just U+200B as the reason. The server also takes U+2800 or U+0000 for either.
   - Right answer: both are refused, as spaces are. NOTES.md says that a reason can't be blank.
   - What it did: it saved both. The thread's row has no title. The queue's item has "bo:" with no reason, and its link to the thread is 0 pixels wide, so a moderator can't click through to rename or unlist it.
3. **A long name with no spaces makes a thread's screen scroll sideways.**
   - Input: "Maria_Fernanda_Rodriguez_de_la_Cruz_Hernandez_1987" starts a thread, which is opened 360 pixels wide. A name of 100 "W"s does it at 1,280.
   - Right answer: the name wraps, as it does on posts, in the list and in the queue.
   - What it did: with the 100 "W"s, "Started by …" ran off the right edge. With either name, the page was wider than the window.

### For the owner to decide
README.md or NOTES.md names each of these gaps. Each was tried, and could hurt someone.
- **A second account gets round a wait.** While Ann was waiting, ann+2@ joined and replied at once. Should joining need an invitation?
- **A second account also gets round rule 15,** which neither file says. An admin invited admin+2@ as a moderator. That account's queue had a report on the admin's own post, with the reporter's name, Keep and Remove. The report form says "its author won't be told".
- **With one moderator, nobody sees a report on their posts.** After 20 days it was still "Open" for its sender, and the queue was empty. Should the sender be told?
- **"Other reports" leaves out the reader's own posts,** though the ticket counts them. Under the same report, Admin was sent 1 open and Mo, whose post the other one was on, none. This is the open question in NOTES.md.
- **Look-alike names get through.** "Аnn Lee" with a Cyrillic "А" was accepted beside "Ann Lee". So was U+3164 in place of the space, which README.md doesn't list.
- **One account can add about 28 MB in a second.** That's what 1,000 threads of the largest size added to the server's memory, where README.md says about 20 MB. Nothing frees it. A full server wasn't tried.
- **A withdrawn post's words stay in the data folder,** as plain text, and so in backups.
- **A clock that ran fast makes a long wait.** Posts made while it was ten days ahead held their author for 264 hours, under the words "That's a day after your last post."

### What else was tried
- **The built server:** visitors and members calling moderators' routes, extreme numbers and very long ids, 30 replies at once, Keep, Remove and Withdraw at once, inviting a member or a higher rank again, joining from an invited address, ADMIN_EMAIL set to an existing account, both daily limits, a restart and a kill.
- **Size:** 7,001 threads paged with none lost or repeated, a thread of 4,901 posts, and 220 reports over six pages of the queue. A search, a page of posts and a page of the queue each took under 50 ms.
- **The page:** drafts across threads, pages and Back, typing or leaving during a slow reply, a lost answer to a report, a post withdrawn while it's being reported, reports changing while Remove is being confirmed, bookmarks at a page's edge, bad addresses, odd links and right-to-left text, random clicks, and pictures on a phone and in the dark.
- **Live updates:** a moderator's open queue was sent nothing extra when their own post was reported, or when someone read a thread.
