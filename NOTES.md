# Notes

## Open questions
- **Should an unread unlisted thread stop Unread from saying "You've read everything."?** The list must never say that falsely, but the first page's messages are to stay, and an unlisted thread is in no list but Unlisted. So "everything" means every listed thread.

## Rules that must always hold

Who may do what:
- A **visitor** can join and sign in, and sees nothing of the forum.
- A **member** reads every thread, starts threads, replies, withdraws their own posts, asks for room and reports others' posts.
- A **moderator** also sets a thread's share, exempts people in it, renames it, unlists it or lists it again, removes posts, answers requests, and invites and disables members. Only moderators and admins see email addresses.
- An **admin** is a moderator who also gives out roles.

Slow mode:
1. Nobody posts while their share of a thread's last ten posts is full, unless they're exempt there or a day has passed since they last posted there. That holds however many windows they post from, and for moderators too.
2. Nobody else is ever made to wait, short of the daily limit in rule 12.
3. Someone who waits is told exactly what frees them: that many posts by others will, and one fewer won't. That time will, and no earlier one.
4. Deleting a post never buys a turn. A post keeps its place, its author and its time for good.
5. Only a moderator changes a thread's share, its exemptions or its title, removes a post, or unlists a thread or lists it again. Each of those is on that thread's record just once, which every member can read and nobody can alter. The record has nothing that didn't happen. Removing, unlisting and listing again change nobody's wait.

Posts and privacy:

6. Nobody posts in another's name, at another time than now, or anywhere but at the end of a thread.
7. Only its author withdraws a post, and only a moderator removes one. The app never shows its words again, unless someone has copied them into a post of their own.
8. A post is never rewritten, since that would be a way to answer while waiting.
9. Nobody can find out what another person has read.
10. Nobody changes their own name, or that of anyone who has joined.
11. Every thread has an opening post, its posts are numbered with no gaps, and it carries the time of its last one. A post only answers an earlier one in its own thread.
12. Nobody makes over 1,000 posts in a day, from midnight UTC, in all threads together. Opening posts and those that were taken down count, and an exemption doesn't lift it.
13. Nobody joins or is invited under a name that differs from another account's, or from "Admin", only in case, spaces or invisible characters, even if two try at once.
14. A post is only marked as read if the member opened its page or chose "Mark all as read".

Requests, which are asks for room and reports of posts:

15. Only its sender and moderators can find out about a request. A post's author never finds out about a report on it, even as a moderator, and so can't see, count or answer one.
16. Asking, reporting, declining and keeping change nobody's wait, and aren't on the record. A request isn't a post, so it never moves a thread, makes it unread or counts toward the 1,000.
17. A request closes just once, and its state says what really happened, even if two moderators answer at once. Answering one that has closed is refused with "That request is already closed.", and changes nothing.
18. Only someone who's waiting in a thread asks for room there, and not again until they've posted there again. An ask closes as soon as that wait ends. It's "Room given" if any change of share or exemption ended the wait, and "Wait ended" if posts or the day did. It never reopens, unless the server's clock is set back.
19. A member reports only someone else's post that still has words, and only once. Taking a post down, from anywhere, closes all its open reports. Keep closes only those that the moderator's screen showed.
20. Nobody makes over 20 requests in a day, from midnight UTC, of both kinds together. Refused ones don't count.
21. A reporter's "Other reports" line counts no report twice, or under a state that it doesn't have. It only informs, and never changes which items are in the queue, their order, or what Keep and Remove do.

The list of threads:

22. The list never says that everything is read while a listed thread isn't, or that nobody has posted while there's a thread.

## Other rules that a user would notice
- A wait starts once someone has their share, even if their next post would push one of their own out of the ten. Its day is 24 hours from their latest post there, and buys one post.
- Two or three people who take even turns are slowed like anyone else.
- A share belongs to an account, and anyone may join, so a second account has a share of its own.
- A moderator may exempt themselves, on the record.
- A new thread's share is three of ten, and a moderator can choose from one to ten. A change applies at once, to the posts that are already there.
- A thread's opening post counts like any other. In a thread of under ten posts, the share is still a number of posts, and not a fraction of those so far.
- An exempt person's posts take up places in the ten, and so free others. They count against that person again if the exemption ends.
- Waiting in one thread has no effect on any other.
- The time at which a wait ends is shown rounded up to the minute. If the server's clock is set back, the day still runs from the time on the post, and fewer posts than were shown may free someone. A wait isn't cut short after the clock has run fast.
- Someone who waits can draft a reply, which stays on their device. It's never posted for them. An unfinished thread stays there too, until it's started or canceled.
- A post that's taken down still shows its author and time. Its thread and the title stay, even if that was the opening post. Its words may remain in the server's files and backups.
- A removal's entry on the record has its date, the moderator, and the post's number and author, but none of its words. A withdrawal adds no entry, and nor does removing a post that's already down. Posts that were removed before the forum recorded removals have none.
- A title, a post or a reason of nothing but spaces and invisible characters is refused just as spaces are, also on renaming. Any other text is saved as it was written. Older data may have such text, and such a title is "Untitled" everywhere, including in a search and on the record.
- A title has up to 120 characters, and a post up to 5,000. A line that begins with ">" is a quote, and a web address is a link. "http://" or "https://" is plain text unless the address has a letter or a digit after that.
- A page fits its window, whatever members have typed. Long words and names wrap, but a run that a browser takes for one letter, such as joined emoji, is cut off at the edge of its box.
- A reply can answer one earlier post, and then shows that post's start, without its quotes.
- Threads are listed by their latest post, 20 to a page, and a search looks only at titles. A thread has 25 posts to a page.
- In the demonstration, each of the four people keeps one color of their own, on their button and their tiles.
- An unlisted thread is in no list or search but those under Unlisted, which any member can open. Its screen says that it's unlisted. Its links, replies and slow mode work as in any other thread, and a reply doesn't list it again. Once it's listed again, it's placed by its latest post.
- A moderator's decision that changes nothing adds nothing to the record.
- An empty page of threads that isn't the first says "There are no older threads.", under every filter and search, and keeps its "Newest threads" link.
- When every thread is unlisted, Latest's first page says so, unless it's being searched.
- When the last ten posts have two or more authors and all of them are waiting, their notice is headed "Everyone here is waiting". An ask from that thread says so in the queue, for as long as it's true.
- An ask's note is optional, and a report's reason can't be blank. Each has up to 300 characters. A request can't be changed or taken back.
- A moderator answers an ask by setting a share that would free the asker, exempting them or declining. They may answer their own ask, or a report that they sent. As under Moderate, a share is refused if someone has changed it since the screen showed it.
- Until the asker posts there again, their waiting notice says that they've asked, or "A moderator declined your request." if one did. That holds even if they're freed and then held again by a lower share. If their ask closed in another way, it says that they can ask again after their next post.
- Keep and Remove in the queue are refused once every report that the screen showed has closed, even if a newer one is open.
- The queue has 20 items to a page, in the order that they arrived, including those in unlisted threads or from disabled accounts. A post's open reports are one item, placed by the oldest of them. The Queue link has the number of items, in a color that stands out, unless that's zero.
- Under each reporter's reason, the queue has a line such as "Other reports: 1 open, 2 kept, 1 removed, 1 withdrawn". It counts that member's reports of other posts, but not of the reader's own, however old they are, and even in an unlisted thread or from a disabled account. Asks aren't counted. The states come in that order, one with none is left out, and with nothing to count there's no line.
- That line goes by each report's own state, so a report that was kept still counts as kept if its post is taken down later.
- Your requests has 20 to a page, newest first, each with its date, a link and its state, but no note, reason or post's words. An ask links to the asker's last post before it.
- Opening a page of a thread marks it as read only if every post before that page has been read. Otherwise nothing is marked, not even the member's own reply, and the page says how many earlier posts are unread, with a link to the first and a "Mark all as read" button.
- "Mark all as read" covers the whole thread, including later pages, but not a post that arrived too late for the screen to count it.
- The invisible characters are those that Unicode calls default ignorable, every control or format character, and U+2800, U+2D7F, U+FFFC, U+16FE4 and U+1D159.
- A name is shown without control characters, or invisible ones at the start of a word. If that leaves nothing, it's "Unnamed".
- Names are compared as they're shown, ignoring case, spaces and invisible characters. One that's taken is refused with "Someone here already has that name." Someone who's joining is told only once their mailed code is right, and can then finish under another name.
- A disabled account or an open invitation keeps its name, even if the invitation has expired. Withdrawing or correcting an invitation frees it.
- Saved accounts that already share a name keep it, and such an invitation can still be sent again under it.
- "Admin" is always taken. Every admin that ADMIN_EMAIL adds has that name, however many there are.
- Names can't be changed, except that until someone accepts an invitation, inviting them again corrects their name. But once a thread's record names them, the name stays, and the invitation can be disabled but not withdrawn.
