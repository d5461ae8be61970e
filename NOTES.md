# Notes

## Rules that must always hold

### Who may do what
1. A **visitor** can join and sign in, and sees nothing of the forum.
2. A **member** reads every thread and its record, starts threads, replies, withdraws their own posts, asks for room and reports others' posts.
3. A **moderator** is a member who also sets a thread's share, exempts people in it, renames it, unlists it or lists it again, removes posts, answers requests, invites and disables members, and sees email addresses. No other member can do any of that.
4. An **admin** is a moderator who also gives out roles.

### Slow mode
5. Nobody posts while their share of a thread's last ten posts is full, unless they're exempt there or a day has passed since they last posted there. That holds however many windows they post from, and for moderators too. Nobody else is ever made to wait, short of the daily limit on posts.
6. Someone who waits is told exactly what frees them: that many posts by others will, and one fewer won't. That time will, and no earlier one.
7. Withdrawing or removing a post changes nobody's wait, so it never buys a turn. Nor does unlisting a thread, listing it again, asking, reporting, declining or keeping.

### Threads and posts
8. Every thread has an opening post, its posts are numbered with no gaps, and it carries the time of its last one. A post only answers an earlier one in its own thread.
9. A post goes at the end of its thread, with its true author and time, and keeps all three for good. It's never rewritten, since that would be a way to answer while waiting.
10. Only its author withdraws a post. Once it's withdrawn or removed, the app never shows its words again, unless someone has copied them into a post of their own.
11. Nobody makes over 1,000 posts in a day, from midnight UTC, in all threads together. Opening posts and those that were taken down count, and an exemption doesn't lift it.

### The record
12. Each change to a thread's share, exemptions, title or listing, and each removal of a post, is on that thread's record just once. The record has nothing else, and nobody can alter it.

### Reading
13. Nobody can find out what another person has read.
14. A post is only marked as read if the member opened its page or chose "Mark all as read".
15. The list never says that everything is read while a listed thread isn't, or that nobody has posted while there's a thread.

### Names
16. Nobody changes their own name, that of anyone who has joined, or one that's on a record.
17. Nobody joins or is invited under a name that differs from another account's, or from "Admin", only in case, spaces or invisible characters, even if two try at once.

### Requests
A request is an ask for room or a report of a post.

18. Only its sender and moderators can find out about a request. A post's author never finds out about a report on it, even as a moderator, and so can't see, count or answer one.
19. A request isn't a post, so it never moves a thread, makes it unread or counts toward the 1,000.
20. Nobody makes over 20 requests in a day, from midnight UTC, of both kinds together. Refused ones don't count.
21. A request can't be changed or taken back. It closes just once, and its state says what really happened, even if two moderators answer at once. Answering one that has closed is refused with "That request is already closed.", and changes nothing.
22. Only someone who's waiting in a thread asks for room there, and not again until they've posted there again. An ask closes as soon as that wait ends. It's "Room given" if any change of share or exemption ended the wait, and "Wait ended" if posts or the day did. It never reopens, unless the server's clock is set back.
23. A member reports only someone else's post that still has words, and only once. Taking a post down, from anywhere, closes all its open reports. Keep closes only those that the moderator's screen showed.
24. A reporter's "Other reports" line counts no report twice, or under a state that it doesn't have. It only informs, and never changes which items are in the queue, their order, or what Keep and Remove do.

## Other rules that a user would notice

### Slow mode
- A new thread's share is three of ten, and a moderator can choose from one to ten. A change applies at once, to the posts that are already there.
- A wait starts once someone has their share, even if their next post would push one of their own out of the ten. It's only for that thread. Its day is 24 hours from their latest post there, and buys one post.
- The share is a number of posts, including the opening one. It doesn't depend on how many posts or people a thread has had so far.
- An exempt person's posts take up places in the ten, and so free others. They count against that person again if the exemption ends. A moderator may exempt themselves.
- The time at which a wait ends is shown rounded up to the minute.
- When the last ten posts have two or more authors and all of them are waiting, their notice is headed "Everyone here is waiting". An ask from that thread says so in the queue, for as long as it's true.
- In the demonstration, each of the four people keeps one color of their own, on their button and their tiles.

### What members type
- A title has up to 120 characters, and a post up to 5,000. An ask's note is optional, and it and a report's reason have up to 300.
- A title, a post or a reason is blank if it has nothing but spaces and invisible characters. A blank title in older data is "Untitled" everywhere, including in a search and on the record.
- The invisible characters are those that Unicode calls default ignorable, every control or format character, and U+2800, U+2D7F, U+FFFC, U+16FE4 and U+1D159.
- A page fits its window, whatever members have typed. Long words and names wrap, but a run that a browser takes for one letter, such as joined emoji, is cut off at the edge of its box.

### Threads and posts
- A line that begins with ">" is a quote, and a web address is a link. "http://" or "https://" is plain text unless the address has a letter or a digit after that.
- A reply can answer one earlier post, and then shows that post's start, without its quotes.
- Someone who waits can draft a reply, which stays on their device. It's never posted for them. An unfinished thread stays there too, until it's started or canceled.
- A post that's taken down still shows its author and time. Its thread and the title stay, even if that was the opening post.

### The record
- A removal's entry has its date, the moderator, and the post's number and author, but none of its words.
- A moderator's decision that changes nothing adds no entry, and that includes removing a post that's already down.

### The list of threads
- Threads are listed by their latest post, 20 to a page, and a search looks only at titles.
- An unlisted thread is in no list or search but those under Unlisted, which any member can open, and its screen says so. A reply doesn't list it again.
- An empty page that isn't the first says "There are no older threads.", under every filter and search, and has a "Newest threads" link.
- When every thread is unlisted, Latest's first page says so, unless it's being searched.

### Reading
- A thread has 25 posts to a page. Opening one marks it as read only if every post before that page has been read. Otherwise nothing is marked, not even the member's own reply, and the page says how many earlier posts are unread, with a link to the first and a "Mark all as read" button.
- "Mark all as read" covers the whole thread, including later pages, but not a post that arrived too late for the screen to count it.

### Names
- A name is shown without control characters, or invisible ones at the start of a word. If that leaves nothing, it's "Unnamed". Names are compared as they're shown.
- A name that's taken is refused with "Someone here already has that name." Someone who's joining is told only once their mailed code is right, and can then finish under another name.
- Every admin that ADMIN_EMAIL adds is called "Admin", however many there are.
- A disabled account or an open invitation holds its name, even if the invitation has expired. An invitation can always be sent again under the name that it has, even one that's shared in older data.
- Until someone accepts an invitation, inviting them again corrects their name and frees the old one, and withdrawing the invitation frees it too. Once a record names them, neither is allowed, but they can be disabled.

### Requests
- Until an asker posts there again, their waiting notice says that they've asked, or "A moderator declined your request." if one did. That holds even if they're freed and then held again by a lower share. If their ask closed in another way, it says that they can ask again after their next post.
- Your requests has 20 to a page, newest first, each with its date, a link and its state, but no note, reason or post's words. An ask links to the asker's last post before it.

### The queue
- The queue has 20 items to a page, in the order that they arrived, including those in unlisted threads or from disabled accounts. A post's open reports are one item, placed by the oldest of them. The Queue link has the number of items, in a color that stands out, unless that's zero.
- A moderator answers an ask by setting a share that would free the asker, exempting them or declining. They may answer their own ask, or a report that they sent.
- Under each reporter's reason is a line such as "Other reports: 1 open, 2 kept, 1 removed, 1 withdrawn". The states come in that order, one with none is left out, and with nothing to count there's no line.
- That line counts the member's reports however old they are, and even in an unlisted thread or from a disabled account. One that was kept still counts as kept if its post is taken down later.
