# Notes

## Open questions
The brief leaves these open. Each has the answer that the app gives today.

- **When has someone written "too many"?** When they have as many of the last ten posts as the thread's share. They wait even if their next post would push one of their own out of the ten, so that the strip alone shows who has filled their share.
- **A day from when, and what does it buy?** It's 24 hours from their latest post in that thread, and it buys one post. If their share is still full after that, they wait again.
- **Should two people alone in a thread be slowed?** They are. At the usual share of three, both wait after six posts, until others join, a day passes or a moderator raises the share to six. Three who take even turns all wait after nine. The alternative is to free anyone who has no more than the others.
- **May a moderator exempt themselves?** Yes, and every member can see that they did.
- **What about a second account?** A share belongs to an account, and anyone with another email address can make another, even with ann+2@ in place of ann@. Its posts free the first too. A moderator can disable it, and joining can be made by invitation only.
- **Is 1,000 posts a day enough for one person?** The brief sets no limit, but without one a script could fill the server in seconds. An account can still save about 20 MB of posts a day, so 18 accounts in a day, or one in 18 days, could fill a server of 512 MB. The alternatives are a lower limit, joining by invitation, or keeping posts on disk.
- **Should a moderator be able to take a whole thread away?** They can't, so spam stays in the list, and can only be renamed and emptied one thread at a time. A title also stays when its author withdraws the opening post.
- **Should names be unique?** They aren't, so anyone can join as "Admin" or by another member's name, and only moderators see the addresses that tell them apart. Nobody can change an abusive name either.
- **Should removing a post go on the record?** It doesn't, so members see that a moderator removed it, but not which, or when.
- **Should a wait be cut short after the server's clock has run fast?** It isn't. Posts made while it was ten days ahead hold their author for eleven, unless others post or a moderator steps in.
- **Should skipped pages count as read?** They do. So replying from the first page of a long thread, which opens the last, marks all of it as read.

## Rules that must always hold

Who may do what:
- A **visitor** can join and sign in, and sees nothing of the forum.
- A **member** reads every thread, starts threads, replies, and withdraws their own posts.
- A **moderator** also sets a thread's share, exempts people in it, renames it, removes posts, and invites and disables members. Only moderators and admins see email addresses.
- An **admin** is a moderator who also gives out roles.

Slow mode:
1. Nobody posts while their share of a thread's last ten posts is full, unless they're exempt there or a day has passed since they last posted there. That holds however many windows they post from, and for moderators too.
2. Nobody else is ever made to wait, short of the daily limit in rule 12.
3. Someone who waits is told exactly what frees them: that many posts by others will, and one fewer won't. That time will, and no earlier one.
4. Deleting a post never buys a turn. A post keeps its place, its author and its time for good.
5. Only a moderator changes a thread's share, its exemptions or its title, and each change is on a record that every member can read and nobody can alter. The record has nothing that didn't happen.

Posts and privacy:

6. Nobody posts in another's name, at another time than now, or anywhere but at the end of a thread.
7. Only its author withdraws a post, and only a moderator removes one. The app never shows its words again, unless someone has copied them into a post of their own.
8. A post is never rewritten, since that would be a way to answer while waiting.
9. Nobody can find out what another person has read.
10. Nobody changes their own name, or that of anyone who has joined.
11. Every thread has an opening post, its posts are numbered with no gaps, and it carries the time of its last one. A post only answers an earlier one in its own thread.
12. Nobody makes over 1,000 posts in a day, from midnight UTC, in all threads together. Opening posts and those that were taken down count, and an exemption doesn't lift it.

## Other rules that a user would notice
- A new thread's share is three of ten, and a moderator can choose from one to ten. A change applies at once, to the posts that are already there.
- A thread's opening post counts like any other. In a thread of under ten posts, the share is still a number of posts, and not a fraction of those so far.
- An exempt person's posts take up places in the ten, and so free others. They count against that person again if the exemption ends.
- Waiting in one thread has no effect on any other.
- The time at which a wait ends is shown rounded up to the minute. If the server's clock is set back, the day still runs from the time on the post, and fewer posts than were shown may free someone.
- Someone who waits can draft a reply, which stays on their device. It's never posted for them. An unfinished thread stays there too, until it's started or canceled.
- A post that's taken down still shows its author and time. Its thread stays, even if that was the opening post. Its words may remain in the server's files and backups.
- A title has up to 120 characters, and a post up to 5,000. A line that begins with ">" is a quote, and a web address is a link.
- A reply can answer one earlier post, and then shows that post's start, without its quotes.
- Threads are listed by their latest post, 20 to a page, and a search looks only at titles. A thread has 25 posts to a page.
- Opening a page of a thread marks everything up to its last post as read.
- A name is shown without control characters, or invisible ones at the start of a word. If that leaves nothing, it's "Unnamed".
- The first admin's name is "Admin". Until someone accepts an invitation, inviting them again corrects their name. But once a thread's record names them, the name stays, and the invitation can be disabled but not withdrawn.
