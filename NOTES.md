# Notes

## Rules that always hold

### Who may do what
- Only people whom a lead has invited can sign in. A visitor learns nothing about any news or post.
- Everyone who is signed in sees all the news and all the posts.
- Only a communications lead lists, edits or deletes news, and chooses the post that reveals it.
- Only a lead invites people, gives out roles and channels, and sets the time zone.
- An editor adds posts only in their own name, and only to a channel that they've been given.
- Disabling or demoting a lead ends the pending invitations that they were the last to send. Those invitees can't get in, even by a password reset, until a lead invites them again.
- An invitation can't be withdrawn while its invitee has posts.
- Nobody who's disabled is given a channel or a post.
- Only a post's editor can reword it, move it, delete it, or mark it ready or published. To cover for someone, a lead can hand the post to another editor of its channel, who may be that lead. It keeps its mark.

### The calendar
- A post is safe only if it comes strictly after the reveal of every other post's news that it mentions.
- A dated post may have a time, from 00:00 to 23:59 on the team's clock. Times are kept and compared as written, whatever happens to the time zone or daylight saving.
- A post comes strictly after a reveal if its day is later, or if they share a day, both have times, and its time is later. So a post on its reveal's day is never safe, ready or published unless both have times and the reveal's is earlier.
- The earliest safe date has a time only if just part of that day is safe.
- A calendar with no times is judged by its days alone, whatever time it is.
- A post is due from its time, or from the start of its day if it has none.
- No day is safe for a post that mentions news with no reveal, or whose reveal has no date.
- An unpublished post is overdue from ten minutes after its time, or once its day has passed, whichever is first.
- For the unpublished posts that follow it, an overdue reveal counts as going out today with no time. Published posts are judged by the dates and times on the calendar.
- An unpublished post that's due is never judged safe or given a ready mark while a reveal that it follows is unpublished, even one that isn't overdue yet.
- A piece of news has at most one reveal, and never holds that post back.
- A lead can choose any unpublished post as a reveal, but a published one only if it has ticked that news.
- No post is given a ready or published mark while it's unsafe.
- Moving an announcement never moves another editor's post.
- A change that makes a ready post unsafe withdraws its mark at once. Nobody else can take the mark from a post that's still safe.
- If the clock makes a ready post unsafe, its mark is withdrawn within two minutes of that, or of the server's next start. Open pages keep up as quickly.
- The clock moves no post, and takes the mark from no published post or safe post.
- A post with no date has no time, and is never marked ready or published.
- A post that stops being the reveal still has the news in it, so it counts as mentioning that until its editor unticks it.
- A withdrawn mark never comes back by itself, even if its own editor moves the reveal back.
- Setting, changing or clearing a time is a move.
- Nobody schedules a post for a day that has passed. Any time today is allowed, even a past one.
- A time can't be corrected after its day has passed, since that's a move to a past day. So a post that went out ahead of its reveal on the same day has to be given its real time that day.
- A post is only marked published once it's due, and the reveals that it follows are published.
- A published post can't be reworded, moved, deleted or marked ready, its editor can't change its ticks, and a change that would make it unsafe is refused.
- News can't be deleted while a post reveals or mentions it, and a post can't be deleted while it reveals news.

### Copies, drags, offers and waiting mail
In each of these, the words in bold must always hold, and the rest says how it works.
- **A copy always starts as a draft, belongs to whoever made it, and is in one of their channels. Copying changes nothing about any post that's already there, or any news.** Any post's "More" menu offers a copy to each of the viewer's channels, and each choice adds another and opens its page, with no question and no mail. It's made from the original as that's saved when the request arrives. It reveals nothing, has no tie to the original, and its history starts with who added it.
- **A drag only ever moves a post to the day that its editor sees under the pointer.** The outline and the preview follow the calendar if it scrolls or shifts, and a day may grow meanwhile, but doesn't shrink. Over anything but a visible part of a day, nothing is outlined or previewed, and letting go moves nothing. Escape gives up the drag. The post keeps its time, and the days that are too early at that time are shaded.
- **"Move to" and the form's "Use" only offer what's safe, and never a day or time that has passed.** They go to the earliest safe day that hasn't passed, and keep the post's time, or lack of one, if that's safe there. Otherwise they set the earliest safe time. In place of a time earlier today they give the current minute, as the page knows it, and they save what the button shows. Posts that wait for each other get neither button.
- **A missing mail setting only delays the mails about posts, and never loses one.** If one is missing or malformed, they wait across restarts, and the log warns of that. They go out once the server starts with working settings, but not to anyone who's disabled by then. A mail that the relay refuses or can't take is tried again about every ten minutes, with no limit, since a missing login can look like a bad address. Only one whose address can't be written in a mail at all is given up, and logged.

## Other rules that you'd notice
- A post may have no date, as when an announcement is put off until further notice. Clearing its date makes it a draft.
- An unsafe post can be saved as a draft.
- A time shows wherever its post's date does, and on the calendar. Within a day, posts are in the order of their times, with untimed ones last.
- A draft or ready post that has a warning is "at risk", on the calendar and in the Posts table. The table's Status filter counts it as a draft or as ready.
- A search of Posts finds a post by the words that its Date cell shows, and also by its date as 2027-03-03 or "Mar 3, 2027". Each word may match part of any of those, or of another column, so "Wed, Mar 3" also finds March's other Wednesdays.
- When the calendar follows one piece of news, a day is only shaded if all of it is too early.
- A post for later today is under "Coming up" on the desk until it's due.
- A slip reaches one step. A post that only follows a post that the slip spoils keeps its mark and gets a warning, but its editor isn't mailed, and the slip's preview doesn't name it.
- A move asks its question once. If more posts would be spoiled by the time that it's answered, they lose their marks too.
- "Back to draft" on a published reveal, and a change of time zone, ask nothing first, though either can withdraw other editors' ready marks. A post that was published after that reveal stays published.
- A lead who takes a ready post, moves it and hands it back leaves it ready, if it stays safe. Its editor's mails only say that it was handed over.
- A change that's refused for a published post's sake names that post, or the earliest of several.
- If a reveal is itself unsafe, or two posts each mention the other's news, safety goes by the dates and times as they stand, and the posts get a warning. The ticks aren't refused.
- If a post's ticks change while its form is open, each box follows the latest change to it.
- Marking, dragging, deleting or handing over a post is stopped once if the post, or what it reveals, has changed since it was shown. For a drag, that's since the post was picked up.
- An editor can take back a published mark that was a mistake. The post is then a draft.
- An editor who loses a channel keeps the posts that they already have in it.
- "Today" is the day in the team's time zone, which is UTC until a lead sets it.
- A later day's post that follows an overdue reveal keeps its mark, with a warning, until its own day begins.
- If a spoiler's reveal is published, its red line says since when the news has been out, and that the post isn't scheduled after that.
- A spoiler whose red line names an overdue reveal has no warning box that says so again. It keeps the box for a reveal further up the chain, for one that's too early itself, and for posts that wait for each other.
- On the News timeline, a spoiler's marker is on top of any other of the same day and channel, even the reveal's.
- If a post has really gone out too early, a lead makes it the reveal. It can then be marked published. The exception is a post that went out on the same day as its published reveal, unless both have times and its own is earlier. That can't be made the reveal, or be marked published while it has the tick, so its editor records it by unticking the news.
- A lead's search for a reveal lists the unpublished posts first, and then at most 50 published ones that have the tick.
- A ready post keeps its mark when it's made a reveal. A published one makes the news count as out, after a warning.
- Disabling someone takes away their channels. Their posts stay, for a lead to hand over.
- Two people can have the same name.
- A time zone is found by words such as "new york", and not as America/New_York.
- Disabling an invitee and then enabling them ends their link, but not their invitation, so they count as invited just as if the link had expired.
- Someone whose invitation has ended keeps their posts and channels, and Team says "Invitation ended". Enabling or promoting its sender doesn't bring it back.
- The calendar's filter goes back to "All posts" if the news that it follows is deleted.
- A deleted post's history is deleted with it.

### Mail
There are five kinds, which go to:
- an editor whose ready mark is withdrawn;
- every lead, when a disabled editor's ready mark is withdrawn;
- an editor whose post is made a reveal, whatever its mark;
- both editors, when a post is handed from one to the other;
- the editor of each reveal that's at fault when the clock withdraws a mark, to mark it published or move it.

A change sends a person at most one mail of each kind, and none to whoever made it or to anyone disabled. A refused change, or one that changes nothing, sends none. Each mail says what kind of thing happened, has a link to the desk, and names no post, news, date or time. The first kind doesn't say that an announcement has moved, since it may only be late.

Someone who hasn't accepted their invitation is mailed, as an editor or as a lead, unless it has ended. The mail then treats them as disabled.

If the editor of a reveal that's at fault is disabled, the leads aren't mailed in their place, and it's only on their desks once it's overdue or a spoiler. The editors whose posts lose their marks are still mailed.

A mark that the clock withdraws is nobody's doing, even if someone's change a moment later is what takes it off. An editor who has both that post and the reveal that's at fault gets both mails, and the history blames no person.
