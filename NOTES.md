# Notes

## Open questions
The brief leaves this open. It has the answer that the app gives today.

- **Is someone mailed who hasn't accepted their invitation?** Yes, as an editor or as a lead, unless it has ended. They then can't get in, so the mail treats them as disabled: they get none, and the leads are told if a post of theirs loses its ready mark.

## Rules that always hold

### Who may do what
- Only people whom a lead has invited can sign in. A visitor learns nothing about any news or post.
- Everyone who is signed in sees all the news and all the posts.
- Only a communications lead lists, edits or deletes news, and chooses the post that reveals it.
- Only a lead invites people, gives out roles and channels, and sets the time zone.
- An editor adds posts only in their own name, and only to a channel that they've been given.
- Disabling or demoting a lead ends the pending invitations that they were the last to send. Those invitees can't get in, even by a password reset, until a lead invites them again.
- An invitation can't be withdrawn while its invitee has posts.
- Nobody who's disabled is given a channel or a post.
- Only a post's editor can reword it, move it, delete it, or mark it ready or published. To cover for someone, a lead can hand the post to another editor of its channel, who may be that lead. It keeps its mark.

### The calendar
- A post is safe only if it comes strictly after the reveal of every other post's news that it mentions.
- Posts have a day and no time, so the earliest safe date is the day after the reveal.
- No day is safe for a post that mentions news with no reveal, or whose reveal has no date.
- A reveal is overdue once its day has passed unpublished. For the unpublished posts that follow it, it counts as going out today, until it's marked published. Published posts are judged by the dates on the calendar.
- So an unpublished post that's dated today or earlier is never shown as safe or given a ready mark while a reveal that it follows is unpublished.
- A piece of news has at most one reveal, and never holds that post back.
- A lead can choose any unpublished post as a reveal, but a published one only if it has ticked that news. Reveals that were already chosen stay.
- No post is given a ready or published mark while it's unsafe.
- Moving an announcement never moves another editor's post.
- A change that makes a ready post unsafe withdraws its mark at once. Nobody else can take the mark from a post that's still safe.
- If a new day makes a ready post unsafe, its mark is withdrawn within five minutes of the team's midnight, or of the server's next start.
- A passing day moves no post, and takes the mark from no published post or safe post.
- A post with no date is never marked ready or published.
- A post that stops being the reveal still has the news in it, so it counts as mentioning that until its editor unticks it.
- A withdrawn mark never comes back by itself, even if its own editor moves the reveal back.
- Nobody schedules a post for a day that has passed.
- A post is only marked published once its day has come, and the reveals that it follows are published.
- A published post can't be reworded, moved, deleted or marked ready, its editor can't change its ticks, and a change that would make it unsafe is refused.
- News can't be deleted while a post reveals or mentions it, and a post can't be deleted while it reveals news.

## Other rules that you'd notice
- A post may have no date, as when an announcement is put off until further notice. Clearing a post's date makes it a draft.
- An unsafe post can be saved as a draft.
- If a reveal is itself unsafe, or two posts each mention the other's news, safety goes by the dates as they stand, and the posts get a warning. The ticks aren't refused.
- If a post's ticks change while its form is open, each box follows the latest change to it.
- Marking, dragging, deleting or handing over a post is stopped once if the post, or what it reveals, has changed since it was shown.
- An editor can take back a published mark that was a mistake. The post is then a draft.
- An editor who loses a channel keeps the posts that they already have in it.
- A post stays in the channel that it was added to.
- "Today" is the day in the team's time zone, which is UTC until a lead sets it.
- A post that follows an overdue reveal keeps its mark, with a warning, until its own day begins.
- If a post has really gone out too early, a lead makes it the reveal. It can then be marked published. The exception is a post that went out on the same day as its published reveal. That can't be made the reveal, or be marked published while it has the tick, so its editor records it by unticking the news.
- A lead's search for a reveal lists the unpublished posts first, and then at most 50 published ones that have the tick.
- A ready post keeps its mark when it's made a reveal. A published one makes the news count as out, after a warning.
- Disabling someone takes away their channels. Their posts stay, for a lead to hand over.
- Someone whose invitation has ended keeps their posts and channels, and Team says "Invitation ended". Enabling or promoting its sender doesn't bring it back.
- The calendar's filter goes back to "All posts" if the news that it follows is deleted.
- A deleted post's history is deleted with it.

### Mail
There are four kinds, which go to:
- an editor whose ready mark is withdrawn;
- every lead, when a disabled editor's ready mark is withdrawn;
- an editor whose post is made a reveal, whatever its mark;
- both editors, when a post is handed from one to the other.

A change sends a person at most one mail of each kind, and none to whoever made it or to anyone disabled. A refused change, or one that changes nothing, sends none. Each mail says what kind of thing happened, has a link to the desk, and names no post, news or date.

A mark that a new day withdraws is nobody's doing, even if someone's change just after midnight is what takes it off. Its editor is mailed even if the reveal is theirs, and the history blames no person.
