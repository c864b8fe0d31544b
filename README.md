# Who Announces It First

A publishing calendar for a small organization's newsletter, website and social editors, so that no channel spoils another's announcement.

The communications lead lists the news, and chooses the post that reveals each piece. Editors schedule their own posts, and tick the news that they mention. Every post gets its earliest safe date. Before a reveal moves, its editor sees whose posts that would spoil. Afterward those posts stay where they are, lose their ready marks, and go to the top of their editors' desks.

A post may have a time, so a launch can fit in one morning: the website at 09:00, social at 09:15 and the newsletter at noon.

When one story runs in several channels, an editor can copy anyone's post to their own channel from its "More" menu. The copy is an ordinary draft of theirs. A copy of a reveal ticks that news, so it has to follow the original, and a copy from a day that has passed has no date.

A missed announcement is a slip too. While a reveal is unpublished, each post that follows it loses its ready mark as it falls due. Once the reveal is ten minutes late, or its day has passed, all of today's do. The reveal's editor is mailed as well.

## Starting it
    ADMIN_EMAIL=you@example.com ADMIN_PASSWORD=… stet run --watch

Open http://127.0.0.1:8081 and sign in with those, as the lead. On Team, invite the editors, tick their channels and set the time zone. `stet run` prints the mail that it would send. It needs Node 22.15 or later.

Any lead can demote or disable another, which ends the pending invitations that they were the last to send. That doesn't cover invitations from before the app began to save their senders, in January 2027. Those work until they expire, a week after they were sent, so look for them on Team when you remove a lead.

NOTES.md has the rest of the rules.

## Known limits
- The calendar's "Not before" has no year, so a post that has to wait until next January seems to name a day that has passed. The post's own page gives the year.
- Saving a former reveal can record an edit that nobody made, in its history.
- An invitee whose link has expired still counts as invited. They can't sign in, but "Hold your post" goes to them and not to the leads, so invite them again or hand their posts over.

## What's proved, and what's tested
These words are used below:
- A post *follows* the reveal of each piece of news that it has ticked, unless it's that reveal itself.
- It's *due* from its time, or from the start of its day if it has none.
- If it's unpublished, it's *overdue* from ten minutes after its time, or once its day has passed.
- It's *safe* if all the news that it has ticked has a reveal, and it comes strictly after each one that it follows: on a later day, or at a later time on the same day. An unpublished post needs more. Once it's due, those reveals have to be published, and if it's for later today, none may be overdue.

### Proved for every change that the server can make
`stet prove` shows that no change breaks these. The server checks them again before it saves a change, though its check of the second leaves out late reveals.
- No post is given a ready or published mark unless it has a date, and is safe.
- No change makes a post unsafe and leaves it ready or published. Only the clock can do that, and only to a ready post.
- A published post only becomes the reveal of news that it has ticked.
- A post that stops being the reveal is left with a tick for that news.
- Only a post's editor can move, reword or delete it, change its time, or untick its news. So moving an announcement never moves another editor's post. A lead can become any post's editor, by giving themselves its channel and handing it over.
- All that anyone else can do to a post's mark is withdraw a ready one, and only from a post that's unsafe.
- A new post is a draft, and a mark is never given along with any other change to a post or a reveal. So a withdrawn mark doesn't come back when a reveal does, even if one editor has both posts.
- No post is given a day that has passed, or has its time changed on such a day. A post with no date has no time.
- A post is only marked published once it's due, and the reveals that it follows are published.
- A published post isn't deleted, and keeps its wording, date, time and ticks. Its mark can only go back to draft, and it only gains a tick for news that it stops revealing. A lead can still hand it over. Once it's a draft again, its editor can change it like any other.
- No tick or reveal refers to something deleted.
- Editors add posts only in their own name and channels, and a post stays in its channel.
- A post only goes to an editor of its channel, and nobody is removed from the team's list while they have a post, though they can be disabled. That nobody who's disabled is given a channel is checked on every change, and not proved.
- Only a lead changes news, reveals, channels, the time zone or someone else's name, or hands a post over.

### Proved of each request
- Adding, editing, moving, deleting, marking or handing over a post, choosing a reveal and deleting news are accepted exactly when they're valid. The claims in src/posts.stet, src/marks.stet and src/news.stet say what's valid for each.
- Each saves the channel, date, time, ticks, mark, editor or reveal that was asked for. Clearing a date clears the time, and a move that names no time keeps it. None moves any other post, even the same editor's.
- Choosing a reveal changes no post's editor, and no tick but the one that the former reveal gets.
- Copying is accepted exactly when the original exists and the channel is the caller's. The copy is a new draft of theirs in that channel, and no other post, news or reveal changes.
- A copy has the original's saved title and notes, and its date and time unless that day has passed. It ticks just the news that the original ticks or reveals. So a copy of a post that's already a reveal never starts out safe. A copy gets no tick if its original is made a reveal later.

### Proved of the clock
- The job that looks at the clock withdraws the mark of every ready post that's unsafe, and changes nothing else in any post. So it moves none, and takes no mark from a published or safe one.

### Proved of what the page works out
- The plan that's sent to the page has every post and piece of news, with the saved channels, editors, dates, times, ticks, marks and reveals.
- A post is safe, by the server's rule, from its earliest safe date and time onward, and never before. That date only has a time if just part of the day is safe, and the post then needs a time to go on that day.
- A post counts as a spoiler exactly when it has a date and is unsafe by that rule, and it's told exactly which news it's too early for.
- A post on the same day as a reveal that it follows is never safe, ready or published unless both have times and the reveal's is earlier.
- An unpublished post that's due counts as a spoiler while any reveal that it follows is unpublished.
- On a calendar with no times, only the days decide what's safe, whatever time it is.
- A post counts as overdue exactly as that's defined above.
- What "Move to" or the form's "Use" offers is safe for that post, is on the earliest safe day that hasn't passed, and is never a time that has passed, by the page's clock. It keeps the post's time if that's safe there and hasn't passed, and otherwise takes the first safe time that hasn't. That the buttons show and save this offer is only tested. If the post is a reveal, the move can still spoil others, or be refused for a published post's sake.
- An editor's desk has all their unpublished posts, and just the spoilers among them go in its first pile. Their count of spoilers is exact.
- A lead who's choosing a reveal is offered every other unpublished post whose title matches their search, and no published post without the tick.

### Where the proofs stop
- "Safe" looks only one step back. If a reveal is itself too early, the posts that follow it can still be safe and ready, though their earliest safe dates may slip. The warning that they get is only tested.
- The proofs take the team's day and time as given. Working those out from the clock and the time zone is only tested.
- That the job runs each minute, catches up after a stop, and brings open pages up to date is only tested.
- A reveal has gone out when its editor marks it published. The app can't tell otherwise.
- The proofs say nothing of a call that panics, which saves nothing.
- They trust Stet's store, its sign-in, and its carrying of values between the server and the page.
- They're about changes, so a release checks the data that it starts with. It won't start if a ready or published post is too early by the calendar, if a ready, published or timed post has no date, or if a tick or a reveal refers to something deleted. Marks behind a late reveal are left to the job.
- They stop short of the screen. Its titles, names, written dates, order and markup are only tested, and so is every badge of a post's but "Spoiler".
- Finding the new spoilers for a preview is proved. Working out what the change would do to the plan, and whether the server would refuse it, is only tested. A preview can also go out of date: a move isn't stopped if others add or mark posts while its question is open.
- The app only knows the news that an editor has ticked, and it publishes nothing itself.

### What a visitor can learn
The compiler checks that the titles and notes of news and posts are only read by one function, which takes a signed-in user. That a visitor learns nothing else is tested, and not proved, since Stet's own library decides who gets in. src/visitors.tests plays scenes with and without some news, posts, dates, ticks, marks and reveals, and compares every reply to a stranger, to someone who has signed out and to someone who's disabled. It also lists the routes that are open to them, and looks for wording and dates in the log and the mail. It doesn't compare how long a reply takes.

### Only tested
`stet test --scripts` covers the rest: saving typed titles and notes, reading and writing a time, which posts are at risk or wait for each other, what an open form does when its post changes, the screens and their warnings, where a drag lands and when it's stopped, searching, the history, the mail and its waiting for missing settings, invitations and roles, races, lost replies, crashes and restarts. A plain model checks the server, its mail and the page's previews on random runs of moves, times, ticks, reveals, marks, publishing, deletions, hand-overs, copies and passing minutes and days, in two time zones. Another checks who can get in after random runs of invitations, demotions and disablings. That no invitation outlasts its saved sender's time as a lead is also checked on every change.

## Finding your way
- share/schedule.stet has times, and says when a post is due. share/safety.stet is the rule. share/outlook.stet works out the page's verdicts and previews from it.
- src/state.stet and src/rules.stet have the saved data and its rules, src/embargo.stet withdraws marks, src/clock_watch.stet has that done each minute, src/alerts.stet mails people, and src/access.stet says who may do what. src/planning.stet sends the plan, and proves that the page's verdicts are the server's.
- site/src/ has the screens, and src/screens/ their tests. Each screen draws from one query that sends the whole plan, which suits a few thousand posts.

To take a picture of a screen with a realistic month in it:

    echo 'busy_month().sam.open_tab("/").screenshot("calendar")' | stet eval src/main.stet

The page uses Stet's look, data table, dialogs, menus, toasts, tooltips and comboboxes. It leaves out three parts that might seem to fit:
- extra/sortable's board lets every row be dragged and put in order, but here only your own posts move, and a day's order comes from its times. The calendar uses just that package's `dragging`.
- MultiSelect hides what isn't chosen, and an editor should read every upcoming piece of news when they tick. So those are checkboxes.
- extra/data_table is used for Posts, but not for Team, which is a handful of people with nothing to sort.

## Putting it online
For a hosting service, run `stet release --verify --target x86_64-linux-gnu` and then `stet deploy docker`, which adds a Dockerfile and out/backup. Ship everything in out/, and give it these settings. `stet doc DEPLOY BACKUPS` has the rest.
- HOST=0.0.0.0 serves other machines, and PORT is 8080 by default. HOSTS lists the names that people call it by, separated by commas, such as notes.example.com or a router's nas.lan or nas.fritz.box. The server refuses any other, apart from an address or a local name such as localhost.
- STET_BEHIND_PROXY=https says that a proxy in front of it handles TLS. With no proxy, as on a local network, set it to `none`. Passwords and cookies then travel unencrypted.
- DATA is the folder that it saves in, which has to be on a disk that lasts. After the first start, set DATA_THERE=1, so that it won't start empty if that disk is missing. Back it up with `out/backup --from FOLDER --to NEW_FOLDER`, and never with cp.
- ADMIN_EMAIL and ADMIN_PASSWORD add a communications lead. Use an address that's yours, since its mail can reset the password. If no lead can sign in, a new address adds another.
- SMTP is the mail relay's HOST:PORT, and SMTP_LOGIN is user:password@HOST if it needs a login. MAIL_FROM is the sender's address, and SITE_URL is where a mail's links lead. If one is missing, nobody can be invited or reset a password, and the mails about posts wait for a start that has it.

Take a backup before each upgrade. A release opens older data, but an older release may refuse what a newer one has saved.
