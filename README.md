# Who Announces It First

This is a publishing calendar for a small organization's newsletter, website and social editors. It keeps one channel from spoiling another's announcement.

The communications lead lists the news, and chooses the post that reveals each piece. Editors schedule their own posts, and tick the news that they mention. Every post gets its earliest safe date. Before a reveal moves, its editor sees whose posts that would spoil. Afterward those posts stay where they are, lose their ready marks, and go to the top of their editors' desks.

A post may have a time, so a launch can fit in one morning: the website at 09:00, social at 09:15 and the newsletter at noon. When one story runs in several channels, an editor can copy anyone's post to their own channel from its "More" menu.

A missed announcement is a slip too. While a reveal is unpublished, each post that follows it loses its ready mark as it falls due. Once the reveal is ten minutes late, or its day has passed, all of today's do. The reveal's editor is mailed as well.

## Trying it
You need Stet, and Node 22.15 or later. Start the server from this folder:

    ADMIN_EMAIL=lead@example.com ADMIN_PASSWORD=try-the-calendar stet run

It saves in the folder data/, and prints each mail instead of sending it. You'll play the lead, who also edits the website, and Sam, who edits social.

1. **Sign in.** Open http://127.0.0.1:8080, and use that address and password.
2. **Invite an editor.** On Team, invite "Sam" at sam@example.com. Tick Website in your own row, and Social in Sam's. A real team would set its time zone here too.
3. **Let Sam in.** The server prints a link under "You're invited". Open it in a private window, choose a password, and sign in there as sam@example.com.
4. **Plan the announcement.** As the lead, press "New post" on Calendar. Call it "Grant story", give it the date March 4, 2030, and press "Save post".
5. **List the news, and choose its reveal.** On News, press "Add news", and save the headline "Grant". On the page that opens, pick "Grant story" in "Find a post", and press "Make it the reveal".
6. **Mention it in a second post.** As Sam, add a post called "Thanks" for March 5, 2030, and tick "Grant". Once it's saved, its page says "Safe on Tue, Mar 5, 2030". Press "Mark ready".
7. **Let the announcement slip.** As the lead, open "Grant story" from Posts, press "Edit", and change its date to March 11, 2030. The form warns that "1 other post would give news away". Save it anyway.
8. **See what Sam sees.** The server prints his mail, "Hold your post: it would give news away". His post hasn't moved, and "My desk" has it under "Would give news away":

       Thanks   Spoiler   Ready mark withdrawn
       Tue, Mar 5, 2030 · Earliest safe date: Tue, Mar 12, 2030
       Lead reveals “Grant” on Mon, Mar 11, 2030.

   He presses "Move to Tue, Mar 12, 2030", and can then mark it ready again.

Press Ctrl-C to stop the server, and delete data/ to start afresh. NOTES.md has the rest of the rules.

## Known limits
- The calendar's "Not before" has no year, so a post that has to wait until next January seems to name a day that has passed. The post's own page gives the year.
- Saving a former reveal can record an edit that nobody made, in its history.
- An invitee whose link has expired still counts as invited. They can't sign in, but "Hold your post" goes to them and not to the leads, so invite them again or hand their posts over.
- A search of Posts only finds "Ready, but at risk" if you leave out its comma.
- Mail to a dead address is retried until that person is disabled.

## What's proved, and what's tested
`stet prove` shows that an editor can rely on these, whatever anyone does:
- **Your post is never given a ready or published mark while it's unsafe.**
- **A change that makes your ready post unsafe takes its mark off at once.** Nobody else can take the mark from a safe post, and a withdrawn one doesn't come back by itself.
- **Only a post's editor can move, reword or delete it, or untick its news.** So a slip never moves your post. A lead can hand it to another editor, who may be that lead.
- **Your earliest safe date is exact.** The post is safe from then onward, and never before.
- **Your desk has all your unpublished posts,** and just those that would give news away are in its first pile.

A post *follows* the reveal of each piece of news that it has ticked, unless it's that reveal itself. It's *due* from its time, or from the start of its day if it has none. If it's unpublished, it's *overdue* from ten minutes after its time, or once its day has passed.

It's *safe* if all the news that it has ticked has a reveal, and it comes strictly after each one that it follows: on a later day, or at a later time on the same day. An unpublished post needs more. Once it's due, those reveals have to be published, and if it's for later today, none may be overdue.

### Also proved
- No change breaks the rules in src/state.stet, though two of them are only checked, as is said below. For example, a post stays in its channel, isn't given a day that has passed, and is only published once it's due and its reveals are out.
- Each request to change a post, choose a reveal or delete news is accepted exactly when it's valid. It saves the channel, date, time, ticks, mark, editor or reveal that was asked for, and moves no other post.
- Anyone can copy a post that still exists to a channel of their own. The copy has its title and notes, and its date and time unless that day has passed. It ticks just the news that the original ticks or reveals at that moment, so it gets no tick if the original is made a reveal later.
- The job that looks at the clock withdraws the mark of every unsafe ready post, and changes nothing else in any post.
- The page works out spoilers and earliest safe dates by the server's rule. The offer behind "Move to" and "Use" is safe for that post, and hasn't passed by the page's clock.

### Where the proofs stop
- "Safe" looks only one step back, so a post can be safe and ready behind a reveal that's itself too early. The warning that it gets is only tested.
- The app only knows what editors tick and mark, and it publishes nothing itself.
- The proofs take the team's day and time as given. Working those out is only tested, and so is running the clock's job each minute. Until that runs, a post that the clock has made unsafe keeps its mark.
- They stop short of the screen. Its words, dates, order and buttons are only tested, and so is working out what a previewed change would do to the plan.
- Two rules are checked on every change, and not proved: nobody who's disabled is given a channel, and an invitation only lasts while its sender is a lead.
- The proofs trust Stet's store, its sign-in and its calls from the page. They say nothing of a call that panics, which saves nothing.
- They're about changes, so a release checks the data that it starts with. It won't start if a ready or published post is too early by the calendar, if a ready, published or timed post has no date, or if a tick or a reveal refers to something deleted.

### Only tested
`stet test --scripts` covers the rest, including the example above, dragging, searching, saving typed titles and notes, the history, the mail, invitations, races and crashes. Plain models check the server, its mail, the previews and who can get in, on random runs.

That a visitor learns nothing is tested too, by comparing every reply with and without a secret, though not how long it takes. The compiler also checks that titles and notes are only read by one function, which takes a signed-in user.

## Finding your way
- share/schedule.stet has the words for time, and share/safety.stet is the rule. share/plan.stet is what the page is sent. Its parts, beside it, work out the lists, verdicts, statuses, offers and previews.
- src/state.stet has the saved data, and lists its rules by subject. Their conditions are in src/rules.stet, and src/access.stet says who may do what.
- src/posts.stet, src/marks.stet and src/news.stet have the requests, with claims that say when each is valid. src/planning.stet sends the plan, and proves that the page's verdicts are the server's.
- src/embargo.stet withdraws marks, src/clock_watch.stet has that done each minute, and src/alerts.stet mails people.
- site/src/ has the screens, and src/screens/ their tests, by subject. Each screen draws from one query that sends the whole plan, which suits a few thousand posts.

The page is made of Stet's own parts. It does without the sortable board since a day's order comes from its times, MultiSelect since editors should read all the news as they tick, and a data table on Team since that's so short.

`stet run --watch` serves the app at http://127.0.0.1:8081, and takes each edit as you make it. This takes a picture of a screen with a realistic month in it:

    echo 'busy_month().sam.open_tab("/").screenshot("calendar")' | stet eval src/main.stet

## Putting it online
For a hosting service, run `stet release --verify --target x86_64-linux-gnu` and then `stet deploy docker`, which adds a Dockerfile and out/backup. Ship everything in out/, and give it these settings. `stet doc DEPLOY BACKUPS` has the rest.
- HOST=0.0.0.0 serves other machines, and PORT is 8080 by default. HOSTS lists the names that people call it by, separated by commas, such as notes.example.com or a router's nas.lan or nas.fritz.box. The server refuses any other, apart from an address or a local name such as localhost.
- STET_BEHIND_PROXY=https says that a proxy in front of it handles TLS. With no proxy, as on a local network, set it to `none`. Passwords and cookies then travel unencrypted.
- DATA is the folder that it saves in, which has to be on a disk that lasts. After the first start, set DATA_THERE=1, so that it won't start empty if that disk is missing. Back it up with `out/backup --from FOLDER --to NEW_FOLDER`, and never with cp.
- ADMIN_EMAIL and ADMIN_PASSWORD add a communications lead. Use an address that's yours, since its mail can reset the password. If no lead can sign in, a new address adds another.
- SMTP is the mail relay's HOST:PORT, and SMTP_LOGIN is user:password@HOST if it needs a login. MAIL_FROM is the sender's address, and SITE_URL is where a mail's links lead. If one is missing, nobody can be invited or reset a password, and the mails about posts wait for a start that has it.

Take a backup before each upgrade. A release opens older data, but an older release may refuse what a newer one has saved.

Any lead can demote or disable another, which ends the pending invitations that they were the last to send. That doesn't cover invitations from before the app began to save their senders, in January 2027. Those work until they expire, a week after they were sent, so look for them on Team when you remove a lead.
