# Reviews

## January 8, 2027, at e620605
I found three small bugs, all in what the page tells people. I found no way to get a ready or published mark on an unsafe post, to move someone else's post without a hand-over, or to lose saved work.

### What I tried
I read all of the server and the page, and drove the built server through its calls and in Chromium, with a mail relay of my own.
- **The server:** a stranger, editors making a lead's calls, a repeated move, 60 races of a slip with a ready mark and a copy, two leads disabling each other, a kill with mail waiting, a relay that puts off one address, a second server on the same data, a journal cut short, and ADMIN_EMAIL naming an existing member.
- **The clock:** a late reveal on the real clock with a desk open, and the team's time in all 598 zones. It differed from Python's in 13, where Python had older zone data.
- **The page:** several copies on a slow network, a double click, half-typed dates and times, a reload and Back in a form, a form whose post is handed over, deleted or made the reveal, Back after signing out, the years 1 and 9999, and a phone's width.
- **Size:** the longest titles and notes, in emoji and control characters, and 3,000 posts behind a chain of 300 reveals. No screen took over about 2 seconds.

### Bugs
Each was seen on Friday, January 8, 2027, in UTC.

1. **The calendar gives a spoiler's earliest safe date without its year.**
   - Input: Wes's post on January 4, 2028 reveals some news. Sam's post on January 11, 2027 ticks it. Open the calendar.
   - Right answer: "Not before Jan 5, 2028". The post's own page gives the year, as "Wed, Jan 5, 2028".
   - What it did: the post, in the square for January 11, 2027, says "Not before Jan 5". That reads as a day that it's already past, and is a year too early.

2. **Searching Posts for a date as it's shown misses the posts of that day.**
   - Input: "Story" on January 10 at 09:00 reveals some news, "Issue" is on January 10, and "Thanks" on January 11 ticks the news. On Posts, search for `Sun, Jan 10`, and then for `Mon, Jan 11`.
   - Right answer: the first finds "Story" and "Issue", and the second finds "Thanks", since their Date cells have just those words.
   - What it did: the first found only "Thanks", by its earliest safe date, and the second found nothing. `Jan 11`, without the weekday, does find "Thanks".

3. **A post's history records an edit that nobody made.**
   - Input: the lead lists "Grant" and then "Gala". Wes's "Story" ticks "Gala" and reveals "Grant". The lead clears that reveal, or gives it to another post. Wes opens Edit on "Story", and saves with no change, or with only a new date.
   - Right answer: no new entry, or only the move, since its title, notes and ticked news are the same.
   - What it did: it added "Wes edited it." So the history says that he changed the post after the reveal was taken from it. A second save of a new date records only the move.

### For the owner to decide
These follow the rules as they're written, but could hurt someone. I saw each one.
- **Should choosing a reveal point out the copies that were made of it?** Sam copies Wes's "Grant story", which has no tick, and marks the copy ready. The lead then makes Wes's the reveal, and it slips by a week. Sam's copy of the announcement stays ready and "Safe" on the old day, and he isn't mailed. Only a copy that's made after the lead's choice gets the tick.
- **Should a slip reach further than one step?** Wes's reveal slips past Nia's post, which reveals other news and loses its mark. Sam's post follows Nia's, and stays ready and "Safe" on a day before hers can go out. It gets a warning box, but Sam has no mail, and Wes's preview doesn't name it.
- **Should a move ask again if it would now spoil more?** While Wes's question said "1 ready mark would be withdrawn", Nia added another ready post. He pressed "Move it", and both lost their marks. She was mailed.
- **Should "Back to draft" on a published reveal, or a change of time zone, ask first?** Each withdrew another editor's ready mark at once, with no preview. Setting the zone back didn't restore the mark. After "Back to draft", a post that followed the reveal stayed published, though its news no longer counts as out.
- **Should "Hold your post" mails wait when a mail setting is missing?** After a start without SITE_URL, a slip withdrew Nia's mark, and her mail never came, even once the setting was back. The log's warning only speaks of invitations and passwords.
- **Should a post keep its ready mark when a lead moves it?** A lead took Sam's post, moved it by two days, and handed it back, still ready. His two mails only say that a post was handed over.
- **The two open questions in NOTES.md** behave as it says. A copy of a reveal gains a tick, and a copy from a past day has no date, though the ticket gives a copy the original's ticks and date.

## January 8, 2027, at 105ec4f
A second review of the same code, which looked where the first didn't. I found three bugs, all in dragging a post on the calendar. None breaks the safety rule, but each can move a ready announcement when its editor didn't mean to. The three bugs above haven't been fixed.

### What I tried
I read all of the server and the page, drove the built server through its calls and in Chromium, and used scenes for long waits.
- **Upgrades:** data from the releases at 9f9f0f9 and e31a90d, with a mail waiting and an old page open, then going back and forward again. Nothing was lost.
- **Accounts:** odd and repeated addresses, expired invitations, a reset link after a password change or a disabling, a session that ends under a form or a question, and another member signing in there.
- **Outsiders:** calls from another site's page, and the pages that the server draws for a visitor.
- **The clock:** the hour that repeats when daylight saving ends, a server's clock that's 20 days fast and then corrected, and a browser in another zone or language.
- **The page:** dragging by mouse and by finger, channels and reveals that change under an open form, a save while offline, a stale choice of reveal, bad addresses, sorting Posts, and choosing a time zone.
- **Not tried:** the Dockerfile and out/backup. `stet deploy docker` needs a tool that wasn't installed.

### Bugs
Each was seen in Chromium on Friday, January 8, 2027, in UTC.

1. **A post that's dropped on the navigation bar moves to a day that's hidden behind it.**
   - Input: Wes's ready "Story" on January 25 reveals some news. In a window of 1280 by 500, he scrolls the calendar to its end, picks "Story" up, and lets go over "News" in the bar at the top.
   - Right answer: nothing moves, since he didn't drop it on a day. Letting go outside the calendar is how he'd give up a drag, as Escape doesn't end one.
   - What it did: it moved the announcement to January 14, eleven days early and still ready, with no question. No day was outlined on the screen, and only a toast told him. On a phone of 390 by 750, with a post on each day, a drop on the bar at the bottom moved it from January 10 to January 17.

2. **After scrolling during a drag, a post lands on a different day from the one that it's dropped on.**
   - Input: Sam's ready "Thanks" is on January 12, and the month is taller than his window. He drags it over January 13, turns the wheel until January 20 is under it, and lets go without moving the mouse again.
   - Right answer: it moves to January 20, which is under the pointer and the post.
   - What it did: the outline stayed on January 13, and the post moved there, a week early and still ready. The calendar doesn't scroll by itself during a drag, so an editor has to scroll to reach a week that's out of view.

3. **A drag isn't stopped when its post has just been made a reveal.**
   - Input: Nia picks up her ready "Issue" on January 20, and holds it over January 9. The lead makes it the reveal of "Gala", which no other post ticks. She lets go between two and three seconds later.
   - Right answer: it's stopped once. NOTES.md says so of dragging "if the post, or what it reveals, has changed since it was shown". "Mark ready" is stopped after the same change, and so is a drag if the post's date changes.
   - What it did: it said "Moved to Sat, Jan 9." So "Gala" was set to go out eleven days before the date that the lead had just chosen, though the post revealed nothing when she picked it up.

### For the owner to decide
These break no written rule, but could hurt someone. I saw each one.
- **Should an invitation that has expired count as ended?** Bo was invited, and handed a ready post. Eight days later his link no longer worked, and "Forgot your password?" sent nothing. A slip then mailed only Bo, who can't sign in to see which post to hold. The lead had no mail, and Team still said "Invited". Disabling and then enabling an invitee also ends their link, and Team's list doesn't record that either.
- **Should the leads be shown a reveal whose editor is disabled, before it's late?** After Wes was disabled, his reveal in two days' time wasn't on the lead's desk, and its page didn't say that he'd gone. Nia's post behind it stayed ready, though nobody could publish the reveal without a hand-over.
- **Should two people be able to have the same name?** Sam renamed himself "Wes". His posts then showed as Wes's, and the lead's menu had "Hand over to Wes" twice, with nothing to tell them apart.
- **Should a time zone be found by its standard name?** `America/New_York` finds nothing on Team, and saving it says "Choose one of the options." `new york` finds it.
