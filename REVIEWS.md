# Reviews

## January 8, 2027, at e620605
I found three small bugs, all in what the page tells people. I found no way to get a ready or published mark on an unsafe post, to move someone else's post without a hand-over, or to lose saved work.

### What I tried
I read all of the server and the page, and drove the built server through its calls and in Chromium, with a mail relay of my own.
- **The server:** a stranger, editors making a lead's calls, a repeated move, 60 races of a slip with a ready mark and a copy, two leads disabling each other, a kill with mail waiting, a relay that puts off one address, a second server on the same data, a journal cut short, and ADMIN_EMAIL naming an existing member.
- **The clock:** a late reveal on the real clock with a desk open, and the team's time in all 598 zones. It differed from Python's in 13, where Python had older zone data.
- **The page:** several copies on a slow network, a double click, half-typed dates and times, a reload and Back in a form, a form whose post is handed over, deleted or made the reveal, Back after signing out, the years 1 and 9999, and a phone's width.
- **Size:** the longest titles and notes, in emoji and control characters, and 3,000 posts behind a chain of 300 reveals. No screen took over about 2 seconds.

### Bugs
Each was seen on Friday, January 8, 2027, in UTC.

1. **The calendar gives a spoiler's earliest safe date without its year.**
   - Input: Wes's post on January 4, 2028 reveals some news. Sam's post on January 11, 2027 ticks it. Open the calendar.
   - Right answer: "Not before Jan 5, 2028". The post's own page gives the year, as "Wed, Jan 5, 2028".
   - What it did: the post, in the square for January 11, 2027, says "Not before Jan 5". That reads as a day that it's already past, and is a year too early.

2. **Searching Posts for a date as it's shown misses the posts of that day.**
   - Input: "Story" on January 10 at 09:00 reveals some news, "Issue" is on January 10, and "Thanks" on January 11 ticks the news. On Posts, search for `Sun, Jan 10`, and then for `Mon, Jan 11`.
   - Right answer: the first finds "Story" and "Issue", and the second finds "Thanks", since their Date cells have just those words.
   - What it did: the first found only "Thanks", by its earliest safe date, and the second found nothing. `Jan 11`, without the weekday, does find "Thanks".

3. **A post's history records an edit that nobody made.**
   - Input: the lead lists "Grant" and then "Gala". Wes's "Story" ticks "Gala" and reveals "Grant". The lead clears that reveal, or gives it to another post. Wes opens Edit on "Story", and saves with no change, or with only a new date.
   - Right answer: no new entry, or only the move, since its title, notes and ticked news are the same.
   - What it did: it added "Wes edited it." So the history says that he changed the post after the reveal was taken from it. A second save of a new date records only the move.

### For the owner to decide
These follow the rules as they're written, but could hurt someone. I saw each one.
- **Should choosing a reveal point out the copies that were made of it?** Sam copies Wes's "Grant story", which has no tick, and marks the copy ready. The lead then makes Wes's the reveal, and it slips by a week. Sam's copy of the announcement stays ready and "Safe" on the old day, and he isn't mailed. Only a copy that's made after the lead's choice gets the tick.
- **Should a slip reach further than one step?** Wes's reveal slips past Nia's post, which reveals other news and loses its mark. Sam's post follows Nia's, and stays ready and "Safe" on a day before hers can go out. It gets a warning box, but Sam has no mail, and Wes's preview doesn't name it.
- **Should a move ask again if it would now spoil more?** While Wes's question said "1 ready mark would be withdrawn", Nia added another ready post. He pressed "Move it", and both lost their marks. She was mailed.
- **Should "Back to draft" on a published reveal, or a change of time zone, ask first?** Each withdrew another editor's ready mark at once, with no preview. Setting the zone back didn't restore the mark. After "Back to draft", a post that followed the reveal stayed published, though its news no longer counts as out.
- **Should "Hold your post" mails wait when a mail setting is missing?** After a start without SITE_URL, a slip withdrew Nia's mark, and her mail never came, even once the setting was back. The log's warning only speaks of invitations and passwords.
- **Should a post keep its ready mark when a lead moves it?** A lead took Sam's post, moved it by two days, and handed it back, still ready. His two mails only say that a post was handed over.
- **The two open questions in NOTES.md** behave as it says. A copy of a reveal gains a tick, and a copy from a past day has no date, though the ticket gives a copy the original's ticks and date.
