# Who Announces It First

A publishing calendar for a small organization's newsletter, website and social editors, so that no channel spoils another's announcement.

The communications lead lists the news, and chooses the post that reveals each piece. Editors schedule their own posts, and tick the news that they mention. Every post gets its earliest safe date. Before a reveal moves, its editor sees whose posts that would spoil. Afterward those posts stay where they are, lose their ready marks, and go to the top of their editors' desks.

## Starting it
    ADMIN_EMAIL=you@example.com ADMIN_PASSWORD=… stet run --watch

Open http://127.0.0.1:8081 and sign in with those, as the lead. On Team, invite the editors, tick their channels and set the time zone. `stet run` prints the mail that it would send. It needs Node 22.15 or later.

Any lead can demote or disable another. NOTES.md has the rest of the rules, and the questions that the brief leaves open.

## What's proved, and what's tested
Proved for every change that the server can make (`stet prove`):
- No post is marked ready or published unless it's dated strictly after the reveal of every other post's news that it has ticked.
- Only a post's editor can move, reword or delete it, or untick its news. So moving an announcement never moves another editor's post.
- All that anyone else can do to a post's mark is withdraw a ready one, and only from a post that's unsafe.
- Editors add posts only in their own name and channels.
- Only a lead changes news, reveals, channels or the time zone, or hands a post over.

Also proved:
- Given the dates of the reveals that a post waits for, its earliest safe date and every later day are safe, and no earlier day is. Finding those dates on the page is only tested.
- The step that withdraws marks changes nothing else, and only refuses a slip if a published post would become unsafe.

The compiler checks that the titles and notes of news and posts are only read by one function, which takes a signed-in user.

Checked on every change, but not proved: nothing is scheduled for a past day, a post is published in its turn and then stays as it is, and no tick or reveal refers to something deleted.

The rest is only tested (`stet test --scripts`): that allowed changes go through, all that the screens show, the history, the mail, accounts, stale screens, races, lost replies and restarts. A plain model checks the server and the page's previews on random changes. The app only knows the news that an editor has ticked, and it publishes nothing itself.

## Finding your way
- share/safety.stet is the rule. share/outlook.stet works out the page's verdicts and previews from it.
- src/state.stet has the saved data and its rules, src/embargo.stet withdraws marks, and src/access.stet says who may do what.
- site/src/ has the screens, and src/screens/ their tests. Each screen draws from one query that sends the whole plan, which suits a few thousand posts.

To take a picture of a screen with a realistic month in it:

    echo 'busy_month().sam.open_tab("/").screenshot("calendar")' | stet eval src/main.stet

The page uses Stet's look, data table, dialogs, menus, toasts, tooltips and comboboxes. It leaves out three parts that might seem to fit:
- extra/sortable's board lets every row be dragged and put in order, but here only your own posts move, and a day has no order. The calendar uses just that package's `dragging`.
- MultiSelect hides what isn't chosen, and an editor should read every upcoming piece of news when they tick. So those are checkboxes.
- extra/data_table is used for Posts, but not for Team, which is a handful of people with nothing to sort.

## Putting it online
For a hosting service, run `stet release --verify --target x86_64-linux-gnu` and then `stet deploy docker`, which adds a Dockerfile and out/backup. Ship everything in out/, and give it these settings. `stet doc DEPLOY BACKUPS` has the rest.
- HOST=0.0.0.0 serves other machines, and PORT is 8080 by default. HOSTS lists the names that people call it by, separated by commas, such as notes.example.com or a router's nas.lan or nas.fritz.box. The server refuses any other, apart from an address or a local name such as localhost.
- STET_BEHIND_PROXY=https says that a proxy in front of it handles TLS. With no proxy, as on a local network, set it to `none`. Passwords and cookies then travel unencrypted.
- DATA is the folder that it saves in, which has to be on a disk that lasts. After the first start, set DATA_THERE=1, so that it won't start empty if that disk is missing. Back it up with `out/backup --from FOLDER --to NEW_FOLDER`, and never with cp.
- ADMIN_EMAIL and ADMIN_PASSWORD add a communications lead. Use an address that's yours, since its mail can reset the password. If no lead can sign in, a new address adds another.
- SMTP is the mail relay's HOST:PORT, and SMTP_LOGIN is user:password@HOST if it needs a login. MAIL_FROM is the sender's address, and SITE_URL is where a mail's links lead.
