# Taps Really Won

A brewery's pub book. Field reps list the beer on each pub's taps, pitch for a tap, and log what they find on later visits. The scoreboard shows the net taps gained from rivals, apart from the swaps that only push out one of the brewery's own beers, and lists the wins that are due for a return check. The sales manager sets how long a win must last, and can hand an open pitch to a colleague. NOTES.md has the rules.

The book follows beers that a landlord moves along the bar, with nothing more for a rep to enter. That has three limits:
- **It can't see a move that's split between two visits.** Both taps have to be checked on the same one. Otherwise our beer's move shows as a loss and a new win.
- **It can't tell a move from two changes that look like one.** If Crown comes off one tap and, quite separately, goes on another before the next visit, the book says that it moved.
- **It can't tell a waiting win's move from its coming off, if a rep has already recorded a win of that beer on its new tap.** Say that Ann's Curlew is waiting on tap 1, and Bo records a win of Curlew over Crown on tap 2. If a visit then finds Crown, Curlew, Ann's win didn't last and Bo's goes on waiting. The brewery gains one tap either way.

## Starting it
It's written in Stet, and needs Node 22.15 or later to test or watch.

    ADMIN_EMAIL=you@example.com ADMIN_PASSWORD=a-long-password stet run --watch

Open http://127.0.0.1:8081 and sign in with those. You're the sales manager, so list the brewery's beers under Beers, and invite the reps under Team. `stet run` prints each invitation's mail. The server also starts with no settings, but nobody can sign in until there's a manager. Managers can demote or disable each other, which withdraws the invitations that the other has sent.

    stet prove            # proves the claims
    stet test --scripts   # runs the tests, and then the built server
    stet accept           # records the saved types, after they change

## What's proved
No figure is saved. Each is worked out from the taps' *sightings*, which say what was on a tap on some day. A *record* is what someone enters at one go, such as a visit with all of its sightings. A *move* is a beer's going from one tap to another.

These limits apply to all of the proofs:
- They cover the calls that the server finishes. They take the store's word for what its tables do.
- They rule out bad changes, and a server that refused every change would pass. It's only tested that a valid request is accepted, and that what's saved is what was entered, such as a visit's answers or the colleague chosen for a handover.
- Working out today's date is only tested, and so is all that the page shows.

**What counts** (src/counting.stet). If beers have moved, "a tap" here means a track, which is explained next.
- Putting our beer where a rival's was last is a win, even if the tap has stood empty.
- Putting one of our beers straight in place of another is never a win, and a tap that began as ours never shows a gain.
- A win counts once, at the first visit after the waiting period, and only if every record since the win shows one of our beers. If a rival's beer or an empty tap is found first, the win didn't last.
- When a rival takes a tap of ours, that's a loss. It undoes the win that had counted there, unless the tap was ours from the start.
- A tap changes the net figure by one at most. If a rival had it last it's no gain, and if it also began as ours it's a loss.

**Beers that move** (share/moves.stet, src/tracks.stet, src/story.stet). A *track* is a history that starts as one tap's, and goes with its beer along the bar.
- Each of a pub's records is on exactly one track, in order, and a track has nothing else. So no move shortens a win's wait, or counts that win twice.
- Each tap has one track, which ends with what's on that tap now.
- A beer is only said to have moved if it has left one tap and is newly on another.
- If a visit finds just the same beers, on different taps, every track stays with its beer. That the figures are then as if nothing had moved is only tested.
- Over all time, a pub's net figure is never more than the taps that we hold there, including empty ones that had our beer last.

If a visit also finds that a beer has come or gone, following the moves is only tested. That includes a moved beer's keeping its win, what finally came off, and a win that turns out to be a swap. So is which tap a beer came from, if it left several.

**The scoreboard** (src/story.stet, src/scoreboard.stet)
- A period's net, counted and lost figures have every win that counted in it and every loss, at every pub, and nothing else.
- The lines by rep, by beer and by rival each add up to those three figures.
- A rep's net figure is the counted wins from their pitches, less the losses that undid those wins. A pitch belongs to whoever had it last.
- A handover leaves the whole scoreboard as it was, for every period.

The rest is only tested: which beer or rival gets a point, the name on each line, the other columns, the charts, the return checks, and what each closed pitch is said to have come to.

**Every change to the book** (src/state.stet) keeps the rules below, and is also checked against them before it's saved. Some rest on the book's rows agreeing with each other. It's proved that every change leaves them so, and that the server checks this of a book that another release saved.

Pitches:
- A tap never has two open pitches, and only our own beers are pitched.
- Nobody pitches in someone else's name. A pitch keeps its tap, its beer, its terms and the day that it was opened.
- No rep changes a tap's number, or a pub's name or town, while a colleague has an open pitch there.
- Only its rep, a manager or a visit that finds its beer gives a pitch a result.
- A won pitch has a record that put its beer on its tap, in place of whatever was there. Neither is taken back without the other.
- Only a manager hands a pitch over, and only while it's open. The book notes who did it, on what day, from whom and to whom, and that's never edited or removed. Refusing a handover from a screen that's out of date is only tested.

Visits and records:
- Nobody logs a visit in someone else's name, or dates one in the future or more than 365 days back.
- A record says who made it and on what day, and is never edited. Only a visit's can be backdated, and never to before that tap's last record.
- After a tap's first record, each comes from a new visit to its pub or from a won pitch.
- Only a visit's record can confirm a win. It has the visit's date, and the waiting period that was in force when it was logged. So if a manager corrects whose a beer is, an old visit can confirm a win that this uncovers.

Taking back:
- Only whoever made a record, logged a visit or recorded a result, or a manager, takes it back.
- A record or a result can't be taken back once its tap has a newer record. The server also refuses to overwrite a result, which is proved for reps but not for managers.
- After the 7th day since it went into the book, only a manager takes back what a visit found on a tap.
- A visit that's taken back stays in the book, with who did that, on what day, and each change of beer that it had found.
- So does a result, with its remark, unless it was a visit that won the pitch. Nothing that's kept in this way is edited or removed. That the diary shows it, and that it adds to no figure, is only tested.

Settings, pubs and beers:
- Only a manager changes the waiting period, the time zone or someone else's name, lists a beer as ours, or edits a beer.
- No pub is given another's name and town. Which spellings count as the same is only tested.
- No tap or visit moves to another pub.
- Each tap's pub is in the book, and so are the tap and the beer of each record and each pitch.

**A visit and the pitches that it finds** (src/visits.stet)
- If a visit finds a pitched beer newly on its tap, it wins that pitch, unless the call that saves it names that pitch as given up. So no date costs a pitch its win by itself.

It's only tested that the page gives a pitch up only after asking, and that nobody is asked when the date is fine.

**A pitch's terms** (src/privacy.stet)
- Just one function reads the saved terms. Only the rep who offered them and the managers learn anything about them from it, even if the pitch has been handed over.
- Nor does any other rep learn of them from an open pitch as it's sent to the page, or from a refusal to send it.

That they leak nowhere else, as through the list of closed pitches, is only tested.

## What's checked or tested
These are checked on every change, which is refused if it breaks them, and aren't proved:
- A tap's new record has an id that sorts after its older ones. The store promises that ids sort by age even if the clock goes back, but not in a form that a proof can use.
- An invitation that's waiting is from someone who is still a manager, and isn't disabled. That its sender is recorded is only tested, and so is withdrawing one from an older book, which has none.
- A pitch is only handed to someone who has joined and isn't disabled.
- No beer is given another's name, and no person a colleague's or "No pitch".
- No pub, beer or person is given a name that has only characters that comparing ignores.
- A visit and what it found are taken back together.
- A tap and its first record are added and removed together.
- A beer is never removed, even if nothing refers to it.

Everything else is only tested, including signing in, that a withdrawn invitation's link fails, who sees email addresses, and the whole page. Scenes play several people against the real server, with stale screens, reloads, races, lost replies, crashes and a clock that's set back, and read the figures back from the screens. src/model.tests plays generated weeks of work against the server and a plain model, and compares what's refused and what's shown. It also tries far more ways of moving beers against that model without the server. src/invitations.tests does the same for changes to the team, starting from a book that an older release saved. src/tracks.tests opens a book that was saved before beers were followed, src/handovers.tests one from before pitches could be handed over, and src/naming.tests one with names that would now be refused. test/big_book.py loads 300 pubs and about 22,000 visits, a third of which move every beer, and then a pub with 999 taps, whose pitches are all handed over, and then all missed by a visit that's taken back. No figure is saved, so the scoreboard reads every tap's history, which takes under a tenth of a second at that size.

The book takes a rep's word for what was on a tap, and lets them confirm their own win. So one who reports a rival on a tap of ours, wins it back and confirms that gets +1 for what was really a swap, though the brewery's figure is unchanged. Each pub's diary shows who recorded what. It also takes the server's word for the date, so a win that's recorded while the clock is four weeks slow can count as soon as it's put right. It can't know that two differently numbered taps are really one, or two differently named pubs. Comparing names ignores capitals, spaces, apostrophes, full stops, dashes and invisible characters, but catches no other look-alikes, so a Cyrillic "е" in place of an "e" makes a new name. If someone adds a tap again under another number, two reps can each have an open pitch for it.

## Finding your way
- src/rows.stet and src/state.stet are what's saved, src/safeguards.stet has its rules, and src/access.stet says who may do what.
- share/moves.stet says which beers a visit has found on other taps, for both the form and the server, and src/tracks.stet follows them.
- src/counting.stet decides what counts, and src/story.stet turns that into the events that the screens tally.
- The other files in src/ export what the screens in site/src/ call. Each .tests file tests its neighbor, apart from those for invitations and naming, which cross several.
- proofs/ is written by `stet prove`, so that a new checkout finds the slow proofs sooner.

The page uses Stet's look, data tables, dialogs, toasts, tabs, menus, drafts, combobox and icons. The two charts are drawn by hand, since there's no part for charts. Withdrawn invitations are listed on the Team screen and not in a toast, since the manager works from that list to invite people again. Taps go by the numbers that the pub gives them, so extra/sortable isn't used. The time zone is a plain select, since combobox's `SelectField` is for a value that may be blank. So is the name in a handover, since `SearchableSelect` is for more names than a sales team has. Dates are whole days, so widgets/relative_time, which takes a moment, isn't used.

## Putting it online
Stet's pages are experimental.

For a hosting service, run `stet release --verify --target x86_64-linux-gnu` and then `stet deploy docker`, which adds a Dockerfile and out/backup. Ship everything in out/, and give it these settings. `stet doc DEPLOY BACKUPS` has the rest.
- HOST=0.0.0.0 serves other machines, and PORT is 8080 by default. HOSTS lists the names that people call it by, separated by commas, such as taps.example.com or a router's nas.lan or nas.fritz.box. The server refuses any other, apart from an address or a local name such as localhost.
- STET_BEHIND_PROXY=https says that a proxy in front of it handles TLS. With no proxy, as on a local network, set it to `none`. Passwords and cookies then travel unencrypted.
- DATA is the folder that it saves in, which has to be on a disk that lasts. After the first start, set DATA_THERE=1, so that it won't start empty if that disk is missing. Back it up with `out/backup --from FOLDER --to NEW_FOLDER`, and never with cp.
- ADMIN_EMAIL and ADMIN_PASSWORD add a sales manager. Use an address that's yours, since its mail can reset the password. If no manager can sign in, a new address adds another.
- SMTP is the mail relay's HOST:PORT, and SMTP_LOGIN is user:password@HOST if it needs a login. MAIL_FROM is the sender's address, and SITE_URL is where a mail's links lead. Nobody can be invited without these.
