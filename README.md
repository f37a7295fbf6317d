# Taps Really Won

A brewery's pub book. Field reps list the beer on each pub's taps, pitch for a tap, and log what they find on later visits. The scoreboard shows the net taps gained from rivals, apart from the swaps that only push out one of the brewery's own beers, and lists the wins that are due for a return check. The sales manager sets how long a win must last, and can hand an open pitch to a colleague. NOTES.md has the rules, and the questions that the brief leaves open.

The book follows beers that a landlord moves along the bar, with nothing more for a rep to enter. That has three limits:
- **It can't see a move that's split between two visits.** Both taps have to be checked on the same one. Otherwise our beer's move shows as a loss and a new win.
- **It can't tell a move from two changes that look like one.** If Crown comes off one tap and, quite separately, goes on another before the next visit, the book says that it moved.
- **It can't tell a waiting win's move from its coming off, if a rep has already recorded a win of that beer on its new tap.** Say that Ann's Curlew is waiting on tap 1, and Bo records a win of Curlew over Crown on tap 2. If a visit then finds Crown, Curlew, Ann's win didn't last and Bo's goes on waiting. The brewery gains one tap either way.

## Starting it
It's written in Stet, and needs Node 22.15 or later to test or watch.

    ADMIN_EMAIL=you@example.com ADMIN_PASSWORD=a-long-password stet run --watch

Open http://127.0.0.1:8081 and sign in with those. You're the sales manager, so list the brewery's beers under Beers, and invite the reps under Team. `stet run` prints each invitation's mail. The server also starts with no settings, but nobody can sign in until there's a manager. Managers can demote or disable each other, which withdraws the invitations that the other has sent.

    stet prove            # proves the claims
    stet test --scripts   # runs the tests, and then the built server
    stet accept           # records the saved types, after they change

## What's proved
The proofs cover calls that return, and take the store's word for what its tables do.

**Following the beers** (share/shifts.stet, src/tracks.stet, src/story.stet). What's judged is a *track*, which starts as one tap's history and goes with its beer when that moves:
- A pub's tracks have each of its saved sightings exactly once, in the order of their ids, and nothing else. Each tap has one track, which ends with its newest sighting. So the rules below hold across moves, and no move shortens a wait or makes a win count twice.
- Two taps are only paired if a beer has left one and is newly on the other. What the form and the diary say about that is only tested.
- If a visit finds the same beers on different taps, each track sees the beer that it saw last. That the figures are then the same as if nothing had moved is only tested.
- Over all time, a pub's net figure is never more than the number of its taps that pour our beer, or are empty on a track that had ours last.

Which track any other change goes on is only tested. That covers the end of a chain, the order in which taps are paired, and a win that turns out to be a swap.

**For any track,** which is the "tap" in these (src/counting.stet):
- Putting our beer where a rival's was last is a win, even if the tap has stood empty. Putting one of our beers straight in place of another never is, and a tap that began as ours never shows a gain.
- A win counts only if our beer has stayed on until a visit that's past the waiting period, and then it does count, once. If the beer comes off first, the win is judged not to have lasted.
- When a rival takes a tap of ours, that's a loss. It undoes the counted win that held the tap, or no win if the tap was ours from the start.
- A tap moves the net figure by one at most. If a rival had it last it's no gain, and if it also began as ours it's a loss.

**From the saved rows to the scoreboard that the server sends** (src/story.stet, src/scoreboard.stet):
- The net, counted and lost figures are those verdicts, for every track of every pub, on the days in the period.
- The lines by rep, by beer and by rival each add up to those three figures.
- Each rep's net figure is the wins from their own pitches, less the losses that undid those wins. A pitch is the rep's who had it last.
- A handover leaves the whole scoreboard as it was, for every period.

Which beer's or rival's line gets a point is only tested. So are the other columns, the charts, the return checks, each closed pitch's upshot, showing a win as the swap that it turned out to be, and working out today's date.

**For every mutation** (src/state.stet):
- A tap never has two open pitches, and only our own beers are pitched.
- No rep changes the number of a tap, or the name or town of a pub, while a colleague has an open pitch there.
- A sighting is stamped with who recorded it and the day that they did, and is never edited. Only a visit's can be dated earlier than that, and none is dated before its tap's last.
- Each sighting that's added after a tap's first comes from a new visit to that tap's pub, or from a won pitch. No tap or visit moves to another pub, and no visit is removed. That a struck-out visit's sightings go with it is only checked.
- No visit is dated in the future. Only a new visit saves a sighting that can confirm a win, with its own date and the period that's in force. If a manager corrects whose a beer is, older visits can confirm a win that this uncovers.
- Only a tap's newest sighting is taken back, by its recorder or a manager. No result is taken back once its tap has been seen again.
- A won pitch has the sighting that won it, which shows its beer and changed what was on the tap. Neither is taken back without the other.
- Nobody pitches or logs a visit in someone else's name, and only its rep or a manager marks a visit as taken back.
- Only a pitch's rep and its result ever change. Its rep, a manager or a visit that finds the beer records the result, and its recorder or a manager takes it back. Its terms never change.
- Only a manager changes a pitch's rep, and only while it's open. That adds a record of who did it, on what day, from whom and to whom, which is never edited or removed. That the diary shows those and names who made the pitch is only tested. So is that the pitch goes to the person who was chosen, and that a stale screen's handover is refused.
- Only a manager changes the waiting period, the time zone or someone else's name, lists a beer as ours, or edits a beer.
- No pub is given the name and town of another. Which spellings are the same name is only tested.
- Each tap's pub is in the book, and so are the tap and the beer that each sighting shows or each pitch is for.

Some of these rest on the rows' agreeing with each other beforehand. It's proved that every mutation leaves them so, and that the server checks it of rows that another release saved. All are also checked on every change. A server that refused everything would keep them too, so that a valid request is accepted is only tested. So is that a visit saves what the rep answered, and leaves an unchecked tap alone.

**The terms of a pitch** (src/privacy.stet): one function reads saved terms, and its answer to any rep but the one who offered them doesn't depend on them, even if that rep has been handed the pitch. Nor does a pitch as it's shown, or a refusal to show it. That the whole reply to each route is the same whatever the terms is only tested.

## What's checked or tested
These are checked on every change, which is refused if it breaks them, and aren't proved:
- A new sighting's id sorts after the rest of its tap's. The store promises that ids sort by age even if the clock goes back, but not in a form that a proof can use.
- An invitation that's waiting is from someone who is still a manager, and isn't disabled. That its sender is recorded is only tested, and so is withdrawing one from an older book, which has none.
- A pitch is only handed to someone who has joined and isn't disabled.
- No beer is given another's name, and no person a colleague's.
- A visit and what it found are taken back together.
- A tap and its first sighting are added and removed together.
- A beer is never removed, even if nothing refers to it.

Everything else is only tested, including signing in, that a withdrawn invitation's link fails, who sees email addresses, and the whole page. Scenes play several people against the real server, with stale screens, reloads, races, lost replies, crashes and a clock that's set back, and read the figures back from the screens. src/routes.tests plays generated weeks of work against the server and a plain model, and compares what's refused and what's shown. It also tries far more ways of moving beers against that model without the server. src/invitations.tests does the same for changes to the team, starting from a book that an older release saved. src/tracks.tests opens a book that was saved before beers were followed, and src/handovers.tests one from before pitches could be handed over. test/big_book.py loads 300 pubs and about 22,000 visits, a third of which move every beer, and then a pub with 999 taps, whose pitches are all handed over. No figure is saved, so the scoreboard reads every tap's history, which takes under a tenth of a second at that size.

The book takes a rep's word for what was on a tap, and lets them confirm their own win. Each pub's diary shows who recorded what. It also takes the server's word for the date, so a clock that's days out can shorten a wait. It can't know that two differently numbered taps are really one, or two differently named pubs. If someone adds a tap again under another number, two reps can each have an open pitch for it.

## Finding your way
- src/rows.stet and src/state.stet are what's saved, src/safeguards.stet has its rules, and src/access.stet says who may do what.
- share/shifts.stet says which beers a visit has found on other taps, for both the form and the server, and src/tracks.stet follows them.
- src/counting.stet decides what counts, and src/story.stet turns that into what the screens tally. A `Move` there is any such event, like a win or a loss, so the code calls a beer's move a shift.
- The other files in src/ export what the screens in site/src/ call. Each .tests file tests its neighbor.
- proofs/ is written by `stet prove`, so that a new checkout finds the slow proofs sooner.

The page uses Stet's look, data tables, dialogs, toasts, tabs, menus, drafts, combobox and icons. The two charts are drawn by hand, since there's no part for charts. Withdrawn invitations are listed on the Team screen and not in a toast, since the manager works from that list to invite people again. Taps go by the numbers that the pub gives them, so extra/sortable isn't used. The time zone is a plain select, since combobox's `SelectField` is for a value that may be blank. So is the name in a handover, since `SearchableSelect` is for more names than a sales team has. Dates are whole days, so widgets/relative_time, which takes a moment, isn't used.

## Putting it online
Stet's pages are experimental.

For a hosting service, run `stet release --verify --target x86_64-linux-gnu` and then `stet deploy docker`, which adds a Dockerfile and out/backup. Ship everything in out/, and give it these settings. `stet doc DEPLOY BACKUPS` has the rest.
- HOST=0.0.0.0 serves other machines, and PORT is 8080 by default. HOSTS lists the names that people call it by, separated by commas, such as taps.example.com or a router's nas.lan or nas.fritz.box. The server refuses any other, apart from an address or a local name such as localhost.
- STET_BEHIND_PROXY=https says that a proxy in front of it handles TLS. With no proxy, as on a local network, set it to `none`. Passwords and cookies then travel unencrypted.
- DATA is the folder that it saves in, which has to be on a disk that lasts. After the first start, set DATA_THERE=1, so that it won't start empty if that disk is missing. Back it up with `out/backup --from FOLDER --to NEW_FOLDER`, and never with cp.
- ADMIN_EMAIL and ADMIN_PASSWORD add a sales manager. Use an address that's yours, since its mail can reset the password. If no manager can sign in, a new address adds another.
- SMTP is the mail relay's HOST:PORT, and SMTP_LOGIN is user:password@HOST if it needs a login. MAIL_FROM is the sender's address, and SITE_URL is where a mail's links lead. Nobody can be invited without these.
