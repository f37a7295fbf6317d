# Taps Really Won

This is a brewery's pub book. Field reps list the beer on each pub's taps, pitch one of the brewery's beers for a tap, and log what they find on later visits. The scoreboard shows the net taps gained from rivals, which is the wins that have counted, less the brewery's taps that rivals have taken. It keeps those apart from swaps, which only push out another of the brewery's own beers. The sales manager sets how long a win must last before it counts.

## Starting it
It's a web app written in Stet. Run this from the project's top folder:

    ADMIN_EMAIL=you@example.com ADMIN_PASSWORD=a-long-password stet run

Open http://127.0.0.1:8080 and sign in with that address and password. You're the sales manager. The book is saved in data/, and is empty the first time.

## An example
A manager can do all that a rep does, so you can follow this by yourself.

1. Under **Beers**, press **Add a beer**. Enter the name Curlew, choose **Ours**, and press **Add beer**. Add Drover in the same way.
2. Under **Pubs**, press **Add a pub**. Enter the name The Fleece and the town Otley, and press **Add pub**.
3. Press **Add a tap**. Enter the beer Crown, say that Northgate brews it, and press **Add tap**. Enter Drover for the next tap, press **Add tap** again, and then press **Done**.
4. On tap 1, press **Pitch**, choose Curlew, and press **Open pitch**. Then press **Record result**, choose **Won**, and press **Save result**.
5. On tap 2, press **Pitch a swap**, and win that tap for Curlew in the same way.
6. Open the **Scoreboard**. The table at its foot has this line:

| Rep | Net | Counted | Lost | Waiting | Swaps | Pitches won |
|-|-|-|-|-|-|-|
| Sales manager | 0 | 0 | 0 | 1 | 1 | 2 |

Tap 2 is the swap. It only pushed out our own Drover, so it will never count. Tap 1 was won from a rival, and that win is waiting.

Time alone doesn't count it. After 28 days it's listed as due under **Checks**. Someone then goes back to the pub, presses **Log a visit**, answers **No change** for tap 1, and presses **Save visit**. The win counts, and the net figure becomes +1. To see that tomorrow, set the wait to 1 day under **What counts**.

To bring in the reps, invite them under **Team**. `stet run` prints each invitation's mail instead of sending it. NOTES.md has the rest of the rules.

## The words that it uses
- A *sighting* says what was on one tap on some day. No figure is saved, and each is worked out from the sightings.
- A *record* is what someone enters at one go, such as a visit with all of its sightings, or a pitch's result.
- A *move* is a beer's going from one tap to another. The book finds moves by itself, with nothing more for a rep to enter.
- A *track* is a history that starts as one tap's, and goes with its beer when that moves. Its *standing* says whose the tap is, and whether a win is waiting there.
- An *event* is something that the screens tally, such as a win, its counting, a loss or a swap.

## Its limits
The book can misjudge a beer that moves:
- It can't see a move that's split between two visits. Both taps have to be checked on the same one, or our beer's move shows as a loss and a new win.
- A move to a newly fitted tap is seen only if that tap is added empty first, and a visit then finds the beer on it.
- It can't tell a move from two changes that look like one. If Crown comes off one tap and, quite separately, goes on another before the next visit, the book says that it moved.
- A win that's recorded before the visit can count, where leaving it to the visit would have shown a swap or a move. If the beer's old tap is then empty, that's +2 with one tap pouring.
- It can't tell a waiting win's move from its coming off, if a rep has already recorded a win of that beer on its new tap. Say that Ann's Curlew is waiting on tap 1, and Bo records a win of Curlew over Crown on tap 2. If a visit then finds Crown on tap 1 and Curlew on tap 2, Ann's win didn't last and Bo's goes on waiting. The brewery gains one tap either way.

It takes some things on trust:
- It takes a rep's word for what was on a tap, and lets them confirm their own win. So one who reports a rival on a tap of ours, wins it back and confirms that gets +1 for what was really a swap, though the brewery's figure is unchanged. Each pub's diary shows who recorded what.
- It takes the server's word for the date. A win that's recorded while the clock is four weeks slow can count as soon as the clock is put right.
- It can't know that two differently numbered taps are really one, or two differently named pubs. If someone adds a tap again under another number, two reps can each have an open pitch for it.
- Comparing names ignores capitals, spaces, apostrophes, full stops, dashes and invisible characters, but catches no other look-alikes. A Cyrillic "е" in place of an "e" makes a new name.

Whoever runs it should know these:
- An invitation that the mail relay refuses, or the loss of records from a data file that was cut short, may show only in the server's log.
- An older release may not open a newer book, so take a backup before upgrading.
- Stet's support for web pages is experimental.

## What's proved
A proof covers every input, where a test tries only some. All of these proofs cover just the calls that the server finishes, and take the store's word for what its tables do.

They rule out bad changes, so a server that refused every change would pass. It's only tested that a valid request is accepted, and that what's saved is what was entered, such as a visit's answers or the colleague chosen for a handover. Working out today's date is only tested, and so is all that the page shows.

**What counts** is proved in src/counting.stet. If beers have moved, "a tap" here means a track.
- Putting our beer where a rival's was last is a win, even if the tap has stood empty.
- Putting one of our beers straight in place of another is never a win, and a tap that began as ours never shows a gain.
- A win counts once, at the first visit after the waiting period, and only if every sighting since the win shows one of our beers. If a rival's beer or an empty tap is found first, the win didn't last.
- When a rival takes a tap of ours, that's a loss. It undoes the win that had counted there, unless the tap was ours from the start.
- A tap changes the net figure by one at most. If a rival had it last it's no gain, and if it also began as ours it's a loss.

**Moves** are proved in share/moves.stet, src/tracks.stet and src/story.stet.
- Each of a pub's sightings is on exactly one track, in order, and a track has nothing else. So no move shortens a win's wait, or counts that win twice.
- Each tap has one track, which ends with what's on that tap now.
- A beer is only said to have moved if it has left one tap and is newly on another.
- If a visit finds just the same beers, on different taps, every track stays with its beer. That the figures are then as if nothing had moved is only tested.
- Over all time, a pub's net figure is never more than the taps that we hold there, including empty ones that had our beer last.

If a visit also finds that a beer has come or gone, following the moves is only tested. That includes a moved beer's keeping its win, what finally came off, and a win that turns out to be a swap. So is which tap a beer came from, if it left several.

**The scoreboard** is proved in src/story.stet and src/scoreboard.stet.
- A period's net, counted and lost figures have every win that counted in it and every loss, at every pub, and nothing else.
- The lines by rep, by beer and by rival each add up to those three figures.
- A rep's net figure is the counted wins from their pitches, less the losses that undid those wins. A pitch belongs to whoever had it last.
- A handover leaves the whole scoreboard as it was, for every period.

The rest is only tested: which beer or rival gets a point, the name on each line, the other columns, the charts, the return checks, and what each closed pitch is said to have come to.

**Every change to the book** keeps the rules below, which are in src/safeguards/, and is also checked against them before it's saved. Some rest on the book's rows agreeing with each other. It's proved that every change leaves them so, and that the server checks this of a book that another release saved.

These are about pitches:
- A tap never has two open pitches, and only our own beers are pitched.
- Nobody pitches in someone else's name. A pitch keeps its tap, its beer, its terms and the day that it was opened.
- No rep changes a tap's number, or a pub's name or town, while a colleague has an open pitch there.
- Only its rep, a manager or a visit that finds its beer gives a pitch a result.
- A won pitch has a sighting that put its beer on its tap, in place of whatever was there. Neither is taken back without the other.
- Only a manager hands a pitch over, and only while it's open. The book notes who did it, on what day, from whom and to whom, and that's never edited or removed. Refusing a handover from a screen that's out of date is only tested.

These are about visits and sightings:
- Nobody logs a visit in someone else's name, or dates one in the future or more than 365 days back.
- A sighting says who made it and on what day, and is never edited. Only a visit's can be backdated, and never to before that tap's last sighting.
- After a tap's first sighting, each comes from a new visit to its pub or from a won pitch.
- Only a visit's sighting can confirm a win. It has the visit's date, and the waiting period that was in force when it was logged. So if a manager corrects whose a beer is, an old visit can confirm a win that this uncovers.

These are about taking back:
- Only whoever recorded a sighting, logged a visit or recorded a result, or a manager, takes it back.
- A sighting or a result can't be taken back once its tap has a newer sighting. The server also refuses to overwrite a result, which is proved for reps but not for managers.
- After the 7th day since it went into the book, only a manager takes back what a visit found on a tap.
- A visit that's taken back stays in the book, with who did that, on what day, and each change of beer that it had found.
- So does a result, with its remark, unless it was a visit that won the pitch. Nothing that's kept in this way is edited or removed. That the diary shows it, and that it adds to no figure, is only tested.

These are about the settings, pubs and beers:
- Only a manager changes the waiting period, the time zone or someone else's name, lists a beer as ours, or edits a beer.
- No pub is given another's name and town. Which spellings count as the same is only tested.
- No tap or visit moves to another pub.
- Each tap's pub is in the book, and so are the tap and the beer of each sighting and each pitch.

**A visit's winning of pitches** is proved in src/visits.stet.
- If a visit finds a pitched beer newly on its tap, it wins that pitch, unless the call that saves it names that pitch as given up. So no date costs a pitch its win by itself.

It's only tested that the page gives a pitch up only after asking, and that nobody is asked when the date is fine.

**The privacy of a pitch's terms** is proved in src/privacy.stet.
- Just one function reads the saved terms. Only the rep who offered them and the managers learn anything about them from it, even if the pitch has been handed over.
- Nor does any other rep learn of them from an open pitch as it's sent to the page, or from a refusal to send it.

That they leak nowhere else, as through the list of closed pitches, is only tested.

## What's only checked or tested
These are checked on every change, which is refused if it breaks them, and aren't proved:
- A tap's new sighting has an id that sorts after its older ones. The store promises that ids sort by age even if the clock goes back, but not in a form that a proof can use.
- An invitation that's waiting is from someone who is still a manager, and isn't disabled. That its sender is recorded is only tested, and so is withdrawing one from an older book, which has none.
- A pitch is only handed to someone who has joined and isn't disabled.
- No beer is given another's name, and no person a colleague's or "No pitch".
- No pub, beer or person is given a name that has only characters that comparing ignores.
- A visit and what it found are taken back together.
- A tap and its first sighting are added and removed together.
- A beer is never removed, even if nothing refers to it.

Everything else is only tested, including signing in, that a withdrawn invitation's link fails, who sees email addresses, and the whole page.
- Scenes play several people against the real server, with stale screens, reloads, races, lost replies, crashes and a clock that's set back, and read the figures back from the screens. One of them follows the example above.
- src/model.tests plays generated weeks of work against the server and a plain model, and compares what's refused and what's shown. It also tries far more ways of moving beers against that model without the server. src/invitations.tests has a model for changes to the team.
- Several scenes open one of the four books in src/older_books/, which earlier releases saved, and one opens a visit that was half written before an upgrade.
- test/big_book.py loads 300 pubs and about 22,000 visits, a third of which move every beer. It then adds a pub with 999 taps, whose pitches are all handed over, and then all missed by a visit that's taken back. The scoreboard reads every tap's history, which takes under a tenth of a second at that size.

## Working on it
Testing and watching need Node 22.15 or later.

    stet run --watch      # serves it at http://127.0.0.1:8081, and rebuilds it after each edit
    stet prove            # proves the claims
    stet test --scripts   # runs the tests, and then the built server
    stet accept           # records the saved types, after they change

- src/rows.stet and src/state.stet are what's saved, and src/access.stet says who may do what.
- src/safeguards/ has the rules that every change has to pass, with a file for each subject.
- share/ has what the page and the server have to agree on: which beers have moved, which beer a typed name means, and when a visit is too early to win a pitch.
- src/tracks.stet follows the moves, src/counting.stet decides what counts, and src/story.stet turns that into events.
- The other files in src/ export what the screens in site/src/ call.
- A .tests file tests its neighbor. One that has no neighbor tests a part of the page or a subject that crosses several files, or holds helpers.
- proofs/ is written by `stet prove`, so that a new checkout finds the slow proofs sooner.

The page uses Stet's look, data tables, dialogs, toasts, tabs, menus, drafts, combobox and icons. The two charts are drawn by hand, since there's no part for charts. Withdrawn invitations are listed on the Team screen and not in a toast, since the manager works from that list to invite people again. Taps go by the numbers that the pub gives them, so extra/sortable isn't used. The time zone is a plain select, since combobox's `SelectField` is for a value that may be blank. So is the name in a handover, since `SearchableSelect` is for more names than a sales team has. Dates are whole days, so widgets/relative_time, which takes a moment, isn't used.

## Putting it online
For a hosting service, run `stet release --verify --target x86_64-linux-gnu` and then `stet deploy docker`, which adds a Dockerfile and out/backup. Ship everything in out/, and give it these settings. `stet doc DEPLOY BACKUPS` has the rest.
- HOST=0.0.0.0 serves other machines, and PORT is 8080 by default. HOSTS lists the names that people call it by, separated by commas, such as taps.example.com or a router's nas.lan or nas.fritz.box. The server refuses any other, apart from an address or a local name such as localhost.
- STET_BEHIND_PROXY=https says that a proxy in front of it handles TLS. With no proxy, as on a local network, set it to `none`. Passwords and cookies then travel unencrypted.
- DATA is the folder that it saves in, which has to be on a disk that lasts. After the first start, set DATA_THERE=1, so that it won't start empty if that disk is missing. Back it up with `out/backup --from FOLDER --to NEW_FOLDER`, and never with cp.
- ADMIN_EMAIL and ADMIN_PASSWORD add a sales manager. Use an address that's yours, since its mail can reset the password. The server starts without them, but nobody can sign in until there's a manager. If no manager can sign in, a new address adds another.
- SMTP is the mail relay's HOST:PORT, and SMTP_LOGIN is user:password@HOST if it needs a login. MAIL_FROM is the sender's address, and SITE_URL is where a mail's links lead. Nobody can be invited without these.
