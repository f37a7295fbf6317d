# Taps Really Won

A brewery's pub book. Field reps list the beer on each pub's taps, pitch for a tap, and log what they find on later visits. The scoreboard shows the net taps gained from rivals, apart from the swaps that only push out one of the brewery's own beers, and lists the wins that are due for a return check. The sales manager sets how long a win must last. NOTES.md has the rules, and the questions that the brief leaves open.

## Starting it
It's written in Stet, and needs Node 22.15 or later to test or watch.

    ADMIN_EMAIL=you@example.com ADMIN_PASSWORD=a-long-password stet run --watch

Open http://127.0.0.1:8081 and sign in with those. You're the sales manager, so list the brewery's beers under Beers, and invite the reps under Team. `stet run` prints each invitation's mail. The server also starts with no settings, but nobody can sign in until there's a manager. Managers can demote or disable each other.

    stet prove            # proves the claims
    stet test --scripts   # runs the tests, and then the built server
    stet accept           # records the saved types, after they change

## What's proved
For any history of one tap (src/counting.stet):
- Putting one of our beers straight in place of another is never a win, and a tap that began as ours never shows a gain.
- A win counts only if our beer has stayed on until a visit that's past the waiting period, and then it does count, once.
- A tap moves the net figure by one at most. If a rival had it last it's no gain, and if it also began as ours it's a loss.

Reading that history from the saved rows, and adding up the taps for a screen, are only tested.

For every mutation (src/state.stet):
- A tap never has two open pitches.
- Only a manager changes the waiting period, the time zone or someone else's name.
- A visit is logged in one's own name, and only its rep or a manager marks it as taken back.
- A pitch's terms never change, and a pub that has taps isn't removed.

The one function that can read saved terms gives them only to their rep or a manager. That no screen passes them on is only tested.

## What's checked or tested
The other rules in src/state.stet aren't proved. They're checked on every change, which is refused if it breaks one. They cover who may end a pitch or edit a beer, that only our beers are pitched, and that a tap's history is honestly dated and never edited.

Everything else is only tested, including the whole page. Scenes play several people against the real server, with stale screens, races, lost replies and crashes, and read the figures back from the screens. test/big_book.py loads 300 pubs and about 22,000 visits. No figure is saved, so the scoreboard reads every tap's history, which took under a tenth of a second at that size.

The book takes a rep's word for what was on a tap, and lets them confirm their own win. Each pub's diary shows who recorded what.

## Finding your way
- src/rows.stet and src/state.stet are what's saved, src/safeguards.stet has its rules, and src/access.stet says who may do what.
- src/counting.stet decides what counts, and src/story.stet turns that into the moves that the screens tally.
- The other files in src/ export what the screens in site/src/ call. Each .tests file tests its neighbor.

The page uses Stet's look, data tables, dialogs, toasts, tabs, menus, combobox and icons. The two charts are drawn by hand, since there's no part for charts. Taps go by the numbers that the pub gives them, so extra/sortable isn't used. The time zone is a plain select, since combobox's `SelectField` is for a value that may be blank. Dates are whole days, so widgets/relative_time, which takes a moment, isn't used.

## Putting it online
Stet's pages are experimental.

For a hosting service, run `stet release --verify --target x86_64-linux-gnu` and then `stet deploy docker`, which adds a Dockerfile and out/backup. Ship everything in out/, and give it these settings. `stet doc DEPLOY BACKUPS` has the rest.
- HOST=0.0.0.0 serves other machines, and PORT is 8080 by default. HOSTS lists the names that people call it by, separated by commas, such as taps.example.com or a router's nas.lan or nas.fritz.box. The server refuses any other, apart from an address or a local name such as localhost.
- STET_BEHIND_PROXY=https says that a proxy in front of it handles TLS. With no proxy, as on a local network, set it to `none`. Passwords and cookies then travel unencrypted.
- DATA is the folder that it saves in, which has to be on a disk that lasts. After the first start, set DATA_THERE=1, so that it won't start empty if that disk is missing. Back it up with `out/backup --from FOLDER --to NEW_FOLDER`, and never with cp.
- ADMIN_EMAIL and ADMIN_PASSWORD add a sales manager. Use an address that's yours, since its mail can reset the password. If no manager can sign in, a new address adds another.
- SMTP is the mail relay's HOST:PORT, and SMTP_LOGIN is user:password@HOST if it needs a login. MAIL_FROM is the sender's address, and SITE_URL is where a mail's links lead. Nobody can be invited without these.
