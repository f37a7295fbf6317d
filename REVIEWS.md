# Reviews

## 2027-01-09, at 00e88df
One minor bug was found, and nothing that loses data, shows private terms or gives a figure that NOTES.md rules out.

### What was tried
- **Scenes:** 240 random runs of 70 steps (pitches, moves, handovers, backdated and partial visits, take-backs, new waiting periods, a beer that changes sides), each with a restart. After each step the scoreboard, diary, taps, return checks and closed pitches agreed. Also two managers removing each other at once, inviting a member's address, a shared device and odd page addresses.
- **The built server:** all 41 calls as a stranger, 16 callers pitching for one tap and handing over one pitch, a visit sent again after `kill -9`, and odd names and dates.
- **Chromium:** a half-written visit through a reload, through no signal, and while taps were renumbered, removed and added. With 4,000 beers, the visit form for 999 taps opened in about 1 s and saved in 3 s.

### Bug
**1. Minor: two invisible characters get past the rule that a name is listed once.**
- **Input:** The Fleece in Otley is in the book. Under "Add a pub", paste "The Fleece" followed by U+2800 (a blank Braille cell) or U+FFFC (which rich text leaves where a picture was), with the town "Otley".
- **Right answer:** "The Fleece in Otley is already in the book", as with a zero-width space. NOTES.md says that a pub or a beer is listed once "whatever the … invisible characters", and that nobody can take a colleague's name.
- **What it did:** It added both, and Pubs showed three rows that read "The Fleece, Otley" and looked the same. With U+2800 it also listed a rival's "Curlew" beside ours, and let a user take the name "Sales manager" from a colleague. Control characters (U+001F, U+007F, U+0096) also make a new pub, though Chromium draws those as a box.

### For the owner to decide
Each of these follows the rules as they're written, and could still give someone the wrong credit. All were run. We brew Curlew and Drover, the wait is 28 days, and a list of beers gives the taps from tap 1 up.

**Recording a win before logging the visit can turn a swap or a move into +1.** In each of the first three, Bo's pitch gains nothing if he leaves it for the visit to win. README.md's limits don't give these cases.
1. Ann's Drover is waiting on tap 2. Bo records a win of Curlew over Crown on tap 1, and a visit finds Curlew, Crown. Ann's win didn't last, and Bo gets +1 though all that came off was our Drover. Otherwise he has a swap, and the +1 is Ann's.
2. Ann's Curlew has counted on tap 1. Bo records a win of Curlew on tap 2, and a visit finds tap 1 empty. Each ends with +1, so the brewery has **+2 with one tap pouring**. Otherwise his pitch is "Moved", and it's +1.
3. The same, but the visit finds a beer that's new to the pub, a rival's, on tap 1. Ann bears a loss and Bo gets +1. Otherwise Ann keeps her point.

**Moves that the book misses or imagines**

4. A move to a newly fitted tap isn't seen, which README.md's three limits don't say. Ann's counted Curlew moves to a new tap 2, and Crown takes tap 1. If Bo adds tap 2 with Curlew, as the form asks, Ann loses her point. She keeps it if he adds the tap empty and then logs the visit.
5. A move that's split between two visits costs Ann her counted win, and the new win is nobody's. A rep can use this too: Ann's Curlew replaces Crown, which pushes out our Drover. If she confirms tap 1 with tap 2 "Not checked", and then logs a second visit, she has +1 and the loss is the brewery's.
6. A win that nobody has confirmed can become a swap at any age. Ann's Curlew had been on for 300 days when Crown turned up in place of Drover, and she got nothing.

**Empty taps**

7. A counted win stays at +1 for as long as its tap is empty, with no tap pouring ours.
8. If a visit finds a waiting win's tap empty on day 27, as during a change of cask, and Curlew is back the next day, Ann's win didn't last. The new win counts for "No pitch".

**What the book takes on trust**

9. A rep can report Crown on our Drover's tap, win it back and confirm that alone, for +1. The loss is the brewery's.
10. After her pitch is handed to Bo, Ann can add the same tap under another number and pitch for it. Each gets +1 for the one real tap.
11. Anyone's visit that's backdated to before a pitch was opened, and finds its beer, gives the win to "No pitch". The rep is then refused with "Curlew is already on this tap."
12. A tap that was wrongly added with Crown, and is put right to Curlew by a later visit, gives the brewery +1.
13. A win that's recorded while the server's clock is four weeks slow counts as soon as the clock is put right.

**What people see**

14. A colleague who is handed a pitch can't see the terms that they have to honour, and the rep who lost it still can. This is the open question in NOTES.md.
15. Under "30 days", "Wins still waiting" is 0 for a win that's 30 days old, though that win is listed as due for a check.
16. If two taps exchange numbers while a rep's visit form has no signal, an answer for one of them can go blank when the signal returns. The form won't save until it's given again.

## 2027-01-09, at a9ae6b4
A second review, of what the first didn't try. One cosmetic bug was found, and nothing that loses data in use, shows private terms or gives a figure that NOTES.md rules out. The code hasn't changed, so the bug above stands.

### What was tried
- **Chromium:** half-written visits at two pubs, in two tabs, overnight and before the script had loaded. Also the keyboard, a phone's composed typing, double clicks, searches and filters, long text on a phone, and other time zones and languages. Terms didn't show to a manager who was demoted with the page open, after signing out, or to the next user of a device.
- **Mail and accounts:** a relay that refuses, hangs or is down through a `kill -9`, odd addresses, an expired or disabled invitation, and ADMIN_EMAIL set to the address of a rep, an invitee or a disabled manager.
- **Saved data:** a book from the first release (034f92a), and going back to that release. Also two servers on one folder, a folder that's replaced in use, and each file cut short, damaged or missing.
- **Dates and size:** New Year with the scoreboard open, a leap day, and 2,000 pubs with 24,000 taps and 100,000 visits, where each screen opened within 2 s.
- **Not tried:** the Dockerfile and out/backup, since this machine lacks the tool that `stet deploy` needs.

### Bug
**1. Cosmetic: a beer that's named only with dashes or dots makes every blank Beer field say that it's a rival's.**
- **Input:** Ann can't read a pump clip, so under "Add a tap" she enters the beer as "-" or "...", brewed by Northgate. Bo then opens "Add a tap" at another pub, and leaves Beer blank.
- **Right answer:** Nothing under the field, as before. It says "Leave blank if it's empty", and an empty tap is nobody's.
- **What it did:** It said "A rival's, from Northgate." Saving added an empty tap, whose pitch form said that it "wasn't a rival's". The visit form shows the same line as soon as "New beer" is chosen.

### For the owner to decide
These go on from the list above. Each was run, and breaks no written rule.

**Figures can change with little or nothing in the diary**

17. A manager wins a tap, sets the wait to 1 day, confirms the win the next day and sets the wait back to 28. They keep +1, and no screen shows that the wait was ever changed.
18. A result that's taken back vanishes, where a visit stays, struck out. A manager took back Ann's 27-day-old win, and the diary then said only that she had pitched.
19. A rep can take back the visit that showed their own loss, at any age, if its taps have no newer record. Ann did so after 200 days, and went from 0 to +1. The diary says that she took a visit back, but not what it had found.

**Slips that cost a point, or can't be put right**

20. A visit form that was touched once and left open keeps that date, which leads to 11 by accident. Ann touched it on March 1, pitched Curlew on March 3, and on March 5 used it to report Curlew. It saved with no warning, the win went to "No pitch", and her pitch stayed open.
21. A rival's beer that's listed as ours by mistake stays ours once it has been pitched, even if the pitch is withdrawn. When it later replaced Crown, the brewery got +1.
22. A misspelt beer can't be removed or merged. "Drovr", entered as a rival's, showed a loss. Taking the visit back undid that, but every rep who types "Drov" is still offered it, and it can't be renamed "Drover".
23. Filling a tap that was added empty gains nothing, but losing it costs a point. Curlew was on one for a day before Crown, and the brewery ended at −1, where Crown's going straight on costs nothing.

**The team**

24. A manager can promote someone whom another manager invited as a rep. If the one who promoted them is then disabled, the invitation stands, and they join as a manager.
25. Team says "Their invitation is on its way", and then "Invited", even if the relay refuses the address. Only the server's log says so. An invitation that has expired also still says "Invited".
26. A rep can take the name "No pitch", and the scoreboard then has two lines of that name.

**Running it**

27. With 2,000 pubs, 100,000 visits, 15 scoreboards open and a save each second, some reads timed out, and pages said that they "couldn't be brought up to date". All had the right figures 8 s after the saves stopped.
28. If the data file is cut short after a crash, as by a copy that didn't finish, the server may start with only the earlier part. In one run it lost 35 of the last 50 visits, and only its log warned. In another it refused to start.
