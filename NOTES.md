# Notes
README.md explains the words that are used here, and has the book's limits.

## Rules that must always hold
### Who may see and do what
- Nobody sees or changes anything without signing in.
- Only a sales manager invites someone, and nobody joins by an invitation from someone who has since been disabled or made a rep.
- Only a manager sets the waiting period, says which beers are ours, edits a beer, or sees people's email addresses.
- Reps share one book. Each sees every pub, tap, beer, pitch, visit and figure, and can add and edit pubs, add taps and rivals' beers, pitch, and log visits anywhere.
- Nobody pitches or logs a visit in someone else's name.

### Pitches
- A tap never has two open pitches, and only our own beers are pitched.
- A pitch keeps its tap, its beer and the day that it was opened. Its rep is whoever has it now: the one who made it, or else the last that it was handed to.
- Its terms are seen only by the rep who made it and by managers, even after it has been handed over.
- Only a manager hands it over, and only while it's open, to someone else on the team who has joined and isn't disabled. The book keeps who did that, when, from whom and to whom, and that's never edited or removed.
- Only its rep or a manager records its result. The exception is that anyone's visit wins the pitch if it finds the pitched beer on the tap.
- A visit's date never costs a pitch its win unless whoever saves it has been asked.
- A won pitch has the sighting that put its beer on its tap. The two are saved together, and taken back together.
- No rep can change the tap number, pub name or town that a colleague's open pitch goes by, even its capitals. A manager's pitch counts as a colleague's. This goes by the pitches that are open when the change is saved, and the refusal names who is pitching.

### What counts
Each of these follows the beers as they move along the bar.

- Replacing one of our own beers gains nothing.
- A win counts only after a visit finds our beer still on the tap, once the waiting period has passed. Time alone never counts it.
- No choice of date and no move shortens the wait. It runs from the day that the win went into the book, and no visit is dated in the future.
- A win counts once, even if its beer moves. However often a tap changes hands, it adds at most one to the net figure, and it adds nothing once a rival has taken it back.
- A visit that finds the same beers on different taps gives every rep, beer and rival the same net, counted, lost, waiting and swaps as if it had found them where they were.
- The book never shows more taps gained at a pub, over all time, than we hold there. That includes an empty tap that's ours.
- Renumbering a tap or handing a pitch over changes no figure on the scoreboard.

### A tap's history
- A tap never moves to another pub.
- Its sightings are in order: each new one comes after the last, and isn't dated before it. None is ever edited.
- Each of them after its first belongs to a visit to its pub or to a won pitch, so the diary explains every figure.

### Taking back
- Only whoever logged a visit or recorded a result, or a manager, can take it back, and only a tap's newest sighting can go.
- After the 7th day since it went into the book, whatever its date, only a manager takes back a visit that checked a tap. So if it went in on the 10th, its rep has until the 17th.
- Taking back a visit undoes all that it caused. A visit or a result that's taken back stays in the diary, and adds to no figure.

### Names
- A pub is listed once in its town, and a beer is listed once whoever brews it, whatever the capitals, spaces, apostrophes, full stops, dashes or invisible characters. The invisible ones are every control or format character, U+2800, U+FFFC and whatever else Unicode says to ignore.
- A new name for a pub, a beer or a person has something in it besides those.

## Other rules that a user would notice
### The figures
- A loss that undoes no rep's counted win is the brewery's, and is listed under "No pitch".
- If a landlord puts our beer on without a pitch, it counts after the same wait and the same check, but for the brewery and not for a rep.
- For a period's figures, a win is dated by the visit that confirmed it, and a loss by the visit that found it. A swap, or a win that's still waiting, is dated by the day that the beer went on.
- The first beer on a tap is where it starts, and is neither a gain nor a loss.
- A win that "didn't last" is neither a gain nor a loss.
- If another of our beers replaces a win that's still waiting, the wait goes on, and the win stays with the first rep.
- An empty tap belongs to whoever held it last. So a counted win stands until a rival's beer goes on, even if its tap is taken out or its pub shuts.
- Filling an empty tap is a win only if a rival held it last. A win that never counted didn't take the tap, so filling it after one starts a new wait.
- If a manager corrects whose a beer is, all the figures are worked out again. A beer that has been pitched stays ours.

### The wait and the date
- The waiting period can be 1 to 365 days. A win made on the 1st, with a wait of 28 days, can be confirmed by a visit on the 29th or later.
- A new waiting period reaches only the wins that are still waiting. One that has counted stays counted, and a shorter period counts nothing until there's a new visit.
- Days are those of the brewery's time zone, which starts as Europe/London.
- If the date goes back, because the clock or the time zone is changed, a tap that has a later sighting takes no win or visit until that date comes again, or the sighting is taken back.

### Beers that move
- Among the taps that one visit checked, a beer has moved if it has left one and is newly on another, whoever brews it.
- A beer takes its standing with it: its win, rep, wait and return check, and who bears its loss. The visit that finds the move can confirm the win.
- Any other change is judged against what finally came off, at the end of the chain of moves. A chain can start or end at an empty tap, whose standing passes along it too.
- If one beer leaves or reaches several taps, they're paired in the order in which the taps were added. Among those that it reaches, any whose pitch the visit wins come last.
- An open pitch stays with its tap, and is won there. If its beer merely moved there, its upshot is "Moved", which is a pitch won and adds to no other figure.
- A win turns out to be a swap if, once moves have been followed, a visit would show a tap lost to the very beer that it replaced. It has to have been waiting already, and the visit has to find one of ours on its tap. A win on an empty tap replaced the rival's beer that was there last.
- Then there's no loss, and the win never counts. It's judged as if the beer that it was won with had replaced what we had just before that visit on the tap that we'd have lost: a swap, an empty tap, or "Moved". It keeps its date, and its tap takes over that tap's standing.
- If several wins fit, it's the newest, which is the last to have gone into the book, even if it was backdated. Other ties go to the tap that was added first, going by where the visit found each beer.
- A win that's still waiting isn't a tap that we can lose, so its coming off never makes another win a swap or a move.
- The visit form says which beers have moved, and from where, as it's filled in. The diary shows each move, what finally came off, and why a win became a swap.

### Pitches
- A beer can't be pitched for a tap that already pours it. A pitch can still be left open for the beer that's on its tap, by a backdated visit or by taking one back. Its rep or a manager then withdraws it.
- A pitch is judged against what's on the tap when it's won, and not when it was opened.
- A closed pitch is listed under the tap that it was for. If it was won, it's shown against what finally came off, or if it's "Moved", against what was on its own tap.

### Handing a pitch over
- A manager does it from the tap or from the list of open pitches, and the form says that the colleague won't see the terms. A manager can be given a pitch, and a disabled rep's can be handed over. It can be handed on again, or back.
- The pitch is then listed under the colleague's name and their "Mine", and holds the tap for them. Whatever comes of it goes on their line, a later loss included, even if the visit that wins it is backdated to before the handover.
- The diary shows each handover on the day that it was saved, and goes on saying who made the pitch.
- It's refused, with the reason, if the pitch has a result, or has changed hands since the manager opened the form, even if it has come back to the same rep. A change of beer on the tap doesn't stop it.
- A rep who is filling in a result when their pitch is handed over is refused when they save, with the reason. A manager's result is accepted, and is the new rep's.

### Visits
- A visit leaves alone any tap that's marked "Not checked", so it may be dated before that tap's newest sighting.
- A visit that's backdated to before a pitch was opened doesn't win it, so nothing is saved until the user has been asked. The question names each such pitch, its rep and both dates, and they go back or save it as dated. It comes only if nothing else refuses the visit, and is asked again if another pitch opens meanwhile.
- A tap whose win is waiting has no answer filled in, so it's never confirmed by just saving. If a form was drawn before the win began to wait, and saving it would count the win, it's refused.
- The form shows today's date until the rep starts to fill it in, and then keeps that date. It says so beside "Save visit" whenever that isn't today. While the device knows that it has no signal, this goes by the device's clock.
- A half-written visit stays on the rep's device, for their account, until it's saved or discarded. An answer is asked for again if its tap's beer has changed since.
- A beer that's new to the book can be typed in at the bar, as a rival's, if its brewery is given too.

### Putting a mistake right
- What's taken back is struck out in its place in the diary, with who took it back and on what day. A result keeps its remark, and a visit each change of beer that it found. A tap that has since been removed goes by the number that it had on that day.
- Taking back a result, or the visit that won a pitch, reopens that pitch, so it's refused if the tap now has another. The pitch stays with whoever had it last, even if they've been disabled, and goes by its tap's number and its pub's name as they are now.
- A refusal or a withdrawal can't be taken back once the tap has been checked or won since. A handover isn't taken back, and stops nothing else from being taken back.
- A tap's first beer is corrected by removing the tap. Whoever added it, or a manager, can do that only while it has no pitches, and no visits but those that were taken back. After that, a visit that puts it right shows as a win or a loss.
- Anyone can remove a pub, but only while it has no taps or visits.

### The team
- Managers can demote or disable each other.
- Anyone can change their own name, but nobody can take a colleague's or be invited under it. "No pitch" counts as a colleague's. A second manager that the settings add starts as "Sales manager 2".
- An invitation belongs to whoever sent it last. When a manager is disabled or made a rep, each of theirs that hasn't been accepted is withdrawn, as if it had been deleted, and enabling or promoting them again brings none back. Someone who has only been invited as a manager isn't one yet.
- Team shows whoever disabled or demoted the manager the name, address and role of each invitation that was withdrawn, until they leave that screen.

### Older books
- Their visits are judged by today's rules, moves included.
- A name that would now be refused stays until it's changed, and its pub, beer or person can be edited or renamed. If two beers' names now count as the same, typing the name gives the older one. A beer with a name such as "-" is only found by typing or picking that very name, and a blank Beer field finds none.
- If a rival's name is in the book with and without an invisible character, its two lines on the scoreboard become one, with the sum of both.
- A visit that an older release took back shows no changes and no day, and a result that one took back is gone.
- If the book doesn't say who sent an invitation, it's withdrawn when any manager is next disabled or made a rep. So the links of a manager who had left already work until then, or until they run out, a week after they were sent, or are deleted under Team.
