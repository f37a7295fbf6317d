# Notes

## Open questions
Each says what the app does until the owner decides otherwise.

- **Should an older book keep two scoreboard lines for a rival whose name it has with and without an invisible character?** They become one line, with the sum of both, since such characters are ignored wherever names are compared. That's the one way in which an older book's scoreboard can open differently, and no total, rep's line or beer's line changes.

## Rules that must always hold
### Who may see and do what
- Nobody sees or changes anything without signing in, and only a sales manager can invite someone.
- Nobody joins by an invitation from someone who has since been disabled or made a rep.
- Reps share one book. Each sees every pub, tap, beer, pitch, visit and figure, and can add and edit pubs, add taps and rivals' beers, pitch, and log visits anywhere.
- No rep can change the tap number, pub name or town that a colleague's open pitch goes by.
- The terms offered in a pitch are seen only by the rep who made it and by managers, even after it has been handed over.
- A pitch's rep is whoever has it now: the one who made it, or else the last that it was handed to.
- Only a sales manager hands a pitch over, and only while it's open. It goes to someone else on the team who has joined and isn't disabled.
- Only its rep or a manager records a pitch's result. The exception is that anyone's visit wins the pitch if it finds the pitched beer on the tap.
- Only whoever logged a visit or recorded a result, or a manager, can take it back.
- After the 7th day since it went into the book, whatever its date, only a manager takes back a visit that checked a tap.
- Only a manager sets the waiting period, says which beers are ours, edits a beer, or sees people's email addresses.
- Nobody pitches or logs a visit in someone else's name.

### What counts
Each of these follows the beers as they move along the bar.

- Replacing one of our own beers gains nothing.
- A win counts only after a visit finds our beer still on the tap, once the waiting period has passed. Time alone never counts it.
- A win counts once, and however often a tap changes hands, it adds at most one to the net figure.
- A tap that a rival has taken back adds nothing to the net figure.
- Nobody can shorten the wait by choosing a date. It runs from the day that the win went into the book, and no visit is dated in the future.
- A visit's date never costs a pitch its win unless whoever saves it has been asked.
- No move shortens a wait, or makes a win count twice.
- A visit that finds the same beers on different taps gives every rep, beer and rival the same net, counted, lost, waiting and swaps as if it had found them where they were.
- The book never shows more taps gained at a pub, over all time, than we hold there. That includes an empty tap that's ours.
- Renumbering a tap changes no figure, and taking back a visit undoes all that it caused.
- A handover changes no figure on the scoreboard.

### The book
- A tap never has two open pitches.
- Only our own beers are pitched.
- A pitch keeps its tap, its beer and the day that it was opened. It changes hands only with a record of who handed it over, when, from whom and to whom, which is never edited or removed.
- A won pitch has the record that put its beer on its tap. The two are saved together, and taken back together.
- A pub is listed once in its town, and a beer is listed once, whatever the capitals, spaces, apostrophes, full stops, dashes or invisible characters. Those are every control or format character, U+2800, U+FFFC and whatever else Unicode says to ignore.
- A new name for a pub, a beer or a person has something in it besides those.
- Every record of a tap, after its first, belongs to a visit to its pub or to a won pitch, so the diary explains every figure.
- A tap never moves to another pub.
- A tap's history is in order: each new record comes after the last, and isn't dated before it.
- A visit or a result that's taken back stays in the diary, and adds to no figure.
- What was seen on a tap is never edited. Only the newest record of a tap can be taken back.

## Other rules that a user would notice
### Beers that move
- Among the taps that one visit checked, a beer has moved if it has left one and is newly on another, whoever brews it. Older visits are judged in the same way.
- A beer takes its standing with it: its win, rep, wait and return check, and who bears its loss. The visit that finds the move can confirm the win.
- Any other change is judged against what finally came off, at the end of the chain of moves. A chain can start or end at an empty tap, whose standing passes along it too.
- If one beer leaves or reaches several taps, they're paired in the order in which the taps were added. Among those that it reaches, any whose pitch the visit wins come last.
- An open pitch stays with its tap, and is won there. If its beer merely moved there, its upshot is "Moved", which is a pitch won and adds to no other figure.
- A closed pitch is listed under the tap that it was for. If it was won, it's shown against what finally came off, or if it's "Moved", against what was on its own tap.
- A win turns out to be a swap if, once moves have been followed, a visit would show a tap lost to the very beer that it replaced. It has to have been waiting already, and the visit has to find one of ours on its tap. A win on an empty tap replaced the rival's beer that was there last.
- Then there's no loss, and the win never counts. It's judged as if the beer that it was won with had replaced what we had just before that visit on the tap that we'd have lost: a swap, an empty tap, or "Moved". It keeps its date, and its tap takes over that tap's standing.
- If several wins fit, it's the newest, which is the last to have gone into the book, even if it was backdated. Other ties go to the tap that was added first, going by where the visit found each beer.
- A win that's still waiting isn't a tap that we can lose, so its coming off never makes another win a swap or a move. Say that Ann's Curlew is waiting on tap 1, Bo records a win of Curlew over Crown on tap 2, and a visit then finds Crown, Curlew. Ann's win didn't last, and Bo's goes on waiting, since the book can't tell that move from a win that came off.
- The visit form says which beers have moved, and from where, as it's filled in. The diary shows each move, what finally came off, and why a win became a swap.

### Handing a pitch over
- A manager does it from the tap or from the list of open pitches. A manager can be given a pitch, and a disabled rep's can be handed over. It can be handed on again, or back.
- The pitch is then listed under the colleague's name and their "Mine", and holds the tap for them. Whatever comes of it goes on their line, a later loss included, even if the visit that wins it is backdated to before the handover.
- A handover doesn't show the terms to the colleague, and the form tells the manager so.
- A pitch that's reopened stays with whoever had it last, even if they've been disabled since.
- The diary shows each handover on the day that it was saved, and goes on saying who made the pitch. A handover isn't taken back, and doesn't stop anything else from being taken back.
- It's refused, with the reason, if the pitch has a result, or has changed hands since the manager opened the form, even if it has come back to the same rep. A change of beer on the tap doesn't stop it.
- A rep who is filling in a result when their pitch is handed over is refused when they save, with the reason. A manager's result is accepted, and is the new rep's.

### The rest
- The net figure is the wins that have counted, less the taps of ours that rivals have taken.
- A loss is borne by the rep whose counted win it undoes. Any other loss is the brewery's.
- If a landlord puts our beer on without a pitch, it counts after the same wait and the same check, but for the brewery and not for a rep.
- A rep may confirm their own win. So one who reports a rival on a tap of ours, wins it back and confirms that gets +1 for what was really a swap. The brewery's figure is unchanged, since the loss goes to "No pitch" or to an earlier winner.
- For a period's figures, a win is dated by the visit that confirmed it, and a loss by the visit that found it. A swap, or a win that's still waiting, is dated by the day that the beer went on.
- A win made on the 1st, with a wait of 28 days, can be confirmed by a visit on the 29th or later.
- The waiting period starts at 28 days, and can be 1 to 365. Days are those of the brewery's time zone, which starts as Europe/London.
- A new waiting period reaches only the wins that are still waiting. One that has counted stays counted, and a shorter period counts nothing until there's a new visit.
- The book believes the server's clock. A win that's recorded while the clock is four weeks slow can count as soon as it's put right.
- If the date goes back, because the clock or the time zone is changed, a tap that has a later record takes no win or visit until that date comes again, or the record is taken back.
- The first beer recorded on a tap is where it starts, and is neither a gain nor a loss.
- A tap's first beer isn't edited. It's corrected by removing the tap, before that has a pitch or a visit. After that, a visit that puts it right shows as a win or a loss.
- A win that's replaced by a rival's beer or found empty before it counts "didn't last". It's neither a gain nor a loss.
- If another of our beers replaces a win that's still waiting, the wait goes on, and the win stays with the first rep.
- An empty tap isn't lost. The figures stay as they are until a rival's beer goes on, so a counted win still stands if its tap is taken out or its pub shuts.
- An empty tap belongs to whoever held it last. Filling one is a win only if that was a rival. A win that never counted didn't take the tap, so filling it after one starts a new wait.
- A pitch is judged against what's on the tap when it's won, and not when it was opened.
- A beer can't be pitched for a tap that already pours it.
- While a tap has an open pitch, only that pitch's rep or a manager may change its number. A rep may change a pub's name or town, even its capitals, only while no colleague has an open pitch there. A manager's pitch counts as a colleague's.
- Those two go by the pitches that are open when the change is saved. A refusal names who is pitching, and saves nothing. Anyone may change where a tap is, and a pub's contact and notes.
- A pitch that's reopened goes by its tap's number and its pub's name as they are now, even if they've changed since it closed.
- A visit that's backdated to before a pitch was opened doesn't win it. That, or taking back a visit, can leave a pitch open for the beer that's on its tap. Its rep or a manager then withdraws it.
- If only its date stops a visit from winning a pitch, nothing is saved until the user has been asked. The question names each such pitch, its rep and both dates, and they go back or save it as dated. It goes by the pitches that are open when they save, so it's asked again if another opens meanwhile.
- A visit can be dated up to 365 days before today, but not before the newest record of a tap that it checked.
- A visit that's taken back is struck out, with each change of beer that it found, who took it back and on what day. A tap that has since been removed goes by the number that it had on that day. One that an older book took back shows no changes and no day.
- A result that's taken back is struck out in its place, with its remark, who took it back and on what day. One that an older book took back is gone.
- Taking back a result, or the visit that won a pitch, reopens that pitch, so it's refused if the tap now has another. A refusal or a withdrawal can't be taken back once the tap has been checked or won since.
- A visit that goes into the book on the 10th can be taken back by its rep up to the 17th. A result, or a visit that checked no tap, has no such limit.
- If a manager corrects whose a beer is, all the figures are worked out again. A beer that has been pitched stays ours.
- Whoever added a tap, or a manager, can remove it only while it has no pitches, and no visits but those that were taken back. Anyone can remove a pub only while it has no taps or visits.
- A visit leaves alone any tap that's marked "Not checked". A tap whose win is waiting has no answer filled in, so it's never confirmed by just saving. If a form was drawn before the win began to wait, and saving it would count the win, it's refused.
- A visit's form shows today's date until the rep starts to fill it in, and then keeps that date. It says so beside "Save visit" whenever that isn't today. While the device knows that it has no signal, this goes by the device's clock.
- A half-written visit stays on the rep's device, for their account, until it's saved or discarded. An answer is asked for again if its tap's beer has changed since.
- A beer that's new to the book can be typed in at the bar, as a rival's, if its brewery is given too. Two breweries' beers can't have the same name.
- If an older book has two pubs or two beers whose names now count as the same, both stay, and can be edited or renamed. Typing the beer's name gives the older one.
- An older book's name that has only characters that comparing ignores, such as "-", stays until it's changed. Such a beer is only found by typing or picking that very name, and a blank Beer field says nothing.
- Anyone can change their own name, but nobody can take a colleague's or be invited under it. "No pitch" counts as a colleague's, though someone who has it in an older book keeps it. A second manager that the settings add starts as "Sales manager 2".
- An invitation belongs to whoever sent it last. When a manager is disabled or made a rep, each of theirs that hasn't been accepted is withdrawn, as if it had been deleted. Enabling or promoting them again brings none back, and people who have accepted stay.
- If an older book doesn't say who sent an invitation, it's withdrawn when any manager is disabled or made a rep. Someone who has only been invited as a manager isn't one yet.
- Opening such a book withdraws nothing. If a manager left before then, their links work until they run out, a week after they were sent, or are deleted under Team.
- Team shows whoever disabled or demoted the manager the name, address and role of each invitation that was withdrawn, until they leave that screen.
