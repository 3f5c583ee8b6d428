# Notes

## Open questions
None.

## Rules that must always hold
Who may do what:
- A **trainee** sees the matches that have been opened, keeps one log of each, and hands it in. They see their own reports, advice and progress, and nobody else's.
- A **senior** sets up any match on the desk, keeps its reference list, reads the logs that have been handed in, gives advice and invites trainees. A senior doesn't keep a log.
- Only a log's **owner** appeals its lines or withdraws an appeal, whatever their role is now, even if the match is closed or they're barred. Any senior but the owner rules on an appeal. Only the owner and seniors see it.
- An **admin** is a senior who also gives out roles.
- A **visitor** sees only the sign-in form. Nobody joins without an invitation, since a second account would be a way to see the answers.

Marking:
- Taken in time order, each reference event pairs with the earliest unused entry of its kind inside the tolerance.
- Nothing is matched twice.
- Every reference event is correct, a wrong player, missed or excused. Every entry is correct, a wrong player, extra or excused.
- A trainee who logs exactly what the senior did has no mistakes, and a log scores 100% only if no mistake stands.
- Each excused line has an upheld appeal of its own, on that very line, ruled by a senior other than the log's owner.
- Appeals and rulings never change a log, a reference list, the pairing or another trainee's marks.
- A log's counts are the same on every screen, and count each line once.
- "Uphold all" gives the same marks as upholding those appeals one report at a time.
- "Uphold all" never changes an appeal that the senior wasn't shown, or one that already has a ruling.

Saved data:
- A trainee can't see the reference list, or even its length, until their own log is locked.
- A locked log never changes, and is never unlocked or deleted.
- Only its trainee can write or lock a log.
- A log can be started only while its match is open.
- Nobody writes or hands in a log of a match whose reference list they could read as a senior. README.md has the one exception, for changes of role from before there were bars.
- A change of role never changes a locked log or its marks.
- Only a senior can change a match or its reference list.
- Each match has a reference list of its own, and whoever has a log has a name.
- Once a match has been opened, it's never a draft again, it isn't deleted, and its sport, its stretch of the clock and its tolerance stay as they are.
- A change to the reference list of an opened match is always dated.
- Advice comes from a senior, in their own name, on a locked log. Only its author can change or remove it, even once they've left.

The page:
- An event is saved with the shirt that was typed for it, and with the time that was typed or that the stopwatch showed when its kind was picked.
- No log is handed in without a warning while an event is on the pad.
- If the page asks about events that couldn't be saved, the logger can see that warning and discard them.

## Other rules that a user would notice
- A match covers a stretch of one clock that counts up, within 0 to 180 minutes. An event has to be inside that stretch, be of a kind that the sport has, and have a shirt from 1 to 99.
- An event has no team. Where both sides wear the same numbers, the senior's briefing has to say which side to log.
- The tolerance is 1 to 10 seconds, and 3 unless the senior chooses otherwise. An entry that's exactly that far off still pairs.
- Within a second the lower shirt comes first, in both lists, so the order of typing never matters. Shirts play no other part in pairing. So two close tackles that are logged with the right shirts, but in the other order, are two wrong players.
- The score is the correct events, out of the lines that aren't excused, rounded down. Extras are lines too, so guessing costs marks. Where every line is excused, as for one kind, there's a dash and no score.
- A bar leaves out excused lines, so its green matches the score. One with only excused lines is grey. Its tooltip and the counts include them.
- A list holds up to 1,000 events. An empty log can't be handed in, and the reference list of an opened match can't be empty.
- A reference list can be corrected after hand-ins. Everyone is marked again, and a report says so if the list was corrected after its log came in. It says when, and not by whom. Any senior can correct it, even one whose own old log gains by that.
- Pasting the same list twice adds its events twice, with no warning and no Undo. The copies are removed one at a time.
- There's no second attempt at a match, since whoever has handed in has seen the answers.
- Closing a match stops new logs. Those that were started can still be finished, and a closed match can be opened again.
- A senior or an admin who is made a trainee is barred for good from every match that exists at that moment, including drafts and closed matches. They can log later ones, until another spell as a senior bars those too. A change before they accept their invitation bars nothing.
- A barred trainee can't start, change or hand in a log of that match, and is told why. It isn't under their "To log". Unless they had handed in, its table shows them as "Was a senior", and the desk doesn't count them as logging. A log that they had handed in keeps its report, advice and progress.
- Before a trainee who has accepted is made a senior or an admin, the People screen asks, and says what undoing it would cost. "Make trainee" doesn't ask, though it bars them for good.
- A trainee who is made a senior part way through a log stays "Started" in the match's table, and the desk counts them as logging, though they can never finish it.
- A due date doesn't stop a hand-in, which is just shown as late.
- The desk has no time zone. A due date is refused as past only once it's over everywhere, so yesterday's is accepted until 12:00 UTC. A hand-in is late by the reader's calendar.
- A draft isn't deleted if its details or its reference list have changed since the senior saw them.
- Before hand-in, a senior sees that a log has been started, but not what's in it.
- A report may suggest that a miss and an extra were the same event, logged as another kind or a little too far off. That never changes a count.
- If a wrong player's entry has the kind and shirt of a missed or wrong-player reference event inside the tolerance, its remark suggests that event. It takes the one that's nearest to the entry, and then the earlier.
- The timelines' "Mistakes only" switch is off at first, and hides correct and excused lines.
- An Advice panel with no advice takes one line.
- Hardest events ranks by the mistakes that stand, and then by time.
- An event that's in the reference list twice counts twice, and has two rows in Hardest events.
- An invitation can be withdrawn until it's accepted. That ends its link and frees its address. After that, the person can only be disabled, and their logs stay.
- Any senior can disable or enable a trainee, even one whom an admin has disabled.
- Names needn't be unique, and only the People screen shows addresses.
- A trainee's overall score adds up the counts of all their locked logs, so a long match weighs more than a short one.
- The stopwatch fills in an event's time when its kind is picked, and never replaces a time that was typed. It stops at the end of the match's clock, and then fills in nothing. A reload resets it, with no warning. So does a senior's looking at another of the match's tabs, or another senior's opening the draft that they're logging.
- The pad's keys work on the stopwatch, the pad and the list beside it, and never in a dialog. There Space starts or pauses the stopwatch, and does nothing else. Holding it counts as one press. A button that's reached by Tab is pressed with Enter.
- The keys work at once after any of the screen's dialogs has closed, after Remove, Undo, "Try again" or "Discard", and after the stopwatch has been adjusted. The event on the pad goes on in the field where it was left, and a new one begins in Clock. Nothing scrolls until that's typed.
- Keys that are pressed while a dialog is saving are quoted in a notice, and the rest of that burst may be dropped, until a pause of 2 seconds.
- A time that's typed into the paused stopwatch takes effect at the next letter, Space or Enter, or on leaving it. Anything else puts the old time back, and says so unless it's blank. A stopwatch that has never been started fills in nothing.
- Picking a kind when one is already picked, even the same one, begins a new event. That empties the shirt, whenever it was typed, and takes a new time from the stopwatch. A typed time stays. The first kind that's picked keeps a shirt that was typed before it.
- If the pad holds a time, a kind or a shirt, "Hand in" and "Open to trainees" say that this event will be left out. The logger can go ahead, or go back and find it still there.
- An event that can't be saved is kept on the page. Every screen and tab then has one warning for each such list, with the count and the match's title as that page last showed it, and offers to try again or discard. If the list can no longer be written, trying again says why.
- Once a session has ended, the warning gives the count and doesn't name the match.
- The warning stays while another try is on its way. Discarding doesn't call that try back, so it may still be saved.
- Reloading, closing the page or signing out loses an unsaved event, so the page asks first, at links too, until none is left. That includes one that's still on its first try, which is only marked in its list. While a list has one, that page won't hand the log in or open the match.
- Signing out in another tab of the same browser loses this tab's unsaved events, and nothing asks first.
- Sending an event again never adds it twice. If it was saved the first time and has been changed since, as in a pasted list that was edited after a lost reply, the second try is refused.

Appeals:
- The owner picks one or more wrong-player, missed or extra lines of their report, and gives one reason. Each line becomes a waiting appeal. If any is refused, none is made. If that's because the list was corrected, they have to cancel and pick again, which loses their reason.
- A line has one appeal at most. Only a waiting appeal can be withdrawn, which frees its line.
- A senior upholds or rejects one or more of a log's appeals at once, all or none. A rejection needs a reply. A reason or a reply isn't blank, and has up to 2,000 characters.
- A ruling can be changed, and the new one replaces it, reply and all. It's refused if the appeal has changed since that senior saw it, even if it was changed back.
- An upheld appeal makes its line "Excused", which is neither correct nor a mistake. An excused pair still counts in the average timing, and no remark changes.
- The report shows each appeal with its line, reason and state, and the latest ruling's reply, senior and date.
- The desk lists the logs with waiting appeals, with how many, longest wait first. That goes by when the oldest one that's waiting was made. A senior's own log is listed too. A trainee's card for the match counts those waiting, upheld and rejected.
- An appeal belongs to its line's exact contents: the time, kind and shirt on each side. While the report has no such line, it "No longer applies". It then changes no count, isn't waiting, and can't be ruled on or withdrawn. If the line comes back, it applies again as it stood.
- So moving a reference event by even a second undoes its upheld appeals, and each trainee has to appeal again. The senior isn't warned, and the trainee's card stops mentioning the appeal.
- Identical lines each need their own appeal. If fewer such lines are left than appeals, the oldest appeals apply. So withdrawing one of those hands its line to the next oldest.

"Uphold all":
- Each row of Hardest events counts the appeals that are waiting on that event's missed and wrong-player lines, over all the match's logs. Extras belong to no row. If an event is in the list twice, each appeal counts in one of its rows. A log's appeals of identical lines fill those rows oldest first.
- A row with appeals waiting has an "Uphold all" button, even in a closed match. Its dialog lists them, oldest first, each with its trainee, what they logged and their reason. Only seniors can read that list.
- Confirming upholds the listed appeals in that senior's name, with one optional reply, and says how many. These are ordinary rulings. A trainee who didn't appeal keeps the mistake.
- A senior's own appeal, from when they were a trainee, is counted and listed, marked as theirs. Confirming leaves it for another senior and upholds the rest, whatever has become of theirs.
- It excuses only that row's lines. If a like event closely follows the one that was off camera, the pairing gives a wrong player on the first and a miss on the second, which needs an appeal of its own.
- The list stays as it was when the dialog opened, so an appeal that's made meanwhile stays waiting, and refuses nothing.
- If a listed appeal has been ruled on, has been withdrawn or no longer applies, none is upheld. The dialog says why, keeps the reply, and lists what's waiting now. One whose line went and came back, or that has moved to the event's other row, is still upheld.
- If an event was in the list twice, and one copy is removed while the second row's dialog is open, confirming is refused. The dialog then says that no appeals are waiting, even if the row that's left has some.
