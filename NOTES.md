# Notes

## Open questions
None.

## Rules that must always hold
Who may do what:
- A **trainee** sees the matches that have been opened, and keeps one log of each. They see their own reports, advice, appeals and progress, and nobody else's. They can't see a reference list, or even its length, until their own log is locked.
- A **senior** sets up any match, keeps its reference list, gives advice and invites trainees. They see that a log has been started, but read it only once it's handed in. They keep no log.
- An **admin** is a senior who also gives out roles.
- A **visitor** sees only the sign-in form. Nobody joins without an invitation, since a second account would be a way to see the answers.
- Only a log's **owner** appeals its lines or withdraws an appeal, whatever their role is now, even if the match is closed or they're barred. Any senior but the owner rules on an appeal.
- Nobody writes or hands in a log of a match whose reference list they could read as a senior. README.md has the one exception, for old data.

Marking:
- Taken in time order, each reference event pairs with the earliest unused entry of its kind inside the tolerance, so nothing is matched twice.
- Every reference event is correct, a wrong player, missed or excused. Every entry is correct, a wrong player, extra or excused. A log's counts have each line once, and are the same on every screen.
- A trainee who logs exactly what the senior did has no mistakes, and a log scores 100% only if no mistake stands.
- Each excused line has an upheld appeal of its own, on that very line.
- Appeals and rulings never change a log, a reference list, the pairing or another trainee's marks.
- "Uphold all" gives the same marks as upholding those appeals one report at a time. It never changes an appeal that the senior wasn't shown, or one that already has a ruling.

Saved data:
- Only its trainee can write or lock a log, and they can start it only while its match is open.
- A locked log is never changed, unlocked or deleted, and no change of role alters its marks.
- Only a senior can change a match or its reference list.
- Each match has a reference list of its own, and whoever has a log has a name.
- An opened match is never a draft again, isn't deleted, and keeps its sport, its stretch of the clock and its tolerance. A change to its reference list is always dated.
- Advice comes from a senior, in their own name, on a locked log. Only its author can change or remove it, even once they've left.

The page:
- An event is saved with the shirt that was typed for it, and with the time that was typed or that the stopwatch showed when its kind was picked.
- No log is handed in without a warning while an event is on the pad.
- If the page asks about events that couldn't be saved, the logger can see that warning and discard them.

## Other rules that a user would notice
Matches and lists:
- A match covers a stretch of one clock that counts up, within 0 to 180 minutes. Its tolerance is 1 to 10 seconds, and 3 by default. An entry that's exactly that far off still pairs.
- An event has to be inside that stretch, be of a kind that the sport has, and have a shirt from 1 to 99. It has no team, so the briefing has to say which side to log.
- Pasting a list twice adds its events twice, with no warning, and the copies have to be removed one at a time. An event that's in the reference list twice counts twice.
- A match has no second attempt. Closing it stops new logs, lets started ones finish, and can be undone.
- A due date doesn't stop a hand-in, which is shown as late by the reader's calendar. A date is refused as past only once it's over everywhere, so yesterday's is accepted until 12:00 UTC.
- Any senior can correct a reference list after hand-ins, even one whose own old log gains by that. Everyone is marked again. A report says when the list was corrected, if that was after its hand-in, but not by whom.

People:
- An invitation can be withdrawn until it's accepted, which ends its link and frees its address. After that the person can only be disabled, and their logs stay. Any senior can disable or enable a trainee, even one whom an admin has disabled.
- Names needn't be unique, and only the People screen shows addresses.
- Being made a trainee bars a former senior from drafts and closed matches too, but not from later matches. The People screen warns of that before it promotes a trainee who has accepted. "Make trainee" doesn't ask.
- A barred trainee is told why, and the match isn't under their "To log". Its table shows them as "Was a senior", and the desk doesn't count them as logging. None of that applies to a log that they had handed in.
- A trainee who is made a senior part way through a log stays "Started", and the desk counts them as logging, though they can never finish it.

The pad:
- The stopwatch fills in nothing until it has been started, or once it has stopped at the end of the match's clock, and it never replaces a typed time. A time that's typed over it takes effect at the next letter, Space or Enter, or on leaving it, and is kept within the match's clock. Other text puts the old time back, and says so unless it's blank.
- The stopwatch is reset, with no warning, by a reload, by looking at another of the match's tabs, or by the draft's being opened.
- Picking a kind when one is already picked begins a new event, which empties the shirt and takes a new time from the stopwatch. The first kind keeps a shirt that was typed before it. A letter that's no kind's is typed into the field, and a held Space counts once.
- The keys work at once after a dialog, Remove, Undo, "Try again", "Discard" or adjusting the stopwatch. The event goes on in the field where it was left, a new one begins in Clock, and nothing scrolls until then. Keys that are pressed while a dialog is saving are quoted in a notice, and more may be dropped until a pause of 2 seconds.
- If the pad holds a time, a kind or a shirt, "Hand in" and "Open to trainees" say that this event will be left out. Going back finds it still there.

Unsaved events:
- An event that can't be saved is kept on the page. Every screen then has one warning for each such list, with the count and the match's title, which is left out once the session has ended. It offers to discard them or to try again, which says why if the list can no longer be written. Discarding doesn't call back a try that's on its way.
- While a list has an unsaved event, even one on its first try, that page won't hand it in or open its match. It also asks before a link, a reload, closing or signing out. Signing out in another tab loses such events without asking.
- Sending an event again never adds it twice. If the first try was saved and the event has since been changed, the second is refused.

Reports:
- Within a second the lower shirt comes first, in both lists. Shirts play no other part in pairing, so two close tackles that are logged in the other order are two wrong players.
- Extras are lines too, so guessing costs marks. Where every line is excused, there's a dash and no score. An overall score adds up the counts of every locked log, so a long match weighs more.
- A bar leaves out excused lines, so that its green matches the score, and is grey if it has no others. Its tooltip and the average timing include them.
- A remark may suggest that a miss and an extra were one event, logged as another kind or a little too far off. For a wrong player, it suggests a missed or wrong-player event inside the tolerance that has the entry's kind and shirt, taking the nearest and then the earlier. Remarks ignore appeals, and change no count.
- The timelines' "Mistakes only" switch is off at first, and hides correct and excused lines. An Advice panel with no advice takes one line.
- Hardest events has a row for each copy of each reference event, and ranks them by the mistakes that stand and then by time.

Appeals:
- The owner picks one or more mistakes and gives one reason, and each becomes a waiting appeal. If any is refused, none is made. If that's because the list was corrected, they have to cancel and pick again, which loses their reason.
- Withdrawing an appeal frees its line. A reason or a reply isn't blank, and has up to 2,000 characters.
- A senior rules on one or more of a log's appeals at once, all or none. A new ruling replaces the old one, reply and all. It's refused if the appeal has changed since that senior saw it, even if it was changed back.
- The report shows each appeal with its line, reason and state, and the latest ruling's reply, senior and date. A trainee's card counts those waiting, upheld and rejected. The desk lists the logs with appeals waiting, including a senior's own, by the oldest that still is.
- While the report has no line with an appeal's exact contents, it "No longer applies". It then counts nowhere, and can't be ruled on or withdrawn, until the line comes back. So moving a reference event by even a second undoes its upheld appeals, and the senior isn't warned.
- Identical lines each need their own appeal, and the oldest appeals take them first.

"Uphold all":
- Each row of Hardest events counts the appeals that are waiting on its missed and wrong-player lines. Extras belong to no row. A row with any has the button, even in a closed match, and its dialog lists them oldest first.
- Confirming upholds the listed appeals with one optional reply, apart from the senior's own, which is marked and left for another. A trainee who didn't appeal keeps the mistake.
- If a like event closely follows one that was off camera, the pairing gives a wrong player on the first and a miss on the second. Each needs its own appeal, in its own row.
- The list stays as it was when the dialog opened, so a later appeal stays waiting. If a listed one isn't waiting any more, none is upheld, and the dialog says why, keeps the reply and lists what's waiting now. One whose line went and came back, or that has moved to the event's other row, is still upheld.
- If one copy of a doubled event is removed while the second row's dialog is open, confirming is refused. The dialog then says that no appeals are waiting, even if the row that's left has some.
