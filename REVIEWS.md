# Reviews

## 2027-01-09, of 275705b
Three bugs were found, all on the page. None was found in the server's marks, appeals or secrecy.

The built server was tried by its calls, and its page in Chromium:
- Visitors and trainees making seniors' calls, repeated invitations, and a demoted admin across a restart.
- "Uphold all" after a ruling, a double click and a killed server, and 30 races with another senior and a withdrawal.
- The pad with fast typing, a slow network and none. Double clicks on Remove, Undo, and odd pasted lists.
- Blank and 2,000-character reasons, odd due dates, a phone's width, and four runs of random clicks and keys.
- 240 logs of 1,000-event matches, with appeals. The desk, the standings and progress each answered within 50 ms.
- The gap about timing in README.md. A trainee's page heard nothing while a senior added events to a draft. Reply times weren't measured.

Below, Lions is an open rugby match from 0:00 to 10:00, with a tolerance of 3 seconds. Its list is a carry by 8 at 0:30, tackles by 6 at 1:00 and by 7 at 1:01, a kick by 10 at 2:00 and a lineout by 2 at 3:00.

### Bugs, worst first
1. **A second letter on the pad keeps the last event's shirt, and joins the new one to it.**
   - Input: Ann starts her log of Lions, sets the stopwatch to 0:55 and starts it. She presses C and 8, which is a false start, and no Enter. At 1:00 she presses T, 6 and Enter.
   - Right: a tackle by 6 at 1:00. NOTES.md says that a second letter begins a new event, and the pad says to press the letter, type the shirt and press Enter.
   - Seen: a tackle by **86** at 1:00 is saved, with no warning. The same happens with a typed time, when the kind is clicked, and in a senior's reference list, which everyone is marked against. With longer shirts, C 12 K 10 Enter is refused, with 1210 in the field.
2. **A time that's typed into the stopwatch is ignored if a letter comes next.**
   - Input: Ann starts the stopwatch, and pauses it at 1:01. She types 2:00 over it, as its tooltip invites, and then presses K, 1, 0 and Enter.
   - Right: a kick by 10 at 2:00, which is what the stopwatch shows. She gets that if she clicks Kick in place of pressing K.
   - Seen: a kick by 10 at **1:01** is saved, with no warning, while the stopwatch shows 2:00.
3. **"Uphold all" can say that no appeals are waiting on an event that has some.** This one is minor, and saves nothing wrong.
   - Input: the kick is in Lions twice. Bo and Cy each miss and appeal both. Sam opens the second kick's dialog, Sue removes one kick, and Sam confirms.
   - Right: it's refused, and the dialog "lists what's waiting now", or at least doesn't deny it. The kick has two appeals waiting.
   - Seen: it's rightly refused, but says "No appeals are waiting on this event now." Behind it, the kick's only row shows 2 waiting.

### For the owner to decide
Each of these was seen, and may be what you want.
- **A senior can give their own old log 100%.** Ann hands in Lions for 33%, and is made a senior. She can't rule on her own appeals, but she can correct the list to match her log, which marks everyone again. Reports say when the list was corrected, and not by whom.
- **"Uphold all" leaves a mistake when a like event follows the one that was off camera.** Bo logs all of Lions but the tackle by 6. The pairing rule makes that a wrong player at 1:00 and a miss at 1:01. Once his appeal on the 1:00 row is upheld, he has 75%, and is still marked as missing the tackle by 7 that he logged exactly. That needs a second appeal, in another row.
- **Handing in drops an event that's still on the pad.** With its time, kind and shirt filled in, but Enter not pressed, the log is locked for good without it. The only sign is the count in "Hand in 2 events?".
- **Signing out in another tab loses this tab's unsaved events,** and nothing asks first. NOTES.md names this gap.
- **The pad's keys do nothing after Remove is clicked,** until the pad is clicked again. The stopwatch runs on, so someone who is watching the match loses what they type, and Space doesn't pause it.
- **A senior's stopwatch resets without a word** when they look at another of the match's tabs, or when another senior opens the draft that they're logging. NOTES.md says only that a reload resets it.

## 2027-01-09, a second review, of f671d4e
The code hasn't changed since the review above, so its findings stand, and this one looked elsewhere. One more bug was found, in the stopwatch. None was found in the server.

The built server was tried by its calls, and its page in Chromium:
- Each file of the store cut short, altered, emptied and removed, and a second server on the same folder. It either refused to start, or still had the log and its appeals.
- Upgrades from the releases before bars and before appeals, while a trainee was logging, and going back to them.
- The gap about timing in README.md. Reading a log, asking for its report and a refused hand-in each took the same 0.2 ms, whether the reference list had 5 events or 1,000.
- Two admins demoting each other at once, 25 times. Odd addresses and names, a disabled invitation, an old reset link, and ADMIN_EMAIL set to a trainee's address.
- Two seniors editing one event or one match's clock, and ruling on one report. Editing advice, Undo from another screen, the report's filters, sorting, and due dates in three time zones.
- 60 events logged in an outage of two and a half minutes, a paste in an outage, and a hand-in while an Undo was on its way. A session that ends on the pad, another trainee signing in beside it, and ten tabs at once.
- The longest lists on the page: pasting 998 events, a report of 2,000 lines, and upholding 1,980 appeals. Each took under 3 seconds.

A real mail relay, backups and a full disk weren't tried. Lions is the match above.

### Bug
1. **Space doesn't pause or start the stopwatch just after it has been adjusted, so events get the wrong times.**
   - Input: Ann sets the stopwatch to 1:50, starts it, and clicks "−1 s". She pauses the recording and presses Space. After 20 seconds she plays it again and presses Space. Ten seconds later she presses K, 1, 0 and Enter.
   - Right: a kick by 10 at 1:59. The pad says "Space starts and pauses the stopwatch".
   - Seen: a kick by 10 at **2:17** is saved, with no warning. Each Space took off another second, and the stopwatch ran on. After "+1 s", each adds one.
   - It also happens with a typed time. She pauses the stopwatch, types 2:00 over it, and presses Enter and then Space. It stays paused, but her letters still work, so a kick and a lineout three seconds apart are both saved at **2:00**.

### For the owner to decide
Each of these was seen, and may be what you want.
- **A small correction silently undoes upheld appeals.** Bo misses only the kick, and his appeal is upheld, for 100%. Sam moves the kick from 2:00 to 2:01, and Bo has 80% again. NOTES.md gives that rule, but Sam isn't warned, and Bo's card just stops mentioning the appeal. The kick was still off camera, yet everyone has to appeal it again.
- **Pasting a list twice doubles it, with no warning and no Undo.** With Lions' list pasted twice, a perfect log scores 40%. Once the match is open, the only way back is to remove the copies one at a time.
- **"Make trainee" bars a senior for good with one click.** The People screen asks before a promotion, but not before this.
- **A senior can enable a trainee whom an admin has disabled.** NOTES.md doesn't say who may disable or enable.
- **A trainee who is made a senior part way through a log stays "Started" in the match's table,** and the desk counts them as logging, though they can never finish it.
- **An appeal that's refused after a correction costs the trainee their reason.** The dialog says to pick the lines again, which takes Cancel, and it then reopens empty.
- **The pad's keys also stop after an event is edited,** as they do after Remove. T, 6 and Enter then open the editor again, and the next event is typed into its time.
