# Reviews

## 2027-01-09, of 275705b
Three bugs were found, all on the page. None was found in the server's marks, appeals or secrecy.

The built server was tried by its calls, and its page in Chromium:
- Visitors and trainees making seniors' calls, repeated invitations, and a demoted admin across a restart.
- "Uphold all" after a ruling, a double click and a killed server, and 30 races with another senior and a withdrawal.
- The pad with fast typing, a slow network and none. Double clicks on Remove, Undo, and odd pasted lists.
- Blank and 2,000-character reasons, odd due dates, a phone's width, and four runs of random clicks and keys.
- 240 logs of 1,000-event matches, with appeals. The desk, the standings and progress each answered within 50 ms.
- The gap about timing in README.md. A trainee's page heard nothing while a senior added events to a draft. Reply times weren't measured.

Below, Lions is an open rugby match from 0:00 to 10:00, with a tolerance of 3 seconds. Its list is a carry by 8 at 0:30, tackles by 6 at 1:00 and by 7 at 1:01, a kick by 10 at 2:00 and a lineout by 2 at 3:00.

### Bugs, worst first
1. **A second letter on the pad keeps the last event's shirt, and joins the new one to it.**
   - Input: Ann starts her log of Lions, sets the stopwatch to 0:55 and starts it. She presses C and 8, which is a false start, and no Enter. At 1:00 she presses T, 6 and Enter.
   - Right: a tackle by 6 at 1:00. NOTES.md says that a second letter begins a new event, and the pad says to press the letter, type the shirt and press Enter.
   - Seen: a tackle by **86** at 1:00 is saved, with no warning. The same happens with a typed time, when the kind is clicked, and in a senior's reference list, which everyone is marked against. With longer shirts, C 12 K 10 Enter is refused, with 1210 in the field.
2. **A time that's typed into the stopwatch is ignored if a letter comes next.**
   - Input: Ann starts the stopwatch, and pauses it at 1:01. She types 2:00 over it, as its tooltip invites, and then presses K, 1, 0 and Enter.
   - Right: a kick by 10 at 2:00, which is what the stopwatch shows. She gets that if she clicks Kick in place of pressing K.
   - Seen: a kick by 10 at **1:01** is saved, with no warning, while the stopwatch shows 2:00.
3. **"Uphold all" can say that no appeals are waiting on an event that has some.** This one is minor, and saves nothing wrong.
   - Input: the kick is in Lions twice. Bo and Cy each miss and appeal both. Sam opens the second kick's dialog, Sue removes one kick, and Sam confirms.
   - Right: it's refused, and the dialog "lists what's waiting now", or at least doesn't deny it. The kick has two appeals waiting.
   - Seen: it's rightly refused, but says "No appeals are waiting on this event now." Behind it, the kick's only row shows 2 waiting.

### For the owner to decide
Each of these was seen, and may be what you want.
- **A senior can give their own old log 100%.** Ann hands in Lions for 33%, and is made a senior. She can't rule on her own appeals, but she can correct the list to match her log, which marks everyone again. Reports say when the list was corrected, and not by whom.
- **"Uphold all" leaves a mistake when a like event follows the one that was off camera.** Bo logs all of Lions but the tackle by 6. The pairing rule makes that a wrong player at 1:00 and a miss at 1:01. Once his appeal on the 1:00 row is upheld, he has 75%, and is still marked as missing the tackle by 7 that he logged exactly. That needs a second appeal, in another row.
- **Handing in drops an event that's still on the pad.** With its time, kind and shirt filled in, but Enter not pressed, the log is locked for good without it. The only sign is the count in "Hand in 2 events?".
- **Signing out in another tab loses this tab's unsaved events,** and nothing asks first. NOTES.md names this gap.
- **The pad's keys do nothing after Remove is clicked,** until the pad is clicked again. The stopwatch runs on, so someone who is watching the match loses what they type, and Space doesn't pause it.
- **A senior's stopwatch resets without a word** when they look at another of the match's tabs, or when another senior opens the draft that they're logging. NOTES.md says only that a reload resets it.
