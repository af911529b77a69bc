# Reviews

## 2027-01-09, at 033aea3

**No bug found.**

### What was tried

All of it was on the built page, in Chromium.

- 501 random lists with faults, over all eight drills, against a separate model. At each of their 21,000 steps, the two agreed on signals, switches, locks, steps left, marks, held trains, and the obstacles of each signal's awaited route. One of each kind of sentence from the log, the explanations and the missed goals was read by eye.
- About 2,500 random clicks, keys, drags, Undos, Resets and reloads in two tabs. The page kept to the saved list and the model, with no panic.
- The ticket's six cases, and the top bar at 1,280 px with a tick on every tab.
- Full storage, blocked storage, a save that was cut short, a change that a tab hadn't heard of, and a change made in one tab while Reset was asking in the other.
- A list of 1,000 lines. Opening it, stepping and removing a line each took under half a second.

### For the owner to decide

None of these goes against SPEC.md or README.md, but each could mislead a trainee or cost them work.

1. **After a time release, a switch's report says that it's free, but its button's line has no effect.** In Free play, list "Request S5 → Main" and "Cancel S5 → Main". At step 16, the last, 3T's report says that 103 "is free to move". Its button rewinds the page to step 5, and the new line is read at step 6, while 3T is still locked. This follows from "lines are read ahead of Time steps". To move 103 by hand after the release, the trainee has to fill the wait with other lines or faults. Should there be a way to wait, or a warning by the button?
2. **Back to red can say that the train never passed a signal that it did pass.** At its opening step, fail 1T and repair it, and add "Cancel S1 → PF2" and "Request S1 → PF2". S1 is put back at step 9, 1T is repaired at step 10, and the Kalyan fast passes S1 at step 26. The third goal is missed, with "It never passes a signal that was put back." The verdict is README's, since the route was locked anew, but nothing on the page says so. Should that run count, or the sentence give the real cause?
3. **Removing a fault also removes that detector's later ones, without saying so.** In Free play, fail, repair, fail and repair 3T, and remove the fault at step 1. All four go, and not just that failure and its repair. Undo brings them back until the page is reloaded. README gives this rule only for adding a fault.
4. **Saved work that can't be read goes without a word.** Cut the last five characters off the saved text, and reload. The page opens as new, with no notice, and has no way to open the copy that it keeps. The fresh start is decided. Should the trainee be told?
5. **A failure at S1 takes its train out of S5's approach, as cancelling S1 does.** In Back to red, fail 1T at the opening step, and add "Cancel S5 → Main". It unlocks with no wait, though the driver at S1 saw green two steps earlier. That's the approach as it's defined, but README and the help point out only the case of a Cancel.
6. **Change of platform can be solved with no failure.** Remove PF2's fault, and list Request S1 → PF2, Cancel S1 → PF2, Request S1 → PF1, Request S3 → Main and two moves. It's solved. Dead detector has a goal that keeps its failure in place. Should this drill have one?

## 2027-01-09, a second review, at 5fd2753

**One small bug.** No safety rule was broken, and no work was lost.

### The bug

**A signal doesn't name the failed detector that's keeping its track locked, if the other route's train has yet to pass its signal.**

- **Input.** In The diamond, at its opening step, fail 2T. Go to step 16, the last, and click S2.
- **Right answer.** S2's explanation names 2T's detector. README says that the page "names every failed detector that's keeping a section of the route locked". Only that detector is keeping XT locked: the Panvel local has been told to move, and once 2T is repaired, both trains leave with no other change.
- **What it did.** It says "XT is locked for S5 → Harbour. That route unlocks behind Panvel local, which has yet to pass S5." Neither that nor XT's report mentions a detector. "Ask S5" does lead to 2T, which is why this is small.
- **A second case.** In Gridlock, at its opening step, fail 2T and click S2. It says "Only a passing train or a Cancel unlocks that route, and no train is at S3." Cancel S3 → Harbour, and XT stays locked. Only then does S2 say that the route "can't get past the failed detector in 2T".

### What was tried

All of it was on the built page, in Chromium, and was chosen because the first review doesn't list it.

- 141 random Free play lists with faults. At each of their 6,900 steps, the track's lights, the red boxes, where the trains are drawn, every section's report, the Ask buttons, the route table and the lanes' totals agreed with a replay of the log. The replay expected a failed detector's name only on a route that's in use or cancelled.
- Work saved by three older builds (f9ca0cf, b1d424a and 1382b05), with edits and faults in every drill. Each list, fault and log was the same in this build.
- Emulated touch: taps on every signal and rail, pinching, scrolling, and moving a line by a drag or two taps. Windows from 320 to 2,560 px, dark mode and forced colours.
- Keys in menus, dialogs and the slider, double clicks, editing during Play, Undo while a line is lifted, and coming Back to the page after another tab had changed its list.

### For the owner to decide

These are in addition to the first review's six.

1. **A signal's Cancel button can't stop a train that has been told to move.** In Free play, list "Move Ladies special" and "Request S8 → City". At step 6, S8 is green with the train still at it. Click "Add a cancellation for S8 → City". The train leaves, and the line is read at step 13 with no effect, "since it's neither locked nor requested". This follows from reading a line only once the trains have settled, and the only hint is "There's one at step 13". Should the button say that it'll be too late?
2. **A fault that came early moves when a line is added after it.** In Change of platform, remove all four lines, and go to the end. The page says "PF2 fails at step 1". Add "Request S1 → PF2" to see it refused. The page rewinds, S1 clears at step 4, and PF2 fails at step 5. That's README's "a fault keeps its step", but the page doesn't show the step that it's keeping. Should it?
3. **A 320 px window cuts the player off.** "Next step" is clipped, "4×" is almost wholly hidden, and the explanation runs out of its card. The player fits at 360 px. How narrow a phone should it fit?
4. **With forced colours, as in Windows' contrast themes, the lanes don't show when a train is held.** Held and standing spans look alike, and the current one of Check, Set, Lock and Clear isn't marked. The diagram and the words are still clear. Does that matter for these trainees?
