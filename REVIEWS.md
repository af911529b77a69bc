# Reviews

## 2027-01-09, at 033aea3

**No bug found.**

### What was tried

All of it was on the built page, in Chromium.

- 501 random lists with faults, over all eight drills, against a separate model. At each of their 21,000 steps, the two agreed on signals, switches, locks, steps left, marks, held trains, and the obstacles of each signal's awaited route. One of each kind of sentence from the log, the explanations and the missed goals was read by eye.
- About 2,500 random clicks, keys, drags, Undos, Resets and reloads in two tabs. The page kept to the saved list and the model, with no panic.
- The ticket's six cases, and the top bar at 1,280 px with a tick on every tab.
- Full storage, blocked storage, a save that was cut short, a change that a tab hadn't heard of, and a change made in one tab while Reset was asking in the other.
- A list of 1,000 lines. Opening it, stepping and removing a line each took under half a second.

### For the owner to decide

None of these goes against SPEC.md or README.md, but each could mislead a trainee or cost them work.

1. **After a time release, a switch's report says that it's free, but its button's line has no effect.** In Free play, list "Request S5 → Main" and "Cancel S5 → Main". At step 16, the last, 3T's report says that 103 "is free to move". Its button rewinds the page to step 5, and the new line is read at step 6, while 3T is still locked. This follows from "lines are read ahead of Time steps". To move 103 by hand after the release, the trainee has to fill the wait with other lines or faults. Should there be a way to wait, or a warning by the button?
2. **Back to red can say that the train never passed a signal that it did pass.** At its opening step, fail 1T and repair it, and add "Cancel S1 → PF2" and "Request S1 → PF2". S1 is put back at step 9, 1T is repaired at step 10, and the Kalyan fast passes S1 at step 26. The third goal is missed, with "It never passes a signal that was put back." The verdict is README's, since the route was locked anew, but nothing on the page says so. Should that run count, or the sentence give the real cause?
3. **Removing a fault also removes that detector's later ones, without saying so.** In Free play, fail, repair, fail and repair 3T, and remove the fault at step 1. All four go, and not just that failure and its repair. Undo brings them back until the page is reloaded. README gives this rule only for adding a fault.
4. **Saved work that can't be read goes without a word.** Cut the last five characters off the saved text, and reload. The page opens as new, with no notice, and has no way to open the copy that it keeps. The fresh start is decided. Should the trainee be told?
5. **A failure at S1 takes its train out of S5's approach, as cancelling S1 does.** In Back to red, fail 1T at the opening step, and add "Cancel S5 → Main". It unlocks with no wait, though the driver at S1 saw green two steps earlier. That's the approach as it's defined, but README and the help point out only the case of a Cancel.
6. **Change of platform can be solved with no failure.** Remove PF2's fault, and list Request S1 → PF2, Cancel S1 → PF2, Request S1 → PF1, Request S3 → Main and two moves. It's solved. Dead detector has a goal that keeps its failure in place. Should this drill have one?
