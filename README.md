# Why the Signal Stays Red

A page for trainee controllers on Mumbai's suburban railway. It steps the interlocking of a made-up junction through checking, setting, locking, clearing and releasing each route, and shows exactly what's holding a train. It runs in the browser, with no server.

It's written in Stet, whose pages are experimental. It has been tried only in Chromium. It's made for windows at least 360 px wide, and not for forced colours.

    stet run --watch    # serves it at http://127.0.0.1:8080
    stet test           # some of the page tests need Chromium
    stet prove
    stet release        # writes the site to site/dist

## Using it

Pick a drill. There are seven puzzles, and a free play with six trains.

- **Click a signal** to list everything that it's waiting for. What's blocking its route comes first, in red, and is boxed on the diagram. A switch that has to move, and whose section has no train, failed detector or lock, comes after that in blue, with no box. Each group is in the order that a train meets them. Where the trouble comes from another signal, "Ask" follows the trail there.
- **A lock on a route that's awaiting its train** is explained with every failed detector on that route, in a signal's list and in a section's report. If one is in that section or an earlier one, the words add that a Cancel can't free the section until it's repaired.
- **Play, step or rewind** with the buttons, the slider, or the keys P, N, B and R.
- **Drag, add or remove lines** in the list of requests, movements, cancellations and switch lines. If that changes the past, the page rewinds to just before the first difference.
- **Cancel a route** from the list's menu, or from the explanation of the signal that's clear for it or serving it. Any steps left of its time release show beside the signal.
- **Move a switch by hand** from the list's menu, or from the report of its section. The report's button offers the way that the switch isn't lying at the step shown.
- **A note beside a signal's Cancel button, or a switch's button,** shows just when the line that it would add would be marked "no effect". It gives the step at which that line would be read, which may be before or after the step shown, and the cause that the log would give. The button still adds the line.
- **Undo** takes back the last change to the drill that's open, even a Reset. Each drill keeps its own steps until the page is reloaded or closed. There's no Redo.
- **Reset** puts back the drill's lines and faults as they were given. It asks first, and keeping the list is the default.
- **Click a stretch of track** for its report, which has a button that fails or repairs its detector as the next step. That replaces the detector's later failures and repairs.
- **Remove a fault,** and that detector's next one goes with it, if there is one. A notice names that one, by the step that was shown for it. The rest keep their steps, and one Undo brings both back.

The browser remembers each drill's list, and which drills are solved. If two tabs have the same drill open, each follows the other's changes. When one tab changes a drill, the other drops its Undo steps for that drill alone, whether or not it's open there. A change or an Undo in a tab that hadn't yet heard of the other's isn't made: the tab shows the newer list, and says so. Two tabs that save within a few milliseconds of each other can lose one change.

## What "held" means

A train that's standing at a red signal is held if it has been told to move. It's also held, told or not, at any step at which the route that this signal is serving has a train, a failed detector or a lock in its way. A switch that only has yet to move doesn't count, and nor does a signal with no route asked of it. A signal serves the route that's locked for its next train, or else its oldest request.

The lanes, their totals, the train's tag on the diagram, the signal's explanation and the goals all use this one meaning. Held or not, a train passes a signal only when it's told to.

## Cancelling a route

When a line such as "Cancel S5 → Main" is read, the first of these applies, and the log says which.

1. If the route is locked, not yet cancelled, and no train has entered it, it's cancelled. Its signal is red from that step, and never clears on that lock again, even after a repair.
2. If the route has waiting requests, the oldest is dropped, and its line is marked "withdrawn".
3. Otherwise the Cancel is marked "no effect", and isn't kept for later.

A signal's approach is the section where trains stand at it. While another signal is clear into that section, it includes that signal's approach too. So cancelling S1 first takes its train out of S5's approach, and S5's route can then unlock with no wait. A failure that puts S1 back takes its train out of S5's approach too, as a Cancel does. If the approach has a train or a failed detector when the route is cancelled, the route keeps every lock for the next 8 steps. Nothing later shortens or restarts that. Every step counts, and when nothing else can happen, a "Time" step passes. Those come before a fault that's set past the end.

Then, or at once if the approach was empty, the sections unlock as they do behind a train. A signal doesn't serve a cancelled route, and a new request for it waits until it's wholly unlocked. A cancellation isn't a failure putting a signal back.

## Moving a switch by hand

A line such as "Switch 103 to reverse" moves its switch in the step that reads it, with no request and no check step. The log says that the controller moved it, and the line gets its tick at once.

The switch stays where it is if it already lies that way, or if its section has a train, a failed detector or a lock. That includes the lock of a cancelled route. The line is then marked "no effect", the log says why, and it isn't kept for later.

The line changes nothing else on the railway, though its step counts towards a time release, as every step does. The switch isn't held there: a later route moves it if it needs it the other way, and otherwise has no Set step for it.

## The rules

These are proved, for every order of requests, movements, cancellations, switch lines and detector failures.

**Safety**

- No section is ever locked for two routes at once.
- A switch never moves while it's locked, while a train is on it, or while its detector has failed.
- A signal is clear only while its whole route is set, locked and empty, with no failed detector.
- A clear signal is green just when the next one is clear too, or there's none. Otherwise it's yellow.
- A route's locks go only behind a train that has passed its signal, or once it's cancelled and has no steps left. They go in order, and never from a section that has a train or a failed detector.
- A failure in a clear route puts its signal back to red, and the route stays locked. Nothing else turns a signal red, but a train that passes it or a Cancel.
- Two trains are never on the same section, though a driver obeys nothing but signals. A working detector shows a train just where there is one.
- A train passes only a clear signal, and then follows that route to its end. The route stays locked under it and ahead of it, and each switch there leads it on along the rails.

**Cancelling**

- A Cancel cancels its route if that's locked and no train has entered it, and nothing else cancels one. The route then never clears on that lock again.
- Its time release starts at 8 if its approach is occupied, and otherwise there's none. Every step takes one off, and nothing else changes it.
- A route that's cancelled with its approach occupied keeps every lock for 8 full steps, and the run doesn't end before then.
- If a train is standing at a clear signal, and stays there, that route keeps every lock for at least the next 9 steps.
- No train is ever on a section that's locked for a cancelled route.
- The step that reads a Cancel takes no lock from any route, and leaves one that a train has entered as it was.

**Switch lines**

- In the step that reads a switch line, its switch goes to the way that's asked for if its section has no train, failed detector or lock. Otherwise it stays.
- A switch moves only then, or in a route's Set step. So a line isn't kept for later.
- The step that reads the line moves no other switch and no train, and changes no lock, signal or detector. It takes one off each time release, as every step does.
- A switch line never moves a switch under a train or on the rest of a running train's route, or in a route that's locked, clear or timing.

**A whole run**

- Each signal that a train passes uses up exactly one of the movements that have been read for it. So it never passes one without being told to.
- Each of a drill's trains is there at the start, unless another is standing in its place.
- A route has its Set steps, and is locked, only after its check has passed in a step of its own, and while nothing is in its way. It has no Set step for a switch that already lies right.
- Lines are read in order. One signal's routes are locked in the order that they were requested, and none is locked without a request.
- A Cancel that finds no lock to cancel drops its route's oldest waiting request. Nothing else drops one.
- Every run comes to an end. By then, every line and fault has been read, every time release has run out, and nothing more can be done.
- At the end, any route that's still waiting to be locked, cleared or released has a train, a failed detector or a lock in its way, or is queued behind one that has.
- When the next step is chosen, a fault that's due comes first, then the interlocking's work, then a train, and then the next line. A Time step is chosen just when a route is timing and none of those can happen. That a fault falls due at the step that it's set for is only tested.
- Working out a run, telling its steps, listing a route's reasons and judging a goal never panic.

**Explanations**

- The obstacles that are found for a route are exactly the trains, failed detectors, other locks and wrongly lying switches on it. A free route can be locked, and a locked one cleared, just when there are none.
- The route that's explained for a red signal is the one that it's serving, and its other requests are the ones listed as queued, in order.
- The route that's named for a clear signal is the one that's clear. A signal that's named as put back by a failure really was.
- A section is lit as "Checked" only if a signal's explanation shows a route over it as checked, with nothing in its way.
- No movement is marked "waiting" once its train has left.
- A line that's tried for a button gets a warning just when it's a Cancel that would change neither its route nor the requests, or a switch line that would leave its switch as it lay. The warning has the step that reads the line. That the page tries the very line that a press would add is only tested.
- A train counts as held just when it is, in the meaning above. Its total is the number of those steps.

**Goals**

- Each goal is met just when the run does what it asks, as "What was decided" spells out. It's missed from the step that rules it out, or else at the end.
- A drill is solved just when all of its goals are met, and it has at least one line or fault. The tick on its tab is only tested, and stays once it has been earned.
- No drill is solved with a train left behind, or sent down the wrong line.
- The diamond is never solved by a run in which the Panvel local is on the diamond, bound for the harbour line, before the CSMT fast has been on it.
- Dead detector is never solved with a train in platform 3.
- Back to red is never solved unless a failure put a signal back ahead of the Kalyan fast, and that detector was repaired before the train passed it.
- Change of platform is never solved unless a Cancel took back S1 → PF2 while it was locked, and the Kalyan fast then ran towards platform 1.

**A trainee's work**

- Nothing on the page calls Reset until a question has been answered with a yes.
- Removing a fault from a list takes that detector's next one too, and no other fault or line. The rest stay as they were set, and if a detector's failures and repairs alternated, they still do.

### Where the proofs stop

They're about what happens in a run, and the facts that are worked out from it. They aren't about the words and pictures that the page makes of those facts, or about editing and saving a list, apart from Reset's question and removing a fault. They assume that a detector never fails unnoticed, and don't cover running out of memory. They take as given where each switch and signal stands, each train's booked line, and each drill's trains and goals.

The route table in `layout.stet` is proved to follow the rails in `track_plan.stet`, which is a second table, written by hand. The helpers that the code shares with the safety claims, such as `holds`, `needs` and `covers`, have claims of their own.

These are only tested:

- The routes match the track in the drawing.
- The page puts a route's obstacles into the right words, order and colours, and leaves none out. Where another lock is in the way, it names every failed detector on that lock's route that's keeping the section locked, and so does the section's report.
- For a route that's awaiting its train, a Cancel frees a section just when the repairs that the words ask for are made. That's tried for every route, with every set of its detectors failed.
- The diagram, the list, the log, the explanations, the section reports, the train lanes, the route table and the goals show what's in the run. That includes the steps left, and that track is lit whenever it's occupied, failed, checked, locked or clear.
- Each line has the right mark, such as its tick, "waiting", "withdrawn" or "no effect". That's checked against a model that marks the lines off one event at a time.
- A switch's report offers the way that it isn't lying.
- A Cancel button or a switch's button has a note just when a press then gives a line that's marked "no effect", with that line's step and the log's words.
- The top bar is one row at 1,280 px, with or without ticks on its tabs.
- Each section's name is nearer its own track than any other.
- A missed goal says why, from the right step. A second judge checks that on every list that's one changed line or one added failure from a drill's given list or its solution, and on some 3,900 lists for Back to red that mix failures with Cancels and new requests.
- Every drill can be solved, and none is solved as it's given. Each change of one line that solves a drill is listed in a test.
- A new fault is the very next step, but for the one case in Dead detector below, and leaves the past alone. A detector's failures and repairs alternate, and each keeps its step.
- The notice names the fault that went with a removed one, and one Undo brings both back.
- Rewinding, undoing and saving, in one tab or two. Undo never changes another drill's list, or erases another tab's change.
- Reset's question names the drill, and keeping the list changes nothing.
- In Dead detector, no other detector's fault moves PF3's failure from step 1.

That the page asks only for a step that's in the run is checked as it runs.

## What was decided

The brief leaves these open. The owner has confirmed three of them: a signal clears again by itself after a repair, a platform stays locked until its train leaves, and there are no overlaps or flank protection.

- A step is one event. A fault that's due comes first, then the interlocking's work, and then the trains, which take turns. The next line is read once all of those have settled. With no line left, a Time step passes if a route is timing. Steps aren't seconds.
- A request that fails its check waits, and is taken up as soon as it can pass. One signal's requests are served in order, but another signal's may overtake them.
- A route belongs to no train. Whichever train is at the signal takes it, even to the wrong line.
- A movement takes a train past one signal, and waits for as long as that's red. One that has been read and not used is marked "train has left" once its train has left the junction. It affects no goal.
- Sections unlock in order, each once it reads empty behind the train. So a platform stays locked until its train leaves, and a failed detector keeps the rest of the route locked.
- A failure in a clear route puts the signal back to red and keeps the route locked. The signal clears again by itself after the repair.
- A fault keeps its step when the list is reordered. If the run ends sooner, it happens at the end. Adding a fault fixes those before it at the steps that they're shown at, and moves on any later one whose step it takes.
- In Dead detector, while PF3's failure is at step 1, failing another detector from step 0 does just what it does from step 1. It fails as step 2, which the page then shows.
- "CSMT fast is first over the diamond" is met from the step at which that train passes S2. It's missed if, before then, XT is locked for another signal's route, even one that no train takes, or if the run ends with neither.
- "Kalyan fast passes that signal after the repair" is met from the step at which it passes a signal that a failure has put back since that route was locked. Otherwise it's missed at the end. If a route was put back and then cancelled, and the train later passes that signal on a new lock, for either of its routes, the goal names the cancelled route and the step of that Cancel. Of several, it names the one that was cancelled first.
- "Kalyan fast is diverted to platform 1" is met from the step at which it passes S1 for PF1, if S1 → PF2 was cancelled earlier while it was locked. Otherwise it's missed at the end.
- "Never held" is met once the train has left the junction. "Stays failed throughout" counts from step 1, and is met only at the end.
- A lock's words name the failed detectors on the route that holds it. One further on, which keeps that route's train at its platform, is named by that train's own signal, which "Ask" leads to.
- A switch's button always adds a line, even while the switch can't move, since it may be free by the time that the line is read.
- If a switch line's switch already lies that way and also can't move, the log says only that it already lies that way.
- There are no overlaps or flank protection. This teaches the idea, and isn't any railway's rule book.

The owner has decided these too.

- Lines that are added in a row keep their order. After an Undo, a removal, a drag or a fault, the next goes before all of the unread lines again, as the note by the buttons says.
- An empty list with a detector fault is judged. A run with no lines and no faults isn't.
- A drill keeps its tick once it has been solved, whatever becomes of its list or its goals. That goes even for a tick that a false solution earned.
- A fault that was moved on to make way for another doesn't go back to its first step when that one is removed.
- A list that was saved with its faults out of order plays as it did. It opens with each fixed at the step where it plays.
- Lines are read ahead of Time steps. So a line that's added at or after one is read in place of the first of them, and the page rewinds to there.
- A signal's Cancel button always adds a line. If a Cancel of that route is still to be read, it's pointed out beside the button.
- An older build needn't read work that a newer one has saved.
- Change of platform can be solved without its failure.
- A fault that came early shows the step at which it plays, and not the one that it keeps.
- Saved work that can't be read opens as a fresh start, with no notice. At the next save, a copy of it is kept in the browser, under the key "why-the-signal-stays-red.unread".

## The code

| In site/src | What it has |
|-|-|
| rules/layout, interlocking, trains, railway | The junction, and the safety rules with their claims |
| rules/plan, frame, run | Turning a list into a run of steps |
| rules/track_plan, history, work_left, cancellations, switch_lines, solutions | Only claims and proofs: about the rails, a whole run, why it ends, what a cancellation or a switch line never does, and what solves a drill |
| rules/waits, reasons, story | Why a signal is red, which trains are held and what has just happened, as data and in words |
| rules/drills, goals, progress, timeline, forecast | The exercises, reading a run back, and trying a line before it's added |
| session, selection, saved, commands | The page's state and keys |
| diagram/, views/ | The drawing, and the panels round it |

The page uses Stet's look, icons, sortable, zoomable, data_table, undo, tabs, menus, dialog, toasts, tooltips and shortcuts. It leaves out panes, since the cards grow with their contents and stack on a phone. It leaves out data_table for the log, which is a list of sentences whose order is its meaning.
