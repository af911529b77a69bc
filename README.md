# Why the Signal Stays Red

This is a page for trainee controllers on Mumbai's suburban railway. An interlocking is the logic that prevents conflicting train movements. The page steps the interlocking of a made-up junction through checking, setting, locking, clearing and releasing each route, and shows exactly what's holding a train. It has seven puzzles, called drills, and a free play with six trains.

It teaches the idea, and isn't any railway's rule book, so it has no overlaps or flank protection.

## Starting it

The page runs in the browser, with no server. It's written in Stet, whose pages are experimental.

    stet run --watch    # serves it at http://127.0.0.1:8080
    stet test           # some of the page tests need Chromium
    stet prove
    stet release        # writes the site to site/dist

It has been tried only in Chromium. It's made for windows at least 360 px wide, and a narrower one cuts off the player. It isn't made for forced colours, in which the lanes don't show when a train is held.

## Solving a first drill

1. Open the page. On a first visit it shows **The diamond** at step 8, where the CSMT fast is held at signal S2.
2. Read "Why S2 is red", under the diagram. Its first reason is "XT is locked for S5 → Harbour". XT is the diamond crossing, and the Panvel local's route was asked for first.
3. In the list, drag line 2, "Request S2 → PF4", above line 1. The page rewinds to step 0.
4. Press **Play**. The CSMT fast now crosses first, and at step 44 the page says "Solved."

You can play, step or rewind with the buttons, the slider, or the keys P, N, B and R. Click any signal to list what it's waiting for, or any stretch of track for its report.

## What is proved, and what is only tested

The rules below are grouped by subject. Those under **Proved** hold for every order of requests, movements, cancellations, switch lines and detector failures. The others are only tested.

The proofs are about what happens in a run, and the facts that are worked out from it. They include the safety rules, that every run ends, and what a run has to do to solve a drill. Working out a run, telling its steps, listing a route's reasons and judging a goal are also proved never to panic. The route table is proved to follow a second table of the rails, which is written by hand. The helpers that the code shares with the safety claims, such as `holds`, `needs` and `covers`, have claims of their own.

The words and pictures that the page makes of those facts are only tested. So are rewinding, editing and saving a list, apart from Reset's question and removing a fault. That the page asks only for a step that's in the run is checked as it runs.

The proofs assume that a detector never fails unnoticed, and don't cover running out of memory. They take as given where each switch and signal stands, each train's booked line, and each drill's trains and goals.

## The railway's rules

### Steps

A run works through a list of lines and a list of detector faults. Each step is one event, and isn't a second.

**Proved**

- A fault that's due comes first, then the interlocking's work, and then the trains, which take turns. The next line is read once all of those have settled, and lines are read in order.
- A "Time" step passes just when a route's time release is running and none of those can happen.
- Every run comes to an end. By then, every line and fault has been read, every time release has run out, and nothing more can be done. Any route that's still waiting to be locked, cleared or released has a train, a failed detector or a lock in its way, or is queued behind one that has.

### Routes and signals

A request that fails its check waits, and is taken up as soon as it can pass. Another signal's requests may overtake it. A signal *serves* the route that's locked for its next train, or else its oldest request.

**Proved**

- No section is ever locked for two routes at once.
- A switch never moves while it's locked, while a train is on it, or while its detector has failed.
- A signal is clear only while its whole route is set, locked and empty, with no failed detector. It's green just when the next one is clear too, or there's none, and otherwise it's yellow.
- One signal's routes are locked in the order that they were requested, and none is locked without a request.
- A route has its Set steps, and is locked, only after its check has passed in a step of its own, and while nothing is in its way. It has no Set step for a switch that already lies right.
- A route's locks go only behind a train that has passed its signal, or once it's cancelled and has no steps left. They go in order, each once its section has no train or failed detector. So a platform stays locked until its train leaves, and a failed detector keeps the rest of the route locked.

### Trains

A route belongs to no train. Whichever train is at the signal takes it, even to the wrong line. A movement takes a train past one signal, and waits for as long as that's red. One that's never used affects no goal.

A train that's standing at a red signal is *held* if it has been told to move. It's also held, told or not, at any step at which the route that this signal is serving has a train, a failed detector or a lock in its way. A switch that only has yet to move doesn't count, and nor does a signal with no route asked of it. The lanes, their totals, the train's tag on the diagram, the signal's explanation and the goals all use this one meaning.

**Proved**

- Each of a drill's trains is there at the start, unless another is standing in its place.
- Two trains are never on the same section, though a driver obeys nothing but signals. A working detector shows a train just where there is one.
- A train passes only a clear signal, and then follows that route to its end. The route stays locked under it and ahead of it, and each switch there leads it on along the rails.
- Each signal that a train passes uses up exactly one of the movements that have been read for it. So, held or not, it never passes one without being told to.
- A train counts as held just when it is, in the meaning above. Its total is the number of those steps.

### Cancelling a route

A line such as "Cancel S5 → Main" comes from the list's menu, or from the explanation of the signal that's clear for that route or serving it. When it's read, the first of these applies, and the log says which.

1. If the route is locked, not yet cancelled, and no train has entered it, it's cancelled, and its signal is red from that step.
2. If the route has waiting requests, the oldest is dropped, and its line is marked "withdrawn".
3. Otherwise the Cancel is marked "no effect", and isn't kept for later.

A line is read only once the trains have settled, so a Cancel can't stop a train that has been told to move and whose signal is clear.

A signal's *approach* is the section where trains stand at it. While another signal is clear into that section, it includes that signal's approach too. So cancelling S1 first takes its train out of S5's approach, as does a failure that puts S1 back, and S5's route can then unlock with no wait.

A signal doesn't serve a cancelled route, and a new request for that route waits until it's wholly unlocked. Any steps left of its time release show beside the signal.

**Proved**

- The route is cancelled in case 1 and the request is dropped in case 2, and nothing else cancels a route or drops a request. The marks and the log's words are only tested.
- A cancelled route never clears on that lock again, even after a repair. No train is ever on a section that's locked for it.
- If its approach has a train or a failed detector when it's cancelled, its *time release* starts at 8, and otherwise there's none. Every step of any kind takes one off, and nothing else shortens or restarts it. The route keeps every lock for those 8 full steps. Then, or at once if the approach was empty, its sections unlock as they do behind a train.
- If a train is standing at a clear signal, and stays there, that route keeps every lock for at least the next 9 steps.
- The step that reads a Cancel takes no lock from any route, and leaves one that a train has entered as it was.

### Moving a switch by hand

A line such as "Switch 103 to reverse" comes from the list's menu, or from the report of the switch's section. The report's button offers the way that the switch isn't lying at the step shown. The line needs no request and no check step.

If the switch moves, the log says that the controller moved it, and the line gets its tick at once. Otherwise the line is marked "no effect", and the log says why. If the switch already lies that way and also can't move, the log says only that it already lies that way. The switch isn't held where it's put, so a later route moves it if it needs it the other way.

**Proved**

- In the step that reads the line, the switch goes to the way that's asked for if its section has no train, failed detector or lock, not even a cancelled route's. Otherwise it stays. So it never moves under a train or on the rest of a running train's route, or in a route that's locked, clear or in its time release.
- A switch moves only then, or in a route's Set step. So a line isn't kept for later.
- That step moves no other switch and no train, and changes no lock, signal or detector.

### Detector faults

A section's report has a button that fails or repairs its detector. A failed detector counts as occupied.

- A new fault is the very next step, and leaves the past alone. It replaces that detector's later failures and repairs, so that they still alternate.
- Dead detector has the one exception. While PF3's failure is at step 1, failing another detector from step 0 does just what it does from step 1. It fails as step 2, which the page then shows. So no other detector's fault moves PF3's failure.
- A fault falls due at the step that it's set for, and keeps that step when the list is reordered. If the run would end sooner, it comes early, at the end and after any Time steps. The page shows the step at which it plays, and not the one that it keeps, so it can move when a line is added.
- Adding a fault pins those before it to the steps that they're shown at, and moves on any later one whose step it takes. That one doesn't go back when the new fault is removed.
- When removing a fault takes another with it, a notice names that one by the step that was shown for it. One Undo brings both back.
- A signal that a failure has put back clears again by itself after the repair.

**Proved**

- A failure in a clear route puts its signal back to red, and the route stays locked. Nothing else turns a signal red, but a train that passes it or a Cancel.
- Removing a fault takes that detector's next one too, if there is one, and no other fault or line. The rest stay as they were set, and if a detector's failures and repairs alternated, they still do.

## The page's rules

### Explanations

- A signal lists what's blocking its route first, in red, and those sections are boxed on the diagram. A switch that has to move, and whose section has no train, failed detector or lock, comes after that in blue, with no box. Each group is in the order that a train meets them, and no obstacle is left out. Where the trouble comes from another signal, "Ask" follows the trail there.
- A lock's words, in a signal's list and in a section's report, name every failed detector on that lock's route that's keeping the section locked. One further on, which keeps that route's train at its platform, is named by that train's own signal, which "Ask" leads to.
- If the lock's route is awaiting its train, the words name every failed detector on it. If one is in that section or an earlier one, they add that a Cancel can't free the section until it's repaired. That's tested against real Cancels, for every route with every set of its detectors failed.

**Proved**

- The obstacles that are found for a route are exactly the trains, failed detectors, other locks and wrongly lying switches on it. A free route can be locked, and a locked one cleared, just when there are none.
- The route that's explained for a red signal is the one that it's serving, and its other requests are the ones listed as queued, in order.
- The route that's named for a clear signal is the one that's clear. A signal that's named as put back by a failure really was.

### The diagram and the panels

- The diagram, the list, the log, the explanations, the section reports, the train lanes, the route table and the goals show what's in the run. Track is lit whenever it's occupied, failed, checked, locked or clear.
- The routes match the track in the drawing, and each section's name is nearer its own track than any other.
- The top bar is one row at 1,280 px, with or without ticks on its tabs.

**Proved**

- A section is lit as "Checked" only if a signal's explanation shows a route over it as checked, with nothing in its way.

### The list

- Lines can be dragged, added and removed. If that changes the past, the page rewinds to just before the first difference.
- A new line goes before all of the unread lines, as the note by the buttons says, but lines that are added in a row keep their order. An Undo, a removal, a drag or a fault ends the row.
- A line that's added at or after a Time step is read in place of the first of them, and the page rewinds to there. So the only way to wait out a time release is to fill it with other lines or faults.
- Each line has a mark, such as its tick, "waiting", "withdrawn" or "no effect". A movement that has been read and not used is marked "train has left" once its train has left the junction. The marks are tested against a model that marks the lines off one event at a time.
- A signal's Cancel button and a switch's button always add a line, since things may have changed by the time that it's read. A Cancel of that route that's still to be read is pointed out beside the button.
- Either button has a note just when its line would be marked "no effect". The note gives the step at which that line would be read, which may be before or after the step shown, and the cause that the log would give.

**Proved**

- No movement is marked "waiting" once its train has left.
- A line that's tried for a button gets a warning just when it's a Cancel that would change neither its route nor the requests, or a switch line that would leave its switch as it lay. The warning has the step that reads the line. That the page tries the very line that a press would add is only tested.

### Goals

A missed goal says why. If a route was put back and then cancelled, and the Kalyan fast later passes that signal on a new lock, for either of its routes, the goal names the cancelled route and the step of that Cancel. Of several, it names the one that was cancelled first. A second judge tests these words, and the step that they show from, on every list that's one changed line or one added failure from a drill's given list or its solution, and on some 3,900 lists for Back to red that mix failures with Cancels and new requests.

**Proved**

- Each goal is met just when the run does what it asks. It's missed from the step that rules it out, or else at the end.
- A run with no lines and no faults isn't judged, but an empty list with a fault is.
- "Never held" is met once the train has left the junction.
- "Stays failed throughout" counts from step 1, and is met only at the end.
- "CSMT fast is first over the diamond" is met from the step at which that train passes S2. It's missed if, before then, XT is locked for another signal's route, even one that no train takes.
- "A failure puts a clear signal back to red" isn't met by a cancellation.
- "Kalyan fast passes that signal after the repair" is met from the step at which it passes a signal that a failure has put back since that route was locked.
- "Kalyan fast is diverted to platform 1" is met from the step at which it passes S1 for PF1, if S1 → PF2 was cancelled earlier while it was locked.

### Drills

Every drill can be solved, and none is solved as it's given. Each change of one line that solves a drill is listed in a test. Change of platform can be solved without its failure.

A drill's tab keeps its tick once it has been solved, whatever becomes of its list or its goals. That goes even for a tick that a false solution earned.

**Proved**

- A drill is solved just when all of its goals are met, and it has at least one line or fault.
- No drill is solved with a train left behind, or sent down the wrong line.
- The diamond is never solved by a run in which the Panvel local is on the diamond, bound for the harbour line, before the CSMT fast has been on it.
- Dead detector is never solved with a train in platform 3.
- Back to red is never solved unless a failure put a signal back ahead of the Kalyan fast, and that detector was repaired before the train passed it.
- Change of platform is never solved unless a Cancel took back S1 → PF2 while it was locked, and the Kalyan fast then ran towards platform 1.

### Undo and Reset

- Undo takes back the last change to the drill that's open, even a Reset, and never changes another drill's list. Each drill keeps its own steps until the page is reloaded or closed. There's no Redo.
- Reset puts back the drill's lines and faults as they were given. Its question names the drill. Keeping the list is the default, and changes nothing.

**Proved**

- Nothing on the page calls Reset until a question has been answered with a yes.

### Saved work, and other tabs

- The browser remembers each drill's list, and which drills are solved.
- If two tabs have the same drill open, each follows the other's changes. When one tab changes a drill, the other drops its Undo steps for that drill alone, whether or not it's open there. So Undo doesn't erase another tab's change.
- A change or an Undo in a tab that hadn't yet heard of the other's isn't made. The tab shows the newer list, and says so.
- Two tabs that save within a few milliseconds of each other can lose one change, since the browser has no lock on its storage.
- A list that was saved with its faults out of order plays as it did. It opens with each pinned to the step where it plays.
- Saved work that can't be read opens as a fresh start, with no notice. At the next save, a copy of it is kept in the browser, under the key "why-the-signal-stays-red.unread". The page has no way to open that copy.
- An older build needn't read work that a newer one has saved.

## The code

| In site/src | What it has |
|-|-|
| rules/layout, interlocking, trains, railway | The junction, and the safety rules with their claims |
| rules/plan, faults | The trainee's lines and faults, and editing them |
| rules/frame, run | Turning a plan into a run of steps |
| rules/progress, timeline, forecast | Reading a run back, and trying a line before it's added |
| rules/waits | Why a signal is red, and which trains are held, as data |
| rules/reasons, story, words | The words for a route's obstacles, the words for a step, and the phrases that they share |
| rules/drills, goals | The exercises, and judging a run |
| claims/steps, queues, settled, work_left | What the claims about a run are made of: one step's rules, the waiting requests and movements, what "settled" means, and why a run ends |
| claims/track_plan, cancellations, switch_lines, solutions | The claims about the rails, what a Cancel or a switch line never does, and what solves a drill |
| session, session/ | The open drill and the step on show, with parts for editing, Undo, other tabs and playback |
| saved, selection, commands | What the browser keeps, the chosen signal or section, and the keys |
| app, diagram/, views/ | The page's frame, the drawing, and the panels round it |

Nothing in claims/ runs, and a claim about one function or type stays beside it. A spec function or a test's model stays separate from the code that it checks, however alike they look.

A file's tests are in the .tests file of the same name. The helpers that tests share are in helpers.tests, rules/helpers.tests and rules/edits.tests, and the model of the goals is in rules/second_judge.tests.

The page uses Stet's look, icons, sortable, zoomable, data_table, undo, tabs, menus, dialog, toasts, tooltips and shortcuts. It leaves out panes, since the cards grow with their contents and stack on a phone. It leaves out data_table for the log, which is a list of sentences whose order is its meaning.
