# Why the Signal Stays Red

A page for trainee controllers on Mumbai's suburban railway. It steps the interlocking of a made-up junction through checking, setting, locking, clearing and releasing each route, and shows exactly what's holding a train. It runs in the browser, with no server.

It's written in Stet, whose pages are experimental. It has been tried only in Chromium.

    stet run --watch    # serves it at http://127.0.0.1:8080
    stet test           # some of the page tests need Chromium
    stet prove
    stet release        # writes the site to site/dist

## Using it

Pick a drill. There are six puzzles, and a free play with six trains.

- **Click a signal** to list everything that it's waiting for. What's blocking its route comes first, in red, and is boxed on the diagram. A switch that has to move, and whose section has no train, failed detector or lock, comes after that in blue, with no box. Each group is in the order that a train meets them. Where the trouble comes from another signal, "Ask" follows the trail there.
- **Play, step or rewind** with the buttons, the slider, or the keys P, N, B and R.
- **Drag, add or remove lines** in the list of requests and movements. If that changes the past, the page rewinds to just before the first difference.
- **Click a stretch of track** to fail or repair its detector, as the next step.

The browser remembers each drill's list, and which drills are solved. If two tabs change the same drill, the later change wins.

## What "held" means

A train that's standing at a red signal is held if it has been told to move. It's also held, told or not, at any step at which the route that this signal is serving has a train, a failed detector or a lock in its way. A switch that only has yet to move doesn't count, and nor does a signal with no route asked of it. A signal serves the route that's locked for its next train, or else its oldest request.

The lanes, their totals, the train's tag on the diagram, the signal's explanation and the goals all use this one meaning. Held or not, a train passes a signal only when it's told to.

## The rules

These are proved, for every order of requests, movements and detector failures.

- No section is ever locked for two routes at once.
- A switch never moves while it's locked, while a train is on it, or while its detector has failed.
- A signal is clear only while its whole route is set, locked and empty, with no failed detector.
- Two trains are never on the same section, though a driver obeys nothing but signals.
- A running train's route stays locked under it and ahead of it, with its switches lying the right way.
- The obstacles that are found for a route are exactly the trains, failed detectors, other locks and wrongly lying switches on it. A free route can be locked, and a locked one cleared, just when there are none.
- The route that's explained for a red signal is the one that it's serving. Which of its requests is the oldest is only tested.
- At any one step, a train is found to be held just when it is, in the meaning above.
- The step that's chosen next never takes a train past a signal unless it has a movement waiting.
- The diamond is never solved by a run in which the Panvel local is on the diamond, bound for the harbour line, before the CSMT fast has been on it.

The proofs take the route table in `layout.stet` as given. That its routes match the track in the drawing is only tested. So are these:

- Routes do get set and released, in the order below, and every run comes to an end.
- The page puts a route's obstacles into the right words, order and colours, and leaves none out.
- The diagram, the list, the train lanes, the route table and the goals show what the run holds.
- Each goal is missed at the right step, and says why.
- Every drill can be solved, and none is solved as it's given.

## What was decided

The brief leaves these open. The owner has confirmed three of them: a signal clears again by itself after a repair, a platform stays locked until its train leaves, and there are no overlaps, flank protection or cancelling.

- A step is one event. A fault that's due comes first, then the interlocking's work, and then the trains, which take turns. The next line is read once all of those have settled. Steps aren't seconds.
- A request that fails its check waits, and is taken up as soon as it can pass. One signal's requests are served in order, but another signal's may overtake them.
- A route belongs to no train. Whichever train is at the signal takes it, even to the wrong line.
- A movement takes a train past one signal, and waits for as long as that's red.
- Sections unlock in order, each once it reads empty behind the train. So a platform stays locked until its train leaves, and a failed detector keeps the rest of the route locked.
- A failure in a clear route puts the signal back to red and keeps the route locked. The signal clears again by itself after the repair.
- A fault keeps its step when the list is reordered. If the run ends sooner, it happens at the end.
- "CSMT fast is first over the diamond" is met from the step at which that train passes S2. It's missed if, before then, XT is locked for another signal's route, even one that no train takes, or if the run ends with neither.
- A run with no lines and no faults isn't judged. A drill keeps its tick once it has been solved, whatever becomes of its list or its goals.
- There are no overlaps, flank protection or cancelling of routes. This teaches the idea, and isn't any railway's rule book.

## The code

| In site/src | What it has |
|-|-|
| rules/layout, interlocking, trains, railway | The junction, and the safety rules with their claims |
| rules/plan, frame, run | Turning a list into a run of steps |
| rules/waits, reasons, story | Why a signal is red, which trains are held and what has just happened, as data and in words |
| rules/drills, goals, progress, timeline | The exercises, and reading a run back |
| session, selection, saved, commands | The page's state and keys |
| diagram/, views/ | The drawing, and the panels round it |

The page uses Stet's look, icons, sortable, zoomable, data_table, undo, tabs, menus, dialog, toasts, tooltips and shortcuts. It leaves out panes, since the cards grow with their contents and stack on a phone. It leaves out data_table for the log, which is a list of sentences whose order is its meaning.
