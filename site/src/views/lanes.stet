// A lane for each train, which shows when it's held and when it runs, over the whole run.
import ../rules/goals { exit_taken }
import ../rules/layout { Route, Section }
import ../rules/timeline { Span, activity, spans, steps_held }
import ../rules/trains { Train }
import ../rules/waits { signal_holding }
import ../rules/words { destination }
import ../session

pub view Lanes() {
  <div class="lanes">
    <header>
      <h3>"Trains, over the whole run"</h3>
      <span class="key" data-activity="held">"held"</span>
      <span class="key" data-activity="running">"running"</span>
    </header>
    for train in session.frames[0].railway.trains() key train { <Lane train={train}/> }
  </div>
}

view Lane(train: Train) {
  <div class="lane" data-lane={train.name}>
    <div class="who"><strong>{train.label}</strong><small>{whereabouts(train)}</small></div>
    <div class="bar">
      for span in spans(session.frames, train) key span.from {
        if span.activity != :gone { <SpanButton train={train} span={span}/> }
      }
      <span class="playhead" style.left="{percent(F64(session.step) + 0.5)}%"></span>
    </div>
    <small class="total number">{total(train)}</small>
    <small class="booked">"Booked: {line_name(train.exit)}, to {destination(train.exit)}"</small>
  </div>
}

view SpanButton(train: Train, span: Span) {
  live words = "{train.label} is {span.activity.name} from step {span.from}"

  <button
    class="plain"
    data-activity={span.activity.name}
    style.left="{percent(F64(span.from))}%"
    style.width="{percent(F64(span.to - span.from))}%"
    aria-label={@words}
    data-tip={@words}
    on.click={session.go_to(span.from)}
  ></button>
}

// The line that leaves by this section, as the routes and the diagram name it.
fn line_name(exit: Section) -> Str {
  Route.all.first_where(route => route.end() == exit)?.to else panic("no route leads there")
}

fn percent(steps: F64) -> F64 { 100.0 * steps / F64(session.frames.size) }

fn total(train: Train) -> Text {
  if activity(session.frames[session.last_step], train) == :held { return "held for good" }
  held = steps_held(session.frames, train)
  if held == 0 { "not held" } else { "held {held.with_noun("step", "steps")}" }
}

// Where the train is at the step that's on show.
fn whereabouts(train: Train) -> Text {
  if exit_taken(session.frames[..session.step + 1], train) is some(exit) {
    return "gone to {destination(exit)}"
  }

  signal = session.now.railway.place(train).signal() else return "running"
  "{if signal_holding(session.now, train) is none { "at" } else { "held at" }} {signal.label}"
}
