// Everything that a signal is waiting for.
import icons { Icon }
import ../rules/layout { Route, Signal }
import ../rules/progress { step_of_next }
import ../rules/reasons { Reason, lock_detail, reasons }
import ../rules/waits { Phase, aspect, queued, signal_holding, status }
import ../rules/words { listed }
import ../selection
import ../session
import ./forecast { Forecast }

pub view Why(signal: Signal) {
  live shown = aspect(session.now.railway.interlocking, signal)
  live queue = queued(session.now, signal).map(route => route.label())

  <div class="why">
    <hgroup>
      <h2>"Why {signal.label} is {@shown.name}"</h2>
      <p>"{signal.title}. {train_note(signal)}"</p>
    </hgroup>
    for route in signal.routes() key route {
      if session.now.railway.interlocking.stage(route) is :cancelled(_) {
        <p class="cancelled">
          <strong>"{route.label()} is cancelled. "</strong>
          {lock_detail(session.now, route, [route.end()])}
        </p>
      }
    }
    match status(session.now, signal) {
      :unrequested => <Unrequested signal={signal}/>
      :waiting(route, next) => <Waiting route={route} next={next}/>
      :clear(route) => {
        <Phases route={route} next={none}/>
        <p class="verdict">
          "The whole route is set, locked and empty."
          if @shown == :yellow { " Yellow warns the driver that the next signal is red." }
        </p>
      }
    }
    if status(session.now, signal) is :waiting(route, _) | :clear(route) {
      <CancelButton route={route}/>
    }
    if not @queue.is_empty() {
      <p class="queue muted">
        "Queued behind it: {listed(@queue)}. A signal serves its requests in order."
      </p>
    }
  </div>
}

fn train_note(signal: Signal) -> Text {
  railway = session.now.railway
  train = railway.train_on(signal.berth) else return "No train is here."
  if railway.place(train).signal() != signal { return "{train.label} is on the move." }
  if signal_holding(session.now, train) is not none { return "{train.label} is being held here." }
  if session.now.movements.has(train) { return "{train.label} is about to leave." }
  "{train.label} is here, and hasn't been told to move."
}

view Waiting(route: Route, next: Phase) {
  live found = reasons(session.now, route)

  <Phases route={route} next={next}/>
  if @found.is_empty() {
    <p class="verdict">
      "Nothing on the track is in the way. The interlocking has yet to {phases_to_come(next)}."
    </p>
  } else {
    <Reasons reasons={@found}/>
  }
}

table phases_to_come(next: Phase) -> Str {
  :check        => "check the route, lock it and clear the signal"
  :set or :lock => "lock the route and clear the signal"
  :clear        => "clear the signal"
}

view Unrequested(signal: Signal) {
  <p class="verdict">
    "It's waiting for a request. A signal stays red until a route is asked of it."
  </p>
  for route in signal.routes() key route {
    found = reasons(session.now, route)
    <div class="option">
      <h3>
        {route.label()}
        <small>
          if found.is_empty() { " has nothing in its way" } else { " would also wait for:" }
        </small>
      </h3>
      <RequestButton route={route}/>
    </div>
    if not found.is_empty() { <Reasons reasons={found}/> }
  }
}

// A request that's still to be read is pointed out, so that it isn't added twice.
view RequestButton(route: Route) {
  live due = step_of_next(session.frames, session.step, :request(route))

  if @due is some(step) {
    <button class="small" on.click={session.go_to(step)}>
      "Requested at step {step}"<Icon name={icons.chevron_right}/>
    </button>
  } else {
    <button
      class="small"
      aria-label="Add a request for {route.label()}"
      on.click={session.add_line(:request(route))}
    >
      "Add a request"
    </button>
  }
}

// A Cancel that's still to be read may be for a later lock, so it doesn't stand in for this button.
view CancelButton(route: Route) {
  live due = step_of_next(session.frames, session.step, :cancel(route))

  <div class="cancel">
    <button class="small" on.click={session.add_line(:cancel(route))}>
      "Add a cancellation for {route.label()}"
    </button>
    if @due is some(step) {
      <button class="ghost small" on.click={session.go_to(step)}>
        "There's one at step {step}"<Icon name={icons.chevron_right}/>
      </button>
    }
    <Forecast order={:cancel(route)}/>
  </div>
}

// The four things that the interlocking does for a request. With no `next`, they're all done.
view Phases(route: Route, next: Phase?) {
  <div class="progress">
    <h3>{route.label()}</h3>
    <ol class="phases">
      for phase in Phase.all key phase {
        is_done = if next is some(due) { Int(phase) < Int(due) } else { true }
        <li class.done={is_done} aria-current={if next == phase { "step" } else { "false" }}>
          if is_done { <Icon name={icons.check}/> }
          {phase.name}
        </li>
      }
    </ol>
  </div>
}

view Reasons(reasons: [Reason]) {
  <ul class="reasons">
    for reason in reasons key reason.text {
      <li class.calm={reason.is_free_switch}>
        match reason.obstacle {
          :occupied(_) => <Icon name={icons.train_front}/>
          :failed(_) => <Icon name={icons.triangle_alert}/>
          :locked(_, _) => <Icon name={icons.lock}/>
          :wrong_lie(_, _) => <Icon name={icons.split}/>
        }
        <div><strong>{reason.text}</strong><small>{reason.detail}</small></div>
        if reason.obstacle is :failed(section) {
          <button class="small" on.click={session.toggle_detector(section)}>
            "Repair {section.label}"
          </button>
        }
        if reason.lead is some(signal) and selection.subject != :signal(signal) {
          <button class="small" on.click={selection.select(:signal(signal))}>
            "Ask {signal.label}"
          </button>
        }
      </li>
    }
  </ul>
}
