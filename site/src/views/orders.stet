// The list of requests, movements, cancellations and switch lines, which the trainee can rearrange.
import icons { Icon }
import extra/sortable { Sortable }
import widgets/dialog
import widgets/menus { Menu, MenuItem }
import ../rules/layout { Lie, Route, Switch }
import ../rules/plan { Line }
import ../rules/progress { line_state, step_reading }
import ../session

pub view Orders() {
  <section class="card orders" aria-label="List">
    <header>
      <h2>"The list"</h2>
      <button class="ghost small" disabled={not session.can_undo} on.click={session.undo_change()}>
        <Icon name={icons.undo_2}/>
        "Undo"
      </button>
      <button class="ghost small" disabled={not session.is_changed} on.click={ask_to_reset()}>
        "Reset"
      </button>
    </header>
    if session.plan.lines.is_empty() {
      <p class="muted">"The list is empty. Request a route, and then move a train over it."</p>
    } else {
      <p class="muted">"It's read from the top. Drag a line to reorder it."</p>
    }
    <Sortable
      items={session.plan.lines}
      id={line => line.id}
      name={line => line.order.label()}
      label="Requests, movements, cancellations and switch lines"
      on.move={session.reorder(value)}
    >
      view row(line) { <Row line={line}/> }
    </Sortable>
    <Additions/>
  </section>
}

action ask_to_reset() {
  skip if running

  is_agreed = await dialog.confirm(
    "Reset {session.drill.title}?",
    detail: "Its lines and faults will be replaced, and the drill will be as it was given.",
    accept: "Replace the list",
    decline: "Keep the list",
    is_destructive: true,
  )
  if is_agreed { session.reset() }
}

view Row(line: Line) {
  index = session.plan.lines.find(line) else return
  state = line_state(session.frames[..session.step + 1], session.plan, index)
  step = step_reading(session.frames, index)

  <div class="line" data-state={state.name} class.next={index == session.now.lines_read}>
    <span class="order">
      match line.order {
        :request(route) => { <small>"Request "</small>{route.label()} }
        :move(train) => { <small>"Move "</small>{train.label} }
        :cancel(route) => { <small>"Cancel "</small>{route.label()} }
        :switch(switch, lie) => { <small>"Switch "</small>"{switch.number} to {lie.name}" }
      }
    </span>
    match state {
      :unread => if index == session.now.lines_read { <span class="badge">"next"</span> }
      :waiting => <span class="badge danger">"waiting"</span>
      :train_left => <span class="badge">"train has left"</span>
      :withdrawn => <span class="badge">"withdrawn"</span>
      :no_effect => <span class="badge">"no effect"</span>
      :done => <span class="tick" role="img" aria-label="done"><Icon name={icons.check}/></span>
    }
    <button
      class="ghost small at number"
      aria-label="Go to line {index + 1}"
      on.click={session.go_to(step)}
    >
      "step {step}"
    </button>
    <button
      class="ghost small icon"
      aria-label="Remove line {index + 1}"
      on.click={session.remove_line(line.id)}
    >
      <Icon name={icons.x}/>
    </button>
  </div>
}

view Additions() {
  <div class="additions">
    <Menu class="small" aria-label="Add a request">
      view label() { <Icon name={icons.plus}/>"Request" }
      for route in Route.all key route {
        <MenuItem on.click={session.add_line(:request(route))}>{route.label()}</MenuItem>
      }
    </Menu>
    <Menu class="small" aria-label="Add a movement">
      view label() { <Icon name={icons.plus}/>"Move" }
      for train in session.frames[0].railway.trains() key train {
        <MenuItem on.click={session.add_line(:move(train))}>{train.label}</MenuItem>
      }
    </Menu>
    <Menu class="small" aria-label="Add a cancellation">
      view label() { <Icon name={icons.plus}/>"Cancel" }
      for route in Route.all key route {
        <MenuItem on.click={session.add_line(:cancel(route))}>{route.label()}</MenuItem>
      }
    </Menu>
    <Menu class="small" aria-label="Add a switch line">
      view label() { <Icon name={icons.plus}/>"Switch" }
      for switch in Switch.all key switch {
        for lie in Lie.all key lie {
          <MenuItem on.click={session.add_line(:switch(switch, lie))}>
            "{switch.number} to {lie.name}"
          </MenuItem>
        }
      }
    </Menu>
    <small class="muted">"goes in as line {session.insertion_point + 1}"</small>
  </div>
}
