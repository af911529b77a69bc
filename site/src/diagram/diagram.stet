// The panel that shows the junction at the current step.
import ../rules/layout { Route, Section, Signal, Switch }
import ../rules/trains { Train }
import ../rules/waits { aspect, signal_holding }
import ../rules/words { time_left }
import ../selection
import ../session
import ./geometry { height, is_down, joined, path, stretches, width }
import ./labels { signal_point, timer_point }
import ./lights { Light }
import ./motion { Car, cars }
import ./track { Blade, Track }

pub view Diagram() {
  <svg class="diagram" viewBox="0 0 {width} {height}" role="group" aria-label="Track diagram">
    <Scenery/>
    if selection.awaited is some(route) {
      <path class="awaited" d={path(joined(stretches(route)[1..]))}/>
    }
    for section in Section.all key section { <Track section={section}/> }
    for switch in Switch.all key switch { <Blade switch={switch}/> }
    for train in Train.all key train { <Rake train={train}/> }
    for signal in Signal.all key signal { <SignalHead signal={signal}/> }
    for route in Route.all key route { <Timer route={route}/> }
    <Legend/>
  </svg>
}

view Scenery() {
  <g class="scenery" aria-hidden="true">
    <rect class="platform" x="296" y="72" width="208" height="46" rx="5"/>
    <rect class="platform" x="296" y="212" width="208" height="46" rx="5"/>
    <rect class="board" x="872" y="22" width="244" height="36" rx="4"/>
    <text class="station" x="994" y="46">"GULMOHAR JUNCTION"</text>
    <text class="east" x="1126" y="110">"Main to Kalyan →"</text>
    <text class="east" x="1126" y="265">"Harbour to Panvel →"</text>
    <text x="14" y="250">"← City, to CSMT"</text>
  </g>
}

view SignalHead(signal: Signal) {
  live at = signal_point(signal)
  live shown = aspect(session.now.railway.interlocking, signal)

  // The lamp is at the end that's nearer the joint.
  live side = if is_down(signal.berth) { 1 } else { -1 }

  <g
    class="signal"
    data-aspect={@shown.name}
    transform="translate({@at.x} {@at.y})"
    role="button"
    tabindex="0"
    aria-label="Signal {signal.label}, {@shown.name}"
    aria-pressed={selection.subject == :signal(signal)}
    on.click={selection.select(:signal(signal))}
    on.keydown.enter={selection.select(:signal(signal))}
    on.keydown.space.prevent={selection.select(:signal(signal))}
  >
    <path class="post" d="M {28 * @side} 0 h {4 * @side} v {17 * @side}"/>
    <rect x="-28" y="-13" width="56" height="26" rx="13"/>
    <circle class="lamp" cx={14 * @side} r="8.5"/>
    <text x={-10 * @side} y="5">{signal.label}</text>
  </g>
}

// A route that's timing holds its signal's first section, so a signal never has two of these.
view Timer(route: Route) {
  live interlocking = session.now.railway.interlocking
  live at = timer_point(route.signal)

  if @interlocking.steps_left(route) > 0 {
    <g
      class="timer"
      transform="translate({@at.x} {@at.y})"
      role="img"
      aria-label="{route.label()} is cancelled, with {time_left(@interlocking, route)}"
    >
      <rect x="-10" y="-11" width="20" height="22" rx="5"/>
      <text y="5.5">"{@interlocking.steps_left(route)}"</text>
    </g>
  }
}

view Rake(train: Train) {
  live place = session.now.railway.place(train)
  live shown = if session.now.event is :advanced(moved, from) and moved == train {
    cars(from, @place, session.glide_fraction)
  } else {
    cars(@place, @place, 1.0)
  }

  if @shown is [rear, middle, front] {
    // The name goes on the driver's right, away from the signals.
    angle = middle.degrees.to_radians()
    (x, y) = (middle.center.x - 76.0 * angle.sin(), middle.center.y + 22.0 * angle.cos())
    <g class="train" data-train={train.name}>
      <Coach car={rear}/>
      <Coach car={middle}/>
      <Coach car={front} has_cab={true}/>
      <g
        class="tag"
        class.held={signal_holding(session.now, train) is not none}
        transform="translate({x.to_fixed(1)} {y.to_fixed(1)})"
      >
        <rect x="-52" y="-9.5" width="104" height="19" rx="9.5"/>
        <text y="4.5">{train.label}</text>
      </g>
    </g>
  }
}

view Coach(car: Car, has_cab: Bool = false) {
  <g transform="translate({car.center.x.to_fixed(1)} {car.center.y.to_fixed(1)}) rotate({car.degrees.to_fixed(1)})">
    <rect class="body" x="-18" y="-9" width="36" height="18" rx="3.5"/>
    <path class="stripe" d="M -18 0 h 36"/>
    if has_cab { <path class="cab" d="M 10 -9 h 3 a 8 9 0 0 1 0 18 h -3 z"/> }
  </g>
}

view Legend() {
  <g class="legend" aria-hidden="true">
    for i, light in Light.all key light {
      <g transform="translate({16 + 140 * (i % 3)} {350 + 26 * (i / 3)})">
        <path class="rail" data-light={light.name} d="M 0 0 h 28"/>
        <text x="37" y="4.5">{light.label}</text>
      </g>
    }
    <g transform="translate(456 350)">
      <rect class="timer-key" x="6" y="-9" width="16" height="18" rx="4"/>
      <text x="37" y="4.5">"Steps left of a time release"</text>
    </g>
    <g transform="translate(456 376)">
      <path class="awaited" d="M 0 0 h 28"/>
      <text x="37" y="4.5">"Awaited route"</text>
    </g>
  </g>
}
