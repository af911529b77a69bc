// What the interlocking knows about one section, with the buttons for its detector and its switch.
import icons { Icon }
import ../rules/layout { Lie, Section, Switch }
import ../rules/reasons { holder_name, immobility, lock_detail }
import ../session
import ./forecast { Forecast }

pub view SectionReport(section: Section) {
  live interlocking = session.now.railway.interlocking
  live has_failed = @interlocking.has_failed(section)

  <div class="report">
    <header>
      <h2>"{section.label}: {section.title}"</h2>
      <button
        class={if @has_failed { "primary" } else { "danger" }}
        on.click={session.toggle_detector(section)}
      >
        if @has_failed {
          <Icon name={icons.wrench}/>
          "Repair the detector"
        } else {
          <Icon name={icons.zap_off}/>
          "Fail the detector"
        }
      </button>
    </header>
    <dl>
      <dt>"Detector"</dt>
      <dd>{reading(section)}</dd>
      <dt>"Lock"</dt>
      if @interlocking.holder(section) is some(route) {
        <dd>
          "Locked for {holder_name(session.now, route)}. {lock_detail(session.now, route, [section])}"
        </dd>
      } else {
        <dd>"Not locked."</dd>
      }
      if section.switch() is some(switch) {
        freedom = immobility(session.now, switch).map(cause => "can't move while {cause}")
          else "is free to move"
        <dt>"Switch"</dt>
        <dd>"It lies {@interlocking.lie(switch).name}, and {freedom}."</dd>
      }
    </dl>
    if section.switch() is some(switch) { <SwitchButton switch={switch}/> }
  </div>
}

// It's offered even while the switch can't move, since it may be free when the line is read.
view SwitchButton(switch: Switch) {
  live is_normal = session.now.railway.interlocking.lie(switch) == :normal
  live other: Lie = if @is_normal { :reverse } else { :normal }

  <button class="small by-hand" on.click={session.add_line(:switch(switch, @other))}>
    "Add a line to move {switch.number} to {@other.name}"
  </button>
  <Forecast order={:switch(switch, @other)}/>
}

fn reading(section: Section) -> Text {
  railway = session.now.railway
  match (railway.interlocking.has_failed(section), railway.train_on(section)) {
    (true, some(train)) =>
      "Failed, so it counts as occupied, and will after {train.label} has left."
    (true, none) => "Failed, so it counts as occupied, though no train is there."
    (false, some(train)) => "Occupied by {train.label}."
    (false, none) => "Empty."
  }
}
