// The track, its switches and its names.
import ../rules/layout { Section, Switch }
import ../selection
import ../session
import ./geometry { blade, leg, lies, path }
import ./labels { section_label, switch_label }
import ./lights { light }

pub view Track(section: Section) {
  live is_locked = session.now.railway.interlocking.holder(section) is not none
  live label = section_label(section)
  live reach = 7 + 5 * section.label.size

  // The keyboard reaches a section by the inspector's menu, which saves 18 stops of the Tab key.
  <g
    class="section"
    class.chosen={selection.subject == :section(section)}
    data-section={section.label}
    role="button"
    tabindex="-1"
    aria-label="Section {section.label}"
    on.click={selection.select(:section(section))}
    on.keydown.enter={selection.select(:section(section))}
  >
    for lie in lies(section) key lie { <path class="reach" d={path(leg(section, lie))}/> }
    // The way that's set is drawn last, so that it lies on top.
    for lie in lies(section) key lie {
      if light(session.now, section, lie) is none {
        <path class="unset" d={path(leg(section, lie))}/>
      }
    }
    for lie in lies(section) key lie {
      lit = light(session.now, section, lie) else continue
      <path class="rail" data-light={lit.name} d={path(leg(section, lie))}/>
    }
    <g class="name" transform="translate({@label.0} {@label.1})">
      if selection.is_blamed(section) {
        <rect
          class="blame"
          x={-@reach - if @is_locked { 14 } else { 0 }}
          y="-12"
          width={2 * @reach + if @is_locked { 14 } else { 0 }}
          height="24"
          rx="6"
        />
      }
      <text y="5">{section.label}</text>
      if @is_locked { <Padlock x={-@reach - 9}/> }
    </g>
  </g>
}

view Padlock(x: Int) {
  <g class="padlock" transform="translate({x} 0)">
    <path d="M 2.5 -1 v -3 a 3 3 0 0 1 6 0 v 3"/>
    <rect y="-2" width="11" height="9" rx="2"/>
  </g>
}

pub view Blade(switch: Switch) {
  live is_reverse = session.now.railway.interlocking.lie(switch) == :reverse
  live shape = blade(switch)
  live label = switch_label(switch)

  <g class="switch" class.reverse={@is_reverse} data-switch={switch.number}>
    <g transform="translate({@shape.toe.x} {@shape.toe.y})">
      <path
        d="M 0 0 h 26"
        style.rotate="{if @is_reverse { @shape.reverse } else { @shape.normal }}deg"
      />
      <circle r="5"/>
    </g>
    <text x={@label.0} y={@label.1}>"{switch.number} {if @is_reverse { "R" } else { "N" }}"</text>
  </g>
}
