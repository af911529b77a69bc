// Explains whichever signal or section was chosen last.
import widgets/menus { Menu, MenuItem }
import ../rules/layout { Section, Signal }
import ../rules/waits { aspect }
import ../selection
import ../session
import ./section_report { SectionReport }
import ./why { Why }

pub view Inspector() {
  <div class="inspector">
    <div class="picker" role="group" aria-label="Ask about">
      for signal in Signal.all key signal {
        <button
          class="small"
          aria-pressed={selection.subject == :signal(signal)}
          on.click={selection.select(:signal(signal))}
        >
          <span
            class="lamp"
            data-aspect={aspect(session.now.railway.interlocking, signal).name}
          ></span>
          {signal.label}
        </button>
      }
      <Menu class="small" aria-label="Choose a section">
        view label() { "Track…" }
        for section in Section.all key section {
          <MenuItem on.click={selection.select(:section(section))}>
            "{section.label}: {section.title}"
          </MenuItem>
        }
      </Menu>
    </div>
    match selection.subject {
      :signal(signal) => <Why signal={signal}/>
      :section(section) => <SectionReport section={section}/>
    }
  </div>
}
