// Explains whichever signal or section was chosen last.
import ../rules/layout { Signal }
import ../rules/waits { aspect }
import ../selection
import ../session
import ./why { Why }

pub view Inspector() {
  <div class="inspector">
    <div class="picker" role="group" aria-label="Ask about">
      for signal in Signal.all key signal {
        <button
          class="small"
          aria-pressed={selection.subject == :signal(signal)}
          on.click={selection.select(:signal(signal))}
        >
          <span
            class="lamp"
            data-aspect={aspect(session.now.railway.interlocking, signal).name}
          ></span>
          {signal.label}
        </button>
      }
    </div>
    if selection.subject is :signal(signal) { <Why signal={signal}/> }
  </div>
}
