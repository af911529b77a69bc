// The failures and repairs in this run.
import icons { Icon }
import ../rules/progress { step_of_fault }
import ../session

pub view Faults() {
  <section class="card faults" aria-label="Detector faults" tabindex="-1">
    <h3>"Detector faults"</h3>
    if session.plan.faults.is_empty() {
      <p class="muted">"There are none. Click any stretch of track to fail its detector."</p>
    }
    for index, fault in session.plan.faults key index {
      step = step_of_fault(session.frames, index)
      <div class="fault" class.muted={step > session.step}>
        <Icon name={if fault.has_failed { icons.zap_off } else { icons.wrench }}/>
        <button class="link" on.click={session.go_to(step)}>
          "{fault.section.label} {if fault.has_failed { "fails" } else { "is repaired" }} at step {step}"
        </button>
        <button
          class="ghost small icon end"
          aria-label="Remove the fault at step {step}"
          on.click={session.remove_fault(index)}
        >
          <Icon name={icons.x}/>
        </button>
      </div>
    }
  </section>
}
