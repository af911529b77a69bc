// Every step so far, newest first. Choosing one rewinds to it.
import ../rules/story { kind, tell }
import ../session
import ./player { KindBadge }

pub view Log() {
  <ol class="log" aria-label="Steps so far" tabindex="-1">
    for step in reverse 0..=session.step key step {
      <li>
        <button class="plain" on.click={session.go_to(step)}>
          <span class="step muted number">"{step}"</span>
          <KindBadge kind={kind(session.frames[step].event)}/>
          <span class="words">{tell(session.frames, step)}</span>
        </button>
      </li>
    }
  </ol>
}
