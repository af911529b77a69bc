// The controls for moving through the run, and a sentence on what has just happened.
import icons { Icon }
import ../rules/story { Kind, kind, tell }
import ../session { Speed }

pub view Player() {
  <div class="player">
    <p class="narration" role="status">
      <KindBadge kind={kind(session.now.event)}/>
      <span>{tell(session.frames, session.step)}</span>
    </p>
    <div class="transport">
      <Buttons/>
      <input
        type="range"
        aria-label="Step"
        min="0"
        max={session.last_step}
        value={session.step}
        on.input={session.go_to(value)}
      />
      <span class="counter number">"Step {session.step} of {session.last_step}"</span>
      <div class="segmented" role="group" aria-label="Speed">
        for speed in Speed.all key speed {
          <button
            class="small"
            aria-pressed={speed == session.speed}
            on.click={session.set_speed(speed)}
          >
            {speed.label}
          </button>
        }
      </div>
    </div>
  </div>
}

view Buttons() {
  <div class="buttons">
    <button
      class="icon"
      aria-label="Rewind"
      data-tip="Rewind"
      data-tip-keys="R"
      disabled={session.step == 0}
      on.click={session.go_to(0)}
    >
      <Icon name={icons.skip_back}/>
    </button>
    <button
      class="icon"
      aria-label="Step back"
      data-tip="Step back"
      data-tip-keys="B"
      disabled={session.step == 0}
      on.click={session.go_to(session.step - 1)}
    >
      <Icon name={icons.chevron_left}/>
    </button>
    <button
      class="primary play"
      disabled={session.last_step == 0}
      on.click={session.play_or_pause()}
    >
      if session.is_playing {
        <Icon name={icons.pause}/>
        "Pause"
      } else {
        <Icon name={icons.play}/>
        if session.is_at_end and session.step > 0 { "Replay" } else { "Play" }
      }
    </button>
    <button disabled={session.is_at_end} on.click={session.step_forward()}>
      "Next step"
      <Icon name={icons.chevron_right}/>
    </button>
  </div>
}

pub view KindBadge(kind: Kind) {
  <span class="kind" data-kind={kind.name}>{kind.label}</span>
}
