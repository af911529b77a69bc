// Playing the run or stepping on, and the glide of a train between two steps.
part of session

pub table Speed | label: Str | step_time: Duration {
  slow          | "1×"       | 1200ms
  brisk         | "2×"       | 600ms
  fast          | "4×"       | 300ms
}

pub var is_playing = false
pub var speed = Speed.slow

// How far a moving train has got, from 0 at the step before to 1 at this one.
pub var glide_fraction = 1.0

pub fn step_forward() {
  @is_playing = false
  advance(500ms)
}

pub fn play_or_pause() {
  if @is_at_end and not @is_playing { go_to(0) }
  @is_playing = not @is_playing
}

pub fn set_speed(speed: Speed) { @speed = speed }

fn stop_playback() {
  glide.stop()
  @is_playing = false
  @glide_fraction = 1.0
}

fn advance(time: Duration) {
  if @is_at_end { return }
  @step += 1
  glide(time)
}

task play {
  run while @is_playing

  loop {
    advance(@speed.step_time)
    if @is_at_end { break }
    await sleep(@speed.step_time)
  }

  @is_playing = false
}

action glide(time: Duration) {
  restart if running

  is_wanted = @now.event is :advanced(_, _) and not Window.matches_media("(prefers-reduced-motion)")
  @glide_fraction = if is_wanted { 0.0 } else { 1.0 }
  if not is_wanted { return }

  start = await Window.next_frame()
  while @glide_fraction < 1.0 {
    elapsed = (await Window.next_frame()) - start
    @glide_fraction = min(elapsed / F64(time.ms()), 1.0)
  }
}
