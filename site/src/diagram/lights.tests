import ../rules/helpers { failure }
import ../rules/layout { Route }
import ../rules/plan { Plan }
import ../rules/railway { Railway }
import ../rules/run { run }

const to_harbour = Plan([:request(:s5_harbour), :move(:panvel_local)], faults: [failure(8, :t2)])

// The lights along S5 → Harbour at this step. Its train passes the signal at step 7.
fn lights_at(step: Size) -> List<Light?> {
  now = run(Railway([(:panvel_local, :pf2)]), to_harbour)[step]
  Route.s5_harbour.sections.map(section => light(now, section, lie_along(:s5_harbour, section)))
}

test "the track ahead of a train is lit as locked once its signal has gone back to red" {
  expect lights_at(6) == [:cleared, :cleared, :cleared, :cleared]
  expect lights_at(7) == [:occupied, :locked, :locked, :locked]
}

test "a failed detector is lit as failed, even under a train" {
  expect lights_at(8) == [:failed, :locked, :locked, :locked]
}

test "a route isn't lit as checked once a detector on it has failed" {
  plan = Plan([:request(:s5_harbour)], faults: [failure(3, :dh)])
  frames = run(Railway([]), plan)
  expect [2, 3].map(step => light(frames[step], :t2, :normal)) == [:checked, :free]
}
