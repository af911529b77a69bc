import ./drills { Drill, given_plan, start }
import ./faults { add_fault }
import ./helpers { failure }
import ./plan { Plan }
import ./run { run }

// The first and last step of each spell for which the train is held.
fn spells_held(drill: Drill, plan: Plan, train: Train) -> List<(Int, Int)> {
  spans(run(start(drill), plan), train)
    .filter(span => span.activity == :held)
    .map(span => (span.from, span.to - 1))
}

test "a train is held from when its route is blocked, however late it's told to move" {
  var plan = given_plan(:diamond)
  expect spells_held(:diamond, plan, :csmt_fast) == [(6, 20)]
  plan.lines.swap(2, 3)
  expect spells_held(:diamond, plan, :csmt_fast) == [(6, 15)]
}

test "it's the train whose route is asked for second that's held at the diamond" {
  var plan = given_plan(:diamond)
  plan.lines.swap(0, 1)
  expect spells_held(:diamond, plan, :csmt_fast) == []
  expect spells_held(:diamond, plan, :panvel_local) == [(6, 11)]
}

test "a failure that puts a signal back holds its train, before that's told to move" {
  var plan = given_plan(:put_back)
  add_fault(edit plan, 0, failure(9, :t1))
  frames = run(start(:put_back), plan)
  expect frames.find_where(frame => frame.event == :read(:move(:kalyan_fast))) == 10
  expect signal_holding(frames[9], :kalyan_fast) is some(:s1)
  expect spells_held(:put_back, plan, :kalyan_fast) == [(9, frames.size - 1)]
}

test "a switch that only has yet to move holds nobody, and nor does a signal with no request" {
  plan = Plan([:request(:s4_pf3)])
  expect run(start(:free_play), plan)[3].event == :switch_moved(:s4_pf3, :w104, :reverse)
  expect spells_held(:free_play, plan, each(Train.all)) == []
}

test "a train in the platform holds the one that's routed there, as soon as that's requested" {
  expect spells_held(:free_play, Plan([:request(:s2_pf4)]), :csmt_fast) == [(1, 2)]
}
