import ./railway { Railway }
import ./run { run }

const one_train = Railway([(:kalyan_slow, :da)])

test "of two equal movements, it's the later one that's still waiting" {
  plan = Plan([:move(:kalyan_slow), :move(:kalyan_slow), :request(:s1_pf2), :request(:s1_pf2)])
  frames = run(one_train, plan)
  states = [2, frames.size - 1].map(
    step => [0, 1, 2, 3].map(index => line_state(frames[step], plan, index))
  )
  expect states[0] == [:waiting, :waiting, :unread, :unread]
  expect states[1] == [:done, :waiting, :done, :waiting]
  expect [0, 1, 2, 3].map(index => step_reading(frames, index)) == [1, 2, 3, 11]
}

test "two runs part at the first line that differs" {
  first = run(one_train, Plan([:request(:s1_pf2), :request(:s5_main)]))
  second = run(one_train, Plan([:request(:s1_pf2), :request(:s6_city)]))
  expect last_shared_step(first, second, 8) == 4
  expect last_shared_step(first, second, 3) == 3
  expect last_shared_step(first, run(one_train, Plan([])), 8) == 0
}
