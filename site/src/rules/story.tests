import ./helpers { failure, repair }
import ./plan { Plan }
import ./railway { Railway }
import ./run { run }

fn story(railway: Railway, plan: Plan) -> List<Text> {
  frames = run(railway, plan)
  List.filled_by(frames.size, step => tell(frames, step))
}

test "a train that's sent down the wrong line" {
  plan = Plan([:move(:panvel_local), :request(:s3_main), :move(:panvel_local)])
  expect story(Railway([(:panvel_local, :pf1)]), plan) == [
    "The trains are in place, and every signal is red.",
    "Panvel local is told to move, but S3 is red.",
    "The controller requests S3 → Main.",
    "S3 → Main passes its check: 2T, 3T and DM are empty and unlocked.",
    "Switch 102 moves to reverse for S3 → Main.",
    "2T, 3T and DM are locked for S3 → Main, with switches 102 and 103.",
    "S3 clears to green, since S3 → Main is set, locked and empty.",
    "Panvel local passes S3, which goes back to red.",
    "Panvel local leaves PF1 and enters 3T.",
    "Panvel local leaves 2T and enters DM.",
    "2T unlocks behind the train, and switch 102 is free to move.",
    "Panvel local leaves 3T and runs out along DM.",
    "3T unlocks behind the train, and switch 103 is free to move.",
    "Panvel local leaves for Kalyan, though it was booked for Panvel.",
    "DM unlocks behind the train.",
    "Panvel local is told to move, but it has already left.",
  ]
}

test "requests that have to wait, and a detector that fails" {
  plan = Plan([:request(:s1_pf2), :request(:s1_pf1), :request(:s1_pf2)], faults: [
    failure(5, :pf2), repair(99, :pf2),
  ])
  expect story(Railway([(:kalyan_slow, :pf1)]), plan)[3..] == [
    "1T and PF2 are locked for S1 → PF2, with switch 101.",
    "S1 clears to yellow, since S1 → PF2 is set, locked and empty.",
    "The detector in PF2 fails, so PF2 counts as occupied. S1 goes back to red, and its route stays locked.",
    "The controller requests S1 → PF1.",
    "S1 → PF1 has to wait: 1T is locked for S1 → PF2, and 1 more.",
    "The controller requests S1 → PF2, which queues behind S1 → PF1.",
    "The detector in PF2 is repaired.",
    "S1 clears to yellow, since S1 → PF2 is set, locked and empty.",
  ]
}

test "a route that's requested twice waits for itself" {
  told = story(Railway([]), Plan([:request(:s6_city), :request(:s6_city)]))
  expect told.last() == "S6 → City has to wait: it's still locked from last time."
}

test "a Cancel says what it does, or why it does nothing" {
  plan = Plan([
    :request(:s5_main), :request(:s5_main), :cancel(:s5_main), :cancel(:s5_main), :cancel(:s5_main),
    :request(:s6_city), :cancel(:s6_city), :cancel(:s6_city),
  ])
  told = story(Railway([(:panvel_local, :pf2)]), plan)
  expect told[7..10] == [
    "S5 → Main is cancelled, and S5 goes back to red. Its approach reads occupied, so the route keeps every lock for 8 steps.",
    "The controller withdraws the oldest waiting request for S5 → Main.",
    "Cancelling S5 → Main has no effect, since it's already cancelled.",
  ]
  expect told[14..] == [
    "S6 → City is cancelled, and S6 goes back to red. Its approach is empty, so there's no wait.",
    "6T unlocks, since S6 → City was cancelled, and switch 106 is free to move.",
    "2T unlocks, since S5 → Main was cancelled, and switch 102 is free to move.",
    "3T unlocks, since S5 → Main was cancelled, and switch 103 is free to move.",
    "DM unlocks, since S5 → Main was cancelled.",
    "UX unlocks, since S6 → City was cancelled.",
    "Cancelling S6 → City has no effect, since it's neither locked nor requested.",
  ]

  late = Plan([:request(:s4_pf3), :move(:csmt_slow), :cancel(:s4_pf3)])
  expect story(Railway([(:csmt_slow, :uh)]), late).last()
    == "Cancelling S4 → PF3 has no effect, since a train has passed the signal."
}

test "a Time step counts for every route that's timing" {
  plan = Plan(
    [:request(:s1_pf2), :request(:s5_main), :cancel(:s1_pf2), :cancel(:s5_main)],
    faults: [failure(5, :pf2)],
  )
  told = story(Railway([(:kalyan_fast, :da)]), plan)
  expect told[10].starts_with("S1 → PF2 is cancelled, and S1 stays red.")
  expect told[17..19] == [
    "Time passes: S1 → PF2 has 1 step left and S5 → Main has 2 steps left.",
    "Time passes: the time release of S1 → PF2 runs out and S5 → Main has 1 step left.",
  ]
}

test "a new request for a cancelled route waits for that route's own locks" {
  plan = Plan([:request(:s5_main), :cancel(:s5_main), :request(:s5_main)])
  expect story(Railway([(:panvel_local, :pf2)]), plan)[7]
    == "S5 → Main has to wait: 2T is locked for S5 → Main, which is cancelled, and 2 more."
}

test "a switch line says that the controller moved it, or why it stayed" {
  plan = Plan(
    [
      :switch(:w103, :reverse), :switch(:w103, :reverse), :switch(:w104, :reverse),
      :request(:s6_city), :switch(:w106, :reverse), :switch(:w106, :normal),
    ],
    faults: [failure(3, :t4)],
  )
  told = story(Railway([]), plan)
  expect [1, 2, 4, 9, 10].map(step => told[step]) == [
    "The controller moves switch 103 to reverse.",
    "Moving switch 103 to reverse has no effect, since it already lies reverse.",
    "Moving switch 104 to reverse has no effect, since it can't move while 4T has a failed detector.",
    "Moving switch 106 to reverse has no effect, since it can't move while 6T is locked.",
    "Moving switch 106 to normal has no effect, since it already lies normal.",
  ]
}
