import ./drills
import ./plan { Fault, Order, Plan }
import ./railway { Railway }
import ./run { run }
import ./story { tell }

fn told(now: Frame, route: Route) -> List<Text> {
  reasons(now, route).map(reason => "{reason.text}. {reason.detail}")
}

fn end_of(railway: Railway, plan: Plan) -> Frame {
  frames = run(railway, plan)
  frames[frames.size - 1]
}

test "the locks of one route are told together, and lead to its signal" {
  now = end_of(Railway([]), Plan([:request(:s3_harbour)]))
  expect told(now, :s5_main) == [
    "2T and 3T are locked for S3 → Harbour. Only a passing train unlocks that route, and there's none at S3.",
    "Switch 102 has to move to normal. It can't move while 2T is locked.",
    "Switch 103 has to move to normal. It can't move while 3T is locked.",
  ]
  expect reasons(now, :s5_main).map(reason => reason.lead) == [some(Signal.s3), none, none]
}

test "the locks of two routes are told apart" {
  now = end_of(Railway([(:panvel_local, :pf2)]), Plan([:request(:s5_harbour), :request(:s4_pf3)]))
  expect told(now, :s2_pf3) == [
    "XT is locked for S5 → Harbour. That route unlocks behind Panvel local, which has yet to pass S5.",
    "4T, 5T and PF3 are locked for S4 → PF3. Only a passing train unlocks that route, and there's none at S4.",
    "Switch 104 has to move to normal. It can't move while 4T is locked.",
  ]
}

test "a failed detector keeps the sections beyond it locked after the train has gone" {
  faults: List<Fault> = [Fault { step: 8, section: :t2, has_failed: true }]
  plan = Plan([:request(:s5_harbour), :move(:panvel_local)], faults: faults)
  now = end_of(Railway([(:panvel_local, :pf2)]), plan)
  expect now.railway.place(:panvel_local) == :away
  expect told(now, :s2_pf3) == [
    "XT is locked for S5 → Harbour. That route unlocks in order, and can't get past the failed detector in 2T.",
  ]
}

test "a train at a platform leads to its starter" {
  now = end_of(Railway([(:kalyan_slow, :pf1)]), Plan([]))
  expect told(now, :s1_pf1) == [
    "Switch 101 has to move to reverse. It's free, and moves once the route has passed its check.",
    "PF1 is occupied by Kalyan slow. That train has to leave by S3 first.",
  ]
  expect reasons(now, :s1_pf1)[1].lead == Signal.s3
}

test "at every step of a busy run, the words leave no obstacle out" (
  orders: List<Order>,
  faults: List<(u8, Section, Bool)>,
  route: Route,
) {
  var plan = Plan(orders)
  plan.lines.extend(drills.given_plan(:gridlock).lines[3..])
  plan.faults = faults.map(((step, section, has_failed)) => Fault { step, section, has_failed })
  frames = run(drills.start(:free_play), plan)
  for step, now in frames {
    expect tell(frames, step).ends_with(".")
    texts = reasons(now, route).map(reason => reason.text)
    for obstacle in obstacles(now.railway.interlocking, route) {
      expect match obstacle {
        :locked(section, other) => texts.any(
          text => text.cut_text(" locked for ") is (names, some(holder))
            and names.contains(section.label)
            and holder == other.label()
        )
        else => texts.has(describe(now, obstacle))
      }
    }
  }
}
