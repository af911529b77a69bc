import ./drills
import ./helpers { DrawnFault, failure, faults_from, repair }
import ./plan { Fault, Order, Plan }
import ./railway { Railway }
import ./run { run }
import ./story { tell }
import ./waits { blockages }

fn told(now: Frame, route: Route) -> List<Text> {
  reasons(now, route).map(reason => "{reason.text}. {reason.detail}")
}

fn end_of(railway: Railway, plan: Plan) -> Frame {
  frames = run(railway, plan)
  frames[frames.size - 1]
}

fn busy_run(orders: [Order], faults: [DrawnFault]) -> List<Frame> {
  var plan = Plan(orders)
  plan.lines.extend(drills.given_plan(:gridlock).lines[3..])
  plan.faults = faults_from(faults)
  run(drills.start(:free_play), plan)
}

test "the locks of one route are told together, and lead to its signal" {
  now = end_of(Railway([]), Plan([:request(:s3_harbour)]))
  expect told(now, :s5_main) == [
    "2T and 3T are locked for S3 → Harbour. Only a passing train or a Cancel unlocks that route, and no train is at S3.",
    "Switch 102 has to move to normal. It can't move while 2T is locked.",
    "Switch 103 has to move to normal. It can't move while 3T is locked.",
  ]
  expect reasons(now, :s5_main).map(reason => reason.lead) == [some(Signal.s3), none, none]
}

test "the locks of two routes are told apart" {
  now = end_of(Railway([(:panvel_local, :pf2)]), Plan([:request(:s5_harbour), :request(:s4_pf3)]))
  expect told(now, :s2_pf3) == [
    "XT is locked for S5 → Harbour. That route unlocks behind Panvel local, which has yet to pass S5.",
    "4T, 5T and PF3 are locked for S4 → PF3. Only a passing train or a Cancel unlocks that route, and no train is at S4.",
    "Switch 104 has to move to normal. It can't move while 4T is locked.",
  ]
}

test "a failed detector keeps the sections beyond it locked after the train has gone" {
  faults: List<Fault> = [failure(8, :t2)]
  plan = Plan([:request(:s5_harbour), :move(:panvel_local)], faults: faults)
  now = end_of(Railway([(:panvel_local, :pf2)]), plan)
  expect now.railway.place(:panvel_local) == :away
  expect told(now, :s2_pf3) == [
    "XT is locked for S5 → Harbour. That route unlocks in order, and can't get past the failed detector in 2T.",
  ]
}

test "a train at a platform leads to its starter" {
  now = end_of(Railway([(:kalyan_slow, :pf1)]), Plan([]))
  expect told(now, :s1_pf1) == [
    "PF1 is occupied by Kalyan slow. That train has to leave by S3 first.",
    "Switch 101 has to move to reverse. It's free, and moves once the route has passed its check.",
  ]
  expect reasons(now, :s1_pf1)[0].lead == Signal.s3
}

test "a switch that can't move keeps its place, and a free one goes after the other reasons" {
  plan = Plan([], faults: [failure(1, :t5)])
  now = end_of(Railway([(:ladies_special, :pf4)]), plan)
  expect reasons(now, :s4_pf4).map(reason => (reason.obstacle, reason.is_free_switch)) == [
    (:failed(:t5), false),
    (:wrong_lie(:w105, :reverse), false),
    (:occupied(:pf4), false),
    (:wrong_lie(:w104, :reverse), true),
  ]
}

test "at every step of a busy run, the words leave no obstacle out" (
  orders: List<Order>,
  faults: List<DrawnFault>,
  route: Route,
) {
  frames = busy_run(orders, faults)
  for step, now in frames {
    expect tell(frames, step).ends_with(".")
    texts = reasons(now, route).map(reason => reason.text)
    for obstacle in obstacles(now.railway.interlocking, route) {
      expect match obstacle {
        :locked(section, other) => {
          is_cancelled = now.railway.interlocking.stage(other) is :cancelled(_)
          texts.any(
            text => text.cut_text(" locked for ") is (names, some(holder))
              and names.contains(section.label)
              and holder == other.label() + if is_cancelled { ", which is cancelled" } else { "" }
          )
        }
        else => texts.has(describe(now, obstacle))
      }
    }
  }
}

test "at every step of a busy run, just the free switches are set apart, and the rest are blamed" (
  orders: List<Order>,
  faults: List<DrawnFault>,
  route: Route,
) {
  for now in busy_run(orders, faults) {
    interlocking = now.railway.interlocking
    blamed = blockages(interlocking, route).map(obstacle => obstacle.section())
    found = reasons(now, route)
    for reason in found {
      section = reason.obstacle.section()
      expect reason.is_free_switch == interlocking.is_available(section)
      expect reason.is_free_switch != blamed.has(section)
    }

    places = found.map(reason => {
      at = route.sections.find(reason.obstacle.section()) else panic("it's off the route")
      (reason.is_free_switch, at)
    })

    expect places == places.sorted()
  }
}

test "a failed detector is blamed for the locks from there on, and not for one before it" {
  frames = run(
    Railway([(:panvel_local, :pf2)]),
    Plan([:request(:s5_harbour), :move(:panvel_local)], faults: [failure(8, :xt)]),
  )
  stuck = "That route unlocks in order, and can't get past the failed detector in XT."
  expect [Section.t3, Section.xt, Section.dh].map(section => lock_detail(frames[8], :s5_harbour, [
    section,
  ])) == ["That route unlocks a section at a time, as its train leaves each one.", stuck, stuck]
}

test "a lock that's stuck behind two failed detectors names them both" {
  plan =
    Plan([:request(:s5_harbour), :move(:panvel_local)], faults: [failure(8, :t2), failure(9, :t3)])
  expect told(end_of(Railway([(:panvel_local, :pf2)]), plan), :s2_pf3) == [
    "XT is locked for S5 → Harbour. That route unlocks in order, and can't get past the failed detectors in 2T and 3T.",
  ]
}

test "a Cancel is said to need just the repairs that are in each section's way" {
  plan = failing_after(Plan([:request(:s3_harbour)]), 6, [:t2, :xt])
  expect told(end_of(Railway([(:kalyan_slow, :pf1)]), plan), :s5_harbour)[1]
    == "2T, 3T, XT and DH are locked for S3 → Harbour. "
      + "That route unlocks behind Kalyan slow, which has yet to pass S3. "
      + "The failed detectors in 2T and XT are keeping S3 red. "
      + "A Cancel can't free 2T or 3T until 2T is repaired. "
      + "A Cancel can't free XT or DH until 2T and XT are repaired."
}

// The sections that are named in the sentence, between the first words and the second.
fn named_between(sentence: Str, from: Str, to: Str) -> List<Section> {
  rest = sentence.cut_text(from).1 else return []
  words = rest.cut_text(to).0.replace(",", "").replace(".", "").words().list()
  Section.all.filter(section => words.has(section.label))
}

fn named_as_failed(detail: Str) -> List<Section> { named_between(detail, "failed detector", ".") }

fn is_named(section: Section, reason: Reason) -> Bool {
  reason.obstacle == :failed(section) or named_as_failed(reason.detail).has(section)
}

fn repairing(take plan: Plan, sections: [Section]) -> Plan {
  plan.faults.extend(sections.map(section => repair(99, section)))
  plan
}

fn failing_after(take plan: Plan, step: Int, sections: [Section]) -> Plan {
  for at, section in sections { plan.faults.push(failure(step + 1 + at, section)) }
  plan
}

fn subsets(sections: [Section]) -> List<List<Section>> {
  if sections.is_empty() { return [[]] }
  subsets(sections[1..]).flat_map(rest => [rest, [sections[0]] + rest])
}

test "repairing the detectors that a signal names does as much for it as repairing them all" {
  used = each(Route.all)
  failed = each(subsets(used.sections))
  railway = Railway([(:kalyan_slow, used.signal.berth)])
  sound = Plan([:request(used), each(Order.move(:kalyan_slow), Order.cancel(used))])

  // Any of the route's detectors fail, just before or just after its train passes the signal or
  // it's cancelled.
  passing = run(railway, sound)
      .find_where(frame => frame.event is :advanced(_, _) | :read(:cancel(_)))
    else panic("it never passed")
  is_before = each(true, false)
  plan = failing_after(sound, if is_before { passing - 1 } else { passing }, failed)

  (stuck, mended) = (end_of(railway, plan), end_of(railway, repairing(plan, failed)))
  for wanted in Route.all {
    named = failed.filter(section => reasons(stuck, wanted).any(it => is_named(section, it)))
    ends = [end_of(railway, repairing(plan, named)), mended].map(end => {
      // A train that's held at its platform is explained by its own signal, which "Ask" leads to.
      obstacles(end.railway.interlocking, wanted)
        .filter(obstacle => not (is_before and obstacle == :occupied(used.signal.berth)))
    })

    expect ends[0] == ends[1]
  }
}

// What the section's report says of its lock, and each route's explanation that's about that lock.
fn lock_details(now: Frame, holder: Route, section: Section) -> List<Text> {
  explained = Route.all
    .filter(wanted => wanted.uses(section))
    .flat_map(wanted => reasons(now, wanted))
    .filter(reason => reason.obstacle is :locked(_, other) and other == holder)
  [lock_detail(now, holder, [section])] + explained.map(reason => reason.detail)
}

fn repairs_before_cancel_frees(section: Section, detail: Str) -> List<Section> {
  detail.split_text(". ")
    .list()
    .filter(sentence => named_between(sentence, "A Cancel can't free", "until").has(section))
    .flat_map(sentence => named_between(sentence, "until", "repaired"))
}

test "a Cancel frees a section just when the repairs that its lock's words ask for are made" {
  used = each(Route.all)
  failed = each(subsets(used.sections))
  railway = if each(false, true) {
    Railway([(:kalyan_slow, used.signal.berth)])
  } else {
    Railway([])
  }

  cleared = run(railway, Plan([:request(used)])).size - 1
  awaiting = end_of(railway, failing_after(Plan([:request(used)]), cleared, failed))
  cancelling = failing_after(Plan([:request(used), :cancel(used)]), cleared, failed)
  for repaired in subsets(failed) {
    end = end_of(railway, repairing(cancelling, repaired)).railway.interlocking
    for section in used.sections {
      for detail in lock_details(awaiting, used, section) {
        expect named_as_failed(detail) == failed
        expect repairs_before_cancel_frees(section, detail).all(it => repaired.has(it))
          == (end.holder(section) is none)
      }
    }
  }
}

test "at every step of a busy run, a lock that's awaiting its train names its failed detectors" (
  orders: List<Order>,
  faults: List<DrawnFault>,
  section: Section,
) {
  for now in busy_run(orders, faults) {
    interlocking = now.railway.interlocking
    holder = interlocking.holder(section) else continue
    if interlocking.stage(holder) is not :locked | :cleared { continue }
    for detail in lock_details(now, holder, section) {
      expect named_as_failed(detail)
        == Section.all.filter(it => holder.uses(it) and interlocking.has_failed(it))
    }
  }
}

test "a cancelled route's locks give its steps left, and a failed detector that will keep them" {
  plan = Plan([:request(:s5_main), :cancel(:s5_main)], faults: [failure(5, :t3)])
  frames = run(Railway([(:panvel_local, :pf2)]), plan)
  stop = "unlocks in order, and can't get past the failed detector in 3T."
  expect told(frames[13], :s5_harbour)[0]
    == "2T and 3T are locked for S5 → Main, which is cancelled. That route keeps every lock, with 1 step left. Then it {stop}"
  expect [6, 14].map(step => lock_detail(frames[step], :s5_main, [:t2])) == [
    "That route keeps every lock, with 8 steps left. Then it unlocks in order.",
    "That route unlocks in order.",
  ]
  expect told(frames[15], :s5_main)[1]
    == "3T and DM are locked for S5 → Main, which is cancelled. That route {stop}"
}
