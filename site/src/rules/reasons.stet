// A route's obstacles in words, each with what would remove it.
import ./frame { Frame }
import ./interlocking { Interlocking }
import ./layout { Route, Section, Signal, Switch }
import ./waits { Obstacle, obstacles }
import ./words { is_or_are, section_names, time_left }

// `lead` is the signal to look at next, when the trouble comes from there.
pub data Reason {
  obstacle: Obstacle,
  text: Text,
  detail: Text,
  lead: Signal? = none,
  is_free_switch: Bool = false,
}

// The sections that are locked for one other route share a reason. Switches that are free to move
// hold nothing up, so they come last. Otherwise the order is that in which a train meets them.
pub fn reasons(now: Frame, route: Route) -> List<Reason> {
  claim never panics

  all = obstacles(now.railway.interlocking, route)
  found = all.filter_map(obstacle => {
    text = describe(now, obstacle)
    match obstacle {
      :occupied(section) => occupation(now, section)
      :failed(_) => Reason { obstacle, text, detail: "It counts as occupied until it's repaired." }
      :wrong_lie(switch, _) => Reason {
        obstacle,
        text,
        detail: switch_detail(now, switch),
        is_free_switch: immobility(now, switch) is none,
      }
      :locked(section, other) => {
        shared = route.sections.filter(it => all.has(:locked(it, other)))
        if section == shared[0] { locking(now, shared, other) } else { none }
      }
    }
  })

  found.sorted_by(reason => reason.is_free_switch)
}

pub fn describe(now: Frame, obstacle: Obstacle) -> Text {
  match obstacle {
    :occupied(section) =>
      "{section.label} is occupied by {now.railway.train_on(section)?.label else "a train"}"
    :failed(section) => "{section.label} has a failed detector"
    :locked(section, route) => "{section.label} is locked for {holder_name(now, route)}"
    :wrong_lie(switch, needed) => "Switch {switch.number} has to move to {needed.name}"
  }
}

// The route that a section is locked for, as the end of a sentence.
pub fn holder_name(now: Frame, route: Route) -> Text {
  is_cancelled = now.railway.interlocking.stage(route) is :cancelled(_)
  "{route.label()}{if is_cancelled { ", which is cancelled" } else { "" }}"
}

fn occupation(now: Frame, section: Section) -> Reason {
  obstacle = Obstacle.occupied(section)
  lead = if now.railway.train_standing_on(section) is none { none } else { section.signal() }
  detail = if lead is some(signal) {
    "That train has to leave by {signal.label} first."
  } else {
    "That train is on the move."
  }

  Reason { obstacle, text: describe(now, obstacle), detail, lead }
}

fn locking(now: Frame, sections: [Section], other: Route) -> Reason {
  Reason {
    obstacle: :locked(sections[0], other),
    text: "{section_names(sections)} {is_or_are(sections)} locked for {holder_name(now, other)}",
    detail: lock_detail(now, other, sections),
    lead: if now.railway.interlocking.awaits_train(other) { other.signal } else { none },
  }
}

// What has to happen before this route gives up these sections, which are in its own order.
pub fn lock_detail(now: Frame, route: Route, sections: [Section]) -> Text {
  require not sections.is_empty()

  (interlocking, last) = (now.railway.interlocking, sections[sections.size - 1])
  if interlocking.awaits_train(route) {
    awaiting_detail(now, route, sections)
  } else if interlocking.stage(route) is :cancelled(_) {
    cancelled_detail(interlocking, route, last)
  } else {
    in_use_detail(interlocking, route, last)
  }
}

fn awaiting_detail(now: Frame, route: Route, sections: [Section]) -> Text {
  var sentences: List<Text> = [awaited_train(now, route.signal)]
  sentences.append(repairs_needed(now.railway.interlocking, route, sections))
  sentences.join(" ")
}

fn cancelled_detail(interlocking: Interlocking, route: Route, section: Section) -> Text {
  unlocks = how_it_unlocks(failed_as_far_as(interlocking, route, section))
  if interlocking.steps_left(route) == 0 { return "That route {unlocks}." }
  "That route keeps every lock, with {time_left(interlocking, route)}. Then it {unlocks}."
}

fn in_use_detail(interlocking: Interlocking, route: Route, section: Section) -> Text {
  failed = failed_as_far_as(interlocking, route, section)
  if not failed.is_empty() {
    "That route {how_it_unlocks(failed)}."
  } else if interlocking.releasable(route) == section {
    "The train has gone by, so it's about to unlock."
  } else {
    "That route unlocks a section at a time, as its train leaves each one."
  }
}

fn how_it_unlocks(failed: [Section]) -> Text {
  if failed.is_empty() { return "unlocks in order" }
  "unlocks in order, and can't get past the {failed_detectors(failed)}"
}

fn awaited_train(now: Frame, signal: Signal) -> Text {
  train = now.railway.train_on(signal.berth)
    else return "Only a passing train or a Cancel unlocks that route, and no train is at {signal.label}."
  "That route unlocks behind {train.label}, which has yet to pass {signal.label}."
}

// Any failed detector on the route keeps its train out, but a Cancel unlocks as far as the first.
fn repairs_needed(interlocking: Interlocking, route: Route, sections: [Section]) -> List<Text> {
  failed = failed_as_far_as(interlocking, route, route.end())
  if failed.is_empty() { return [] }

  var sentences: List<Text> = [
    "The {failed_detectors(failed)} {is_or_are(failed)} keeping {route.signal.label} red.",
  ]
  for count in 1..=failed.size {
    repairs = failed[..count]
    stuck = sections.filter(section => failed_as_far_as(interlocking, route, section) == repairs)
    if stuck.is_empty() { continue }
    repaired = "{section_names(repairs)} {is_or_are(repairs)} repaired"
    sentences.push("A Cancel can't free {section_names(stuck, last: "or")} until {repaired}.")
  }

  sentences
}

// The sections that the route still holds, up to and including this one, whose detectors have
// failed.
fn failed_as_far_as(interlocking: Interlocking, route: Route, section: Section) -> List<Section> {
  var failed = List<Section>()
  for earlier in route.sections {
    if interlocking.holds(route, earlier) and interlocking.has_failed(earlier) {
      failed.push(earlier)
    }

    if earlier == section { break }
  }

  failed
}

fn failed_detectors(sections: [Section]) -> Text {
  "failed {if sections.size == 1 { "detector" } else { "detectors" }} in {section_names(sections)}"
}

fn switch_detail(now: Frame, switch: Switch) -> Text {
  cause =
    immobility(now, switch) else return "It's free, and moves once the route has passed its check."
  "It can't move while {cause}."
}

// Why the switch can't move, or none if it can.
pub fn immobility(now: Frame, switch: Switch) -> Text? {
  claim (result is none) == now.railway.allows(:move_switch(switch, :normal))

  interlocking = now.railway.interlocking
  section = switch.section
  if interlocking.has_train(section) { return "a train is on {section.label}" }
  if interlocking.has_failed(section) { return "{section.label} has a failed detector" }
  if interlocking.holder(section) is not none { return "{section.label} is locked" }
  none
}
