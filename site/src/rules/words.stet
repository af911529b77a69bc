// The phrases that the log, the explanations, the goals and the panels share.
import ./interlocking { Interlocking }
import ./layout { Route, Section }

// Joins words as in "a, b and c".
pub fn listed(words: [Text], last: Str = "and") -> Text {
  if words.size < 2 { return words.join("") }
  "{words[..words.size - 1].join(", ")} {last} {words[words.size - 1]}"
}

pub fn section_names(sections: [Section], last: Str = "and") -> Text {
  listed(sections.map(section => "{section.label}"), last: last)
}

pub fn is_or_are<T>(items: [T]) -> Str {
  if items.size == 1 { "is" } else { "are" }
}

pub fn time_left(interlocking: Interlocking, route: Route) -> Text {
  "{Int(interlocking.steps_left(route)).with_noun("step", "steps")} left"
}

// Where a train goes when it leaves by this section.
pub table destination(exit: Section) -> Str {
  :dm  => "Kalyan"
  :dh  => "Panvel"
  else => "CSMT"
}
