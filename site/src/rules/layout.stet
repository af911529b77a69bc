// The tracks of Gulmohar Junction, which is made up, and the routes over them. Trains keep left.
//
//                    ,-- PF1 --S3--.
//   --- DA --S1-- 1T --- PF2 --S5-- 2T -------- 3T ------------ DM ---> Kalyan
//                                                 \
//   <-- UX ------ 6T --S6-- PF3 --- 5T --- 4T ---- XT ----S2--- UM ----
//   CSMT             `-S8-- PF4 ---'         \      `---------- DH ---> Panvel
//                                             `--- 7T ----S4--- UH ----

// A stretch of track with one detector, which tells whether a train is on it.
pub table Section | label: Str | title: Str {
  da              | "DA"       | "Down approach"
  t1              | "1T"       | "Switch 101"
  pf1             | "PF1"      | "Platform 1"
  pf2             | "PF2"      | "Platform 2"
  t2              | "2T"       | "Switch 102"
  t3              | "3T"       | "Switch 103"
  dm              | "DM"       | "Down main"
  xt              | "XT"       | "Diamond crossing"
  dh              | "DH"       | "Down harbour"
  um              | "UM"       | "Up main approach"
  uh              | "UH"       | "Up harbour approach"
  t7              | "7T"       | "Up harbour curve"
  t4              | "4T"       | "Switch 104"
  t5              | "5T"       | "Switch 105"
  pf3             | "PF3"      | "Platform 3"
  pf4             | "PF4"      | "Platform 4"
  t6              | "6T"       | "Switch 106"
  ux              | "UX"       | "Up main exit"
}

// A switch leads straight on when it lies normal, and turns off when it lies reverse.
pub type Lie = normal | reverse

pub table Switch | number: Int | section: Section {
  w101           | 101         | :t1
  w102           | 102         | :t2
  w103           | 103         | :t3
  w104           | 104         | :t4
  w105           | 105         | :t5
  w106           | 106         | :t6
}

// A train waits for a signal on its berth, which is the section just before it.
pub table Signal | label: Str | berth: Section | title: Str {
  s1             | "S1"       | :da            | "Down home"
  s2             | "S2"       | :um            | "Up main home"
  s3             | "S3"       | :pf1           | "Platform 1 starter"
  s4             | "S4"       | :uh            | "Up harbour home"
  s5             | "S5"       | :pf2           | "Platform 2 starter"
  s6             | "S6"       | :pf3           | "Platform 3 starter"
  s8             | "S8"       | :pf4           | "Platform 4 starter"
}

// A route's sections are in the order that a train meets them. It needs the switches in `reversed`
// to lie reverse, and the others in its sections to lie normal.
pub table Route | signal: Signal | to: Str   | sections: [Section]   | reversed: [Switch] {
  s1_pf1        | :s1            | "PF1"     | [:t1, :pf1]           | [:w101]
  s1_pf2        | :s1            | "PF2"     | [:t1, :pf2]           | []
  s2_pf3        | :s2            | "PF3"     | [:xt, :t4, :t5, :pf3] | []
  s2_pf4        | :s2            | "PF4"     | [:xt, :t4, :t5, :pf4] | [:w105]
  s3_main       | :s3            | "Main"    | [:t2, :t3, :dm]       | [:w102]
  s3_harbour    | :s3            | "Harbour" | [:t2, :t3, :xt, :dh]  | [:w102, :w103]
  s4_pf3        | :s4            | "PF3"     | [:t7, :t4, :t5, :pf3] | [:w104]
  s4_pf4        | :s4            | "PF4"     | [:t7, :t4, :t5, :pf4] | [:w104, :w105]
  s5_main       | :s5            | "Main"    | [:t2, :t3, :dm]       | []
  s5_harbour    | :s5            | "Harbour" | [:t2, :t3, :xt, :dh]  | [:w103]
  s6_city       | :s6            | "City"    | [:t6, :ux]            | []
  s8_city       | :s8            | "City"    | [:t6, :ux]            | [:w106]
}

pub fn Route.label(self) -> Text { "{@signal.label} → {@to}" }

pub fn Route.uses(self, section: Section) -> Bool { @sections.has(section) }

pub fn Route.end(self) -> Section { @sections[@sections.size - 1] }

pub fn Route.switches(self) -> List<Switch> { @sections.filter_map(section => section.switch()) }

// How the route needs a switch to lie, or none if it doesn't run over that switch.
pub fn Route.needs(self, switch: Switch) -> Lie? {
  if not @uses(switch.section) { return none }
  if @reversed.has(switch) { :reverse } else { :normal }
}

// The signal that a train on this section faces, if it's a berth.
pub fn Section.signal(self) -> Signal? { Signal.all.first_where(signal => signal.berth == self) }

pub fn Section.switch(self) -> Switch? { Switch.all.first_where(switch => switch.section == self) }

pub fn Signal.routes(self) -> List<Route> { Route.all.filter(route => route.signal == self) }

// A route reverses only switches that it runs over.
claim every route: Route { route.reversed.all(switch => route.uses(switch.section)) }

// The routes from one signal begin on the same section, so it can't be clear for two of them.
claim every a: Route {
  every b: Route { a.signal != b.signal or a.sections[0] == b.sections[0] }
}
