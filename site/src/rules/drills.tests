import ./edits { Edit, edited, fault_edits, line_edits }
import ./helpers { solution, verdicts }
import ./layout { Route }
import ./plan { Order }
import ./run { run }
import ./trains { Train }
import ./waits { signal_holding }

fn opening(drill: Drill) -> Frame { run(start(drill), given_plan(drill))[drill.opening_step] }

test "every drill can be solved" {
  drill = each(Drill.all)
  expect verdicts(drill, solution(drill)).all(verdict => verdict == :met)
}

test "free play can be done without holding a single train, as its lesson asks" {
  frames = run(start(:free_play), solution(:free_play))
  expect frames.all(now => Train.all.all(train => signal_holding(now, train) is none))
}

test "no drill is solved as it's given, and each says why" {
  expect Drill.all.map(drill => verdicts(drill, given_plan(drill))[0]) == [
    :missed("S2 holds it at step 6."),
    :missed("Kalyan slow is still here."),
    :met,
    :missed("Kalyan fast has gone to Panvel."),
    :missed("None was put back."),
    :missed("Kalyan slow, Panvel local, CSMT fast, CSMT slow and Ladies special are still here."),
    :missed("Kalyan fast is still here."),
    :open,
  ]
  expect verdicts(:dead_detector, given_plan(:dead_detector))[1]
    == :missed("Ladies special is still here.")
}

test "each drill opens on what its brief describes" {
  expect signal_holding(opening(:diamond), :csmt_fast) == Signal.s2
  expect signal_holding(opening(:forgotten), :kalyan_slow) == Signal.s3
  expect signal_holding(opening(:dead_detector), :ladies_special) == Signal.s2
  expect opening(:wrong_line).railway.interlocking.cleared_route(:s5) is some(:s5_main)
  expect opening(:put_back).event == :cleared(:s1_pf2)
  expect signal_holding(opening(:diversion), :kalyan_fast) == Signal.s1
  stuck = opening(:gridlock)
  expect stuck.railway.trains().count(train => signal_holding(stuck, train) is not none) == 5
  expect run(start(:gridlock), given_plan(:gridlock)).last() == stuck
}

fn every_order_of(orders: [Order]) -> List<List<Order>> {
  if orders.is_empty() { return [[]] }
  every_order_of(orders[1..])
    .flat_map(rest => List.filled_by(orders.size, at => { rest[..at] + [orders[0]] + rest[at..] }))
}

fn first_on_diamond(frames: [Frame]) -> Train? {
  frames.filter_map(frame => frame.railway.train_on(:xt)).first()
}

fn step_passing_s2(frames: [Frame]) -> Int {
  frames.find_where(frame => frame.event == :advanced(:csmt_fast, :standing(:um)))
    else panic("it never passed")
}

test "every order of the diamond's lines that solves it gets the fast across first, and sooner" {
  given = given_plan(:diamond)
  to_beat = step_passing_s2(run(start(:diamond), given))
  var solutions = 0
  for orders in every_order_of(given.lines.map(line => line.order)) {
    frames = run(start(:diamond), Plan(orders))
    if not Drill.diamond.is_solved_by(frames) { continue }
    solutions += 1
    expect first_on_diamond(frames) == Train.csmt_fast
    expect step_passing_s2(frames) < to_beat
  }

  expect solutions > 0
}

fn solves(drill: Drill, change: Edit) -> Bool {
  drill.is_solved_by(run(start(drill), edited(given_plan(drill), change)))
}

fn solving_edits(drill: Drill) -> List<Edit> {
  line_edits(drill, given_plan(drill)).filter(change => solves(drill, change))
}

test "one change solves The diamond only if it gets the fast's route asked for first" {
  expect solving_edits(:diamond)
    == List.filled_by(5, at => Edit.move(0, at + 1)) + [:move(1, 0), :insert(0, :request(:s2_pf4))]
}

test "one change solves Nobody asked only if it adds the missing request" {
  expect solving_edits(:forgotten) == List.filled_by(6, at => Edit.insert(at, :request(:s3_main)))
}

test "one change solves Safe, but wrong only if it asks for the harbour line first" {
  expect solving_edits(:wrong_line) == [
    :move(0, 2), :move(0, 3), :move(0, 4), :move(0, 5), :move(2, 0),
    :insert(0, :request(:s5_harbour)),
  ]
}

test "one change solves Gridlock only if it sends the Panvel local to platform 1" {
  to_loop = Order.request(:s1_pf1)
  expect solving_edits(:gridlock)
    == [:replace(2, to_loop), :insert(0, to_loop), :insert(1, to_loop), :insert(2, to_loop)]
}

test "no change of one line solves the other drills" {
  expect solving_edits(each(Drill.dead_detector, Drill.put_back, Drill.diversion, Drill.free_play))
    == []
}

test "a fault solves Back to red just when it's in a clear route, and is repaired" {
  frames = run(start(:put_back), given_plan(:put_back))
  var solutions = 0
  for change in fault_edits(:put_back, given_plan(:put_back)) {
    :fail_detector(step, section, is_repaired) = change else continue
    interlocking = frames[step - 1].railway.interlocking
    is_clear = Route.all.any(route => interlocking.stage(route) == :cleared and route.uses(section))
    expect solves(:put_back, change) == (is_clear and is_repaired)
    if is_clear and is_repaired { solutions += 1 }
  }

  expect solutions > 0
}
