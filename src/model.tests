// Compares the assessment with a model that lists every way that a tiny county could stand.
import ./amounts { Range }
import ./assessment { Totals, assess }
import ./helpers { ledger_of }

table Shed | place: Size {
  north    | 0
  south    | 1
}

table Truck | place: Size {
  t1        | 2
  t2        | 3
}

const names: [Str; 4] = ["north", "south", "t1", "t2"]
const capacities = [5, 3, 3, 2]
const county = """
  shed north capacity 5lb
  shed south capacity 3lb
  truck t1 capacity 3lb
  truck t2 capacity 2lb
  """

type Place = Size where it < 4
type Small = Int where 0 <= it <= 3
data Weight { low: Small, slack: Small }
type Amount = unknown | all | weighed(Weight) | weighed_twice(Weight, Weight)

type Step =
  | survey(Place, Weight)
  | delivery(Place, Weight)
  | load(Shed, Truck, Amount)
  | unload(Truck, Shed, Amount)
  | spread(Truck, Amount)
  | loss(Place, Amount)

type Steps = List<Step> where it.size <= 12

fn Weight.written(self) -> Text { "{@low}..{@low + @slack}lb" }
fn Weight.allows(self, pounds: Int) -> Bool { @low <= pounds <= @low + @slack }

fn Amount.written(self) -> Text {
  match self {
    :unknown => "?"
    :all => "all"
    :weighed(weight) => weight.written()
    :weighed_twice(first, second) => "{first.written()} {second.written()}"
  }
}

fn Amount.allows(self, pounds: Int, available: Int?) -> Bool {
  match self {
    :unknown => true
    :all => available == pounds
    :weighed(weight) => weight.allows(pounds)
    :weighed_twice(first, second) => first.allows(pounds) and second.allows(pounds)
  }
}

fn Step.written(self) -> Text {
  match self {
    :survey(place, weight) => "survey {names[place]} {weight.written()}"
    :delivery(place, weight) => "delivery {names[place]} {weight.written()}"
    :load(shed, truck, amount) => "load {shed} {truck} {amount.written()}"
    :unload(truck, shed, amount) => "unload {truck} {shed} {amount.written()}"
    :spread(truck, amount) => "spread {truck} {amount.written()}"
    :loss(place, amount) => "loss {names[place]} {amount.written()}"
  }
}

data World { held: [Int; 4], on_roads: Int = 0 }

fn first_worlds() -> List<World> {
  var worlds = List<World>()
  for north in 0..=5 {
    for south in 0..=3 {
      for trucks in 0..12 {
        worlds.push(World { held: [north, south, trucks / 3, trucks % 3] })
      }
    }
  }

  worlds
}

// The worlds that can follow these. A step that isn't trusted happened, but may be of any amount.
fn after(worlds: [World], step: Step, is_trusted: Bool = true) -> List<World> {
  var from: Size? = none, to: Size? = none, amount = Amount.unknown
  match step {
    :survey(place, weight) =>
      return worlds.filter(world => weight.allows(world.held[place]) or not is_trusted)
    :delivery(place, weight) => (to, amount) = (place, :weighed(weight))
    :load(shed, truck, moved) => (from, to, amount) = (shed.place, truck.place, moved)
    :unload(truck, shed, moved) => (from, to, amount) = (truck.place, shed.place, moved)
    :spread(truck, moved) => (from, amount) = (truck.place, moved)
    :loss(place, moved) => (from, amount) = (place, moved)
  }

  var next = Set<World>()
  for world in worlds {
    for pounds in 0..=5 {
      if is_trusted and not amount.allows(pounds, from.map(place => world.held[place])) { continue }
      var changed = world
      if from is some(place) { changed.held[place] -= pounds }
      if to is some(place) { changed.held[place] += pounds }
      if step is :spread(_, _) { changed.on_roads += pounds }
      if every i in 0..4 { 0 <= changed.held[i] <= capacities[i] } { next.add(changed) }
    }
  }

  next.keys()
}

fn extent(worlds: [World], figure: fn(World) -> Int) -> Range {
  figures = worlds.map(figure)
  Range { low: figures.min() else panic("no worlds"), high: figures.max() else panic("no worlds") }
}

// A step that makes a contradiction is checked and then left out, so that histories get long.
test "the figures and the contradictions are those of the model" (steps: Steps) {
  set_time_limit(120s)
  var kept = List<Step>(), worlds = first_worlds()
  for step in steps {
    history = kept + [step]
    found = assess(ledger_of(county, history.map(each => each.written())))
    next = after(worlds, step)
    expect found.contradictions.is_empty() == (not next.is_empty())

    // The records that are named have to clash with no help from the others.
    for contradiction in found.contradictions {
      var left = first_worlds()
      for index, earlier in history {
        left = after(left, earlier, is_trusted: contradiction.lines.has(names.size + index))
      }

      expect left.is_empty()
    }

    if next.is_empty() { continue }
    (kept, worlds) = (history, next)
    for place, name in names {
      expect found.held[name] == extent(worlds, world => world.held[place])
    }

    expect found.totals == Totals {
      in_county: extent(worlds, world => world.held.sum()),
      on_roads: extent(worlds, world => world.on_roads),
    }
  }
}
