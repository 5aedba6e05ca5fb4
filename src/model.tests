// Compares the assessment with a model that lists every way that a tiny county could stand.
import ./amounts { Range }
import ./assessment { Totals, assess }
import ./helpers { ledger_of }

table Shed | place: Size {
  north    | 0
  south    | 1
}

table Truck | place: Size {
  t1        | 2
  t2        | 3
}

table Loader | least: Int | most: Int {
  cat        | 1          | 3
  deere      | 2          | 4
}

const names: [Str; 4] = ["north", "south", "t1", "t2"]
const capacities = [5, 3, 3, 2]
const county = """
  shed north capacity 5lb
  shed south capacity 3lb
  truck t1 capacity 3lb
  truck t2 capacity 2lb
  loader cat bucket 1..3lb
  loader deere bucket 2..4lb
  """

type Place = Size where it < 4
type Small = Int where 0 <= it <= 3
data Weight { low: Small, slack: Small }
data Count { loader: Loader, halves: Small, has_slack: Bool }

type Amount =
  | unknown
  | all
  | weighed(Weight)
  | weighed_twice(Weight, Weight)
  | counted(Count)
  | all_counted(Count)
  | counted_and_weighed(Count, Weight)

type Step =
  | survey(Place, Weight)
  | delivery(Place, Weight)
  | counted_delivery(Place, Count, Weight?)
  | load(Shed, Truck, Amount)
  | unload(Truck, Shed, Amount)
  | spread(Truck, Amount)
  | loss(Place, Amount)

type Steps = List<Step> where it.size <= 12

fn Weight.written(self) -> Text { "{@low}..{@low + @slack}lb" }
fn Weight.allows(self, pounds: Int) -> Bool { @low <= pounds <= @low + @slack }

fn Count.most_halves(self) -> Int {
  @halves + if @has_slack { 1 } else { 0 }
}

fn Count.written(self) -> Text {
  "{F64(@halves) / 2}..{F64(@most_halves()) / 2} buckets by {@loader}"
}

// The least and the most that each loader's bucket may hold.
type Sizes = List<Range>

// Rounding outward adds less than a pound to a load.
fn Count.allows(self, pounds: Int, sizes: Sizes) -> Bool {
  size = sizes[Int(@loader)]
  size.low * @halves - 2 < 2 * pounds < size.high * @most_halves() + 2
}

// It also adds less than a pound to a bucket, so a size has to miss by both.
fn Count.rules_out(self, size: Int, weight: Weight) -> Bool {
  (least, most) = (2 * weight.low, 2 * (weight.low + weight.slack))
  is_too_small = (size + 1) * @most_halves() <= least and size * @most_halves() <= least - 2
  is_too_large = (size - 1) * @halves >= most and size * @halves >= most + 2
  is_too_small or is_too_large
}

fn Amount.written(self) -> Text {
  match self {
    :unknown => "?"
    :all => "all"
    :weighed(weight) => weight.written()
    :weighed_twice(first, second) => "{first.written()} {second.written()}"
    :counted(count) => count.written()
    :all_counted(count) => "all {count.written()}"
    :counted_and_weighed(count, weight) => "{count.written()} {weight.written()}"
  }
}

fn Amount.allows(self, pounds: Int, available: Int?, sizes: Sizes) -> Bool {
  match self {
    :unknown => true
    :all => available == pounds
    :weighed(weight) => weight.allows(pounds)
    :weighed_twice(first, second) => first.allows(pounds) and second.allows(pounds)
    :counted(count) => count.allows(pounds, sizes)
    :all_counted(count) => available == pounds and count.allows(pounds, sizes)
    :counted_and_weighed(count, weight) => count.allows(pounds, sizes) and weight.allows(pounds)
  }
}

fn Step.amount(self) -> Amount {
  match self {
    :survey(_, weight) | :delivery(_, weight) => :weighed(weight)
    :counted_delivery(_, count, none) => :counted(count)
    :counted_delivery(_, count, some(weight)) => :counted_and_weighed(count, weight)
    :load(_, _, amount) | :unload(_, _, amount) | :spread(_, amount) | :loss(_, amount) => amount
  }
}

fn Step.written(self) -> Text {
  match self {
    :survey(place, weight) => "survey {names[place]} {weight.written()}"
    :delivery(place, weight) => "delivery {names[place]} {weight.written()}"
    :counted_delivery(place, _, _) => "delivery {names[place]} {@amount().written()}"
    :load(shed, truck, amount) => "load {shed} {truck} {amount.written()}"
    :unload(truck, shed, amount) => "unload {truck} {shed} {amount.written()}"
    :spread(truck, amount) => "spread {truck} {amount.written()}"
    :loss(place, amount) => "loss {names[place]} {amount.written()}"
  }
}

data World { held: [Int; 4], on_roads: Int = 0 }

type Rooms = List<Int>

fn first_worlds(rooms: Rooms) -> List<World> {
  var worlds = List<World>()
  for north in 0..=rooms[0] {
    for south in 0..=rooms[1] {
      for first in 0..=rooms[2] {
        for second in 0..=rooms[3] { worlds.push(World { held: [north, south, first, second] }) }
      }
    }
  }

  worlds
}

// The worlds that can follow these. A step that isn't trusted happened, but may be of any amount.
fn after(worlds: [World], step: Step, rooms: Rooms, sizes: Sizes, is_trusted: Bool) -> List<World> {
  var from: Size? = none, to: Size? = none
  match step {
    :survey(place, weight) =>
      return worlds.filter(world => weight.allows(world.held[place]) or not is_trusted)
    :delivery(place, _) | :counted_delivery(place, _, _) => to = place
    :load(shed, truck, _) => (from, to) = (shed.place, truck.place)
    :unload(truck, shed, _) => (from, to) = (truck.place, shed.place)
    :spread(truck, _) => from = truck.place
    :loss(place, _) => from = place
  }

  amount = step.amount()
  var next = Set<World>()
  for world in worlds {
    for pounds in 0..=rooms[Shed.north.place] {
      available = from.map(place => world.held[place])
      if is_trusted and not amount.allows(pounds, available, sizes) { continue }
      var changed = world
      if from is some(place) { changed.held[place] -= pounds }
      if to is some(place) { changed.held[place] += pounds }
      if step is :spread(_, _) { changed.on_roads += pounds }
      if every i in 0..4 { 0 <= changed.held[i] <= rooms[i] } { next.add(changed) }
    }
  }

  next.keys()
}

// The declarations are the first lines, and the steps follow.
fn line_of_loader(loader: Loader) -> Size { names.size + Int(loader) }
fn line_of_step(index: Size) -> Size { names.size + Loader.all.size + index }

// Half a bucket of this size overfills any place, so a larger one would allow nothing new.
const any_size = 14

// The sizes that the trusted lines leave, or none if they leave a loader with no size.
fn sizes_from(history: [Step], is_trusted: fn(Size) -> Bool) -> Sizes? {
  var sizes = Sizes()
  for loader in Loader.all {
    var left = List.filled_by(any_size + 1, size => size)
    if is_trusted(line_of_loader(loader)) {
      left.retain(size => loader.least <= size <= loader.most)
    }

    for index, step in history {
      :counted_and_weighed(count, weight) = step.amount() else continue
      if count.loader == loader and is_trusted(line_of_step(index)) {
        left.retain(size => not count.rules_out(size, weight))
      }
    }

    sizes.push(Range { low: try left.min(), high: try left.max() })
  }

  sizes
}

// A weighed load bears on the earlier loads too, so each history is gone through from its start.
fn worlds_after(history: [Step], is_trusted: fn(Size) -> Bool) -> List<World> {
  sizes = sizes_from(history, is_trusted) else return []

  // A place may be a little larger than its line says, unless that's trusted.
  rooms =
    List.filled_by(names.size, place => capacities[place] + if is_trusted(place) { 0 } else { 1 })
  var worlds = first_worlds(rooms)
  for index, step in history {
    worlds = after(worlds, step, rooms, sizes, is_trusted(line_of_step(index)))
  }

  worlds
}

fn extent(worlds: [World], figure: fn(World) -> Int) -> Range {
  figures = worlds.map(figure)
  Range { low: figures.min() else panic("no worlds"), high: figures.max() else panic("no worlds") }
}

// A step that makes a contradiction is checked and then left out, so that histories get long.
fn compare_with_model(steps: [Step]) {
  var kept = List<Step>()
  for step in steps {
    history = kept + [step]
    found = assess(ledger_of(county, history.map(each => each.written())))
    worlds = worlds_after(history, _ => true)
    expect found.contradictions.is_empty() == (not worlds.is_empty())

    // The records that are named have to contradict each other with no help from the rest.
    for contradiction in found.contradictions {
      expect worlds_after(history, line => contradiction.lines.has(line)).is_empty()
    }

    // No records are reported twice over.
    expect Set.of(found.contradictions.map(each => each.lines)).size == found.contradictions.size

    if worlds.is_empty() { continue }
    kept = history
    for place, name in names {
      expect found.held[name] == extent(worlds, world => world.held[place])
    }

    expect sizes_from(history, _ => true)
      == Loader.all.map(loader => found.buckets[loader.name].size.range)
    expect found.totals == Totals {
      in_county: extent(worlds, world => world.held.sum()),
      on_roads: extent(worlds, world => world.on_roads),
    }
  }
}

test "the figures and the contradictions are those of the model" (steps: Steps) {
  set_time_limit(120s)
  compare_with_model(steps)
}

type Sample = Weight where it.low > 0
data Sizing { count: Count, weight: Sample, is_first: Bool }

// Here one load always sizes the bucket that the others are counted in.
test "figures that rest on a bucket which a weighed load has narrowed are those of the model" (
  sizing: Sizing,
  surveyed: Weight,
  loads: [(Count, Weight); 3],
) {
  set_time_limit(120s)
  weighed: List<Step> = [:counted_delivery(Shed.south.place, sizing.count, sizing.weight)]
  var counted: List<Step> = [:survey(Shed.north.place, surveyed)]
  for (count, left) in loads {
    counted.push(:loss(Shed.north.place, :counted(Count { ..count, loader: sizing.count.loader })))
    counted.push(:survey(Shed.north.place, left))
  }

  compare_with_model(if sizing.is_first { weighed + counted } else { counted + weighed })
}
