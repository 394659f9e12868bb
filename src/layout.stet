// The machines of a line, in order, and the conveyors between them.

import ./sheet { Column, Mistake, Row }

type Thousandths = Decimal(3)

// Items per minute.
pub type Rate = Thousandths where it > 0

pub data Machine {
  name: Text,
  rate: Rate,
  upstream_delay: Size = 0,    // how many seconds it can go on feeling a stop of the one before
  downstream_delay: Size = 0,  // and of the one after
}

// Each conveyor comes after the machine with the same position.
pub type Layout { pub readonly machines: List<Machine>, conveyors: List<Conveyor> }
  where machines.size > 0
  claim are_connected(@machines, @conveyors)

// The position of the machine with the lowest rate, and the last of them in a tie.
pub fn Layout.slowest(self) -> Size {
  claim result < @machines.size
  claim every at, machine in @machines {
    @machines[result].rate <= machine.rate
      and if at > result { @machines[result].rate < machine.rate }
  }

  var slowest = 0
  for at, machine in @machines {
    if machine.rate <= @machines[slowest].rate { slowest = at }
  }

  slowest
}

// The conveyor after a machine. A delay that was measured replaces the one from its capacity.
type Conveyor = holds(Size) | delays(Size)

// A conveyor's delay is the fewest whole seconds in which the waiting machine can empty or fill it.
// A rate's units are thousandths of an item in 60 seconds.
spec fn Conveyor.has_delay(self, waiting_rate: Rate, seconds: Int) -> Bool {
  match self {
    :delays(measured) => seconds == measured
    :holds(items) =>
      (seconds - 1) * waiting_rate.units < items * 1000 * 60 <= seconds * waiting_rate.units
  }
}

// Each machine has the delays of the conveyors on either side of it, at its own rate.
spec fn are_connected(machines: [Machine], conveyors: [Conveyor]) -> Bool {
  conveyors.size == max(machines.size - 1, 0) and every at, conveyor in conveyors {
    conveyor.has_delay(machines[at].rate, machines[at].downstream_delay)
      and conveyor.has_delay(machines[at + 1].rate, machines[at + 1].upstream_delay)
  }
}

// Returns none if the delay is too long to count.
fn Conveyor.delay(self, waiting_rate: Rate) -> Size? {
  claim if result is some(seconds) {
    @has_delay(waiting_rate, seconds)
  } else {
    every seconds: Size { not @has_delay(waiting_rate, seconds) }
  }

  match self {
    :delays(seconds) => seconds
    :holds(items) => Size.of(try items.mul_div(60_000, waiting_rate.units, :up))
  }
}

const columns: List<Column> = [
  Column { name: "machine" },
  Column { name: "rate" },
  Column { name: "capacity" },
  Column { name: "delay", need: :optional_unless_misnamed },
]

fn read_rate(row: Row) -> Rate {
  cell = row.cell("rate")
  if Thousandths.read(cell) is some(rate) and rate > 0 { return rate }
  fail row.mistake("the rate \"{cell}\" isn't a number above 0 with at most 3 decimal places")
}

// Returns none for an empty cell.
fn read_count(row: Row, column: Str) -> Size? {
  cell = row.cell(column)
  if cell.is_empty() { return none }
  number = cell.to_int() else fail row.mistake("the {column} \"{cell}\" isn't a whole number")
  if number < 0 { fail row.mistake("the {column} can't be negative") }
  Size.of(number) else fail row.mistake("the {column} is too large")
}

fn read_conveyor(row: Row) -> Conveyor? {
  capacity = read_count(row, "capacity")
  if read_count(row, "delay") is some(seconds) { :delays(seconds) } else { :holds(try capacity) }
}

fn connect(edit before: Machine, between: Conveyor, edit after: Machine) {
  too_large = Mistake { message: "the capacity of the conveyor after {before.name} is too large" }
  before.downstream_delay = between.delay(before.rate) else fail too_large
  after.upstream_delay = between.delay(after.rate) else fail too_large
}

// Reads a CSV file with a row for each machine and the conveyor after it. The last machine's leads
// to no neighbor, so it isn't needed.
pub fn parse(text: Str) -> Layout {
  var machines = List<Machine>(), conveyors = List<Conveyor>()
  var names = Set<Text>(), last_conveyor: Conveyor? = none
  sheet.each_row(text, columns, row => {
    // Each machine is connected to the one before as it's added.
    invariant are_connected(machines, conveyors)

    name = row.cell("machine")
    if name.is_empty() { fail row.mistake("the machine has no name") }
    if names.has(name) { fail row.mistake("{name} is in the line twice") }
    names.add(name)

    var machine = Machine { name, rate: read_rate(row) }
    if edit machines.last() is some(before) {
      between = last_conveyor
        else fail Mistake { message: "the conveyor after {before.name} has no capacity" }
      connect(edit before, between, edit machine)
      conveyors.push(between)
    }

    machines.push(machine)
    last_conveyor = read_conveyor(row)
  })

  if machines.is_empty() { fail Mistake { message: "the line has no machines" } }
  Layout { machines, conveyors }
}
