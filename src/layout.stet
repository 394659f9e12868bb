// The machines of a line, in order, and the conveyors between them.

import ./sheet { Mistake, Row }

type Thousandths = Decimal(3)

// Items per minute.
pub type Rate = Thousandths where it > 0

pub data Machine {
  name: Text,
  rate: Rate,
  upstream_delay: Size = 0,    // how many seconds it can go on feeling a stop of the one before
  downstream_delay: Size = 0,  // and of the one after
}

pub data Layout { machines: List<Machine> } where machines.size > 0

// The conveyor after a machine. A delay that was measured replaces the one from its capacity.
type Conveyor = holds(Size) | delays(Size)

// A conveyor's delay is the time that the waiting machine takes to empty or fill it, rounded up.
// Returns none if that's too long to count.
fn Conveyor.delay(self, waiting_rate: Rate) -> Size? {
  match self {
    :delays(seconds) => seconds
    :holds(items) => Size.of(try items.mul_div(60_000, waiting_rate.units, :up))
  }
}

fn read_rate(row: Row) -> Rate {
  cell = row.cell("rate")
  if Thousandths.read(cell) is some(rate) and rate > 0 { return rate }
  fail row.mistake("the rate \"{cell}\" isn't a number above 0 with at most 3 decimal places")
}

// Returns none for an empty cell.
fn read_count(row: Row, column: Str) -> Size? {
  cell = row.cell(column)
  if cell.is_empty() { return none }
  number = cell.to_int() else fail row.mistake("the {column} \"{cell}\" isn't a whole number")
  if number < 0 { fail row.mistake("the {column} can't be negative") }
  Size.of(number) else fail row.mistake("the {column} is too large")
}

fn read_conveyor(row: Row) -> Conveyor? {
  capacity = read_count(row, "capacity")
  if read_count(row, "delay") is some(seconds) { :delays(seconds) } else { :holds(try capacity) }
}

fn connect(edit before: Machine, conveyor: Conveyor?, edit after: Machine) {
  between = conveyor
    else fail Mistake { message: "the conveyor after {before.name} has no capacity" }
  too_large = Mistake { message: "the capacity of the conveyor after {before.name} is too large" }
  before.downstream_delay = between.delay(before.rate) else fail too_large
  after.upstream_delay = between.delay(after.rate) else fail too_large
}

// Reads a CSV file with a row for each machine and the conveyor after it. The last machine's leads
// to no neighbor, so it isn't needed.
pub fn parse(text: Str) -> Layout {
  var machines = List<Machine>(), names = Set<Text>(), last_conveyor: Conveyor? = none
  sheet.each_row(text, ["machine", "rate", "capacity"], row => {
    name = row.cell("machine")
    if name.is_empty() { fail row.mistake("the machine has no name") }
    if names.has(name) { fail row.mistake("{name} is in the line twice") }
    names.add(name)

    var machine = Machine { name, rate: read_rate(row) }
    if edit machines.last() is some(before) { connect(edit before, last_conveyor, edit machine) }
    machines.push(machine)
    last_conveyor = read_conveyor(row)
  })

  if machines.is_empty() { fail Mistake { message: "the line has no machines" } }
  Layout { machines }
}
