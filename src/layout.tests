import random
import ./drawing { pick }

fn delays(text: Str) -> List<(Size, Size)> {
  parse(text).machines.map(machine => (machine.upstream_delay, machine.downstream_delay))
}

fn mistake_in(text: Str) -> Text {
  _ = parse(text) catch e { return "{e.line else 0}: {e.message}" }
  "no mistake"
}

const header = "machine,rate,capacity\n"

test "a delay is the time that the waiting machine takes to empty or fill the conveyor" {
  expect delays("{header}a,60,100\nb,120,0\nc,60\n") == [(0, 100), (50, 0), (0, 0)]
}

test "a delay is rounded up, and a rate may have a fraction" {
  expect delays("{header}a,7.5,1\nb,1000,\n") == [(0, 8), (1, 0)]
}

test "a measured delay replaces the capacity's" {
  expect delays("machine,rate,capacity,delay\na,60,100,7\nb,60,,3\nc,60,20,\nd,60,,\n")
    == [(0, 7), (7, 3), (3, 20), (20, 0)]
}

test "a line can be one machine, and a conveyor after the last is ignored" {
  expect delays("{header}a,60,100\n") == [(0, 0)]
}

test "a spreadsheet's habits are accepted" {
  layout =
    parse("\u{feff}Capacity; Machine ;Note;RATE\r\n10; case packer ;x;60\r\n;;;\r\n;b;;30\r\n")
  expect layout.machines == [
    Machine { name: "case packer", rate: 60, downstream_delay: 10 },
    Machine { name: "b", rate: 30, upstream_delay: 20 },
  ]
}

test "a no-break space doesn't hide the measured delays" {
  expect delays("machine,rate,capacity,delay\u{a0}\na,60,1,60\nb,60\n") == [(0, 60), (60, 0)]
}

test "columns that are ignored may have the same name" {
  expect delays("machine,rate,unit,capacity,unit\na,60,bpm,5,bottles\nb,60\n") == [(0, 5), (5, 0)]
}

// Returns a heading with the word "delay" in it, in any case. It's often no more than that.
fn delay_heading(edit rng: random.Rng) -> Text {
  word =
    "delay".chars.map(c => if rng.below(2) == 0 { "{c}" } else { "{c}".upper_ascii() }).join("")
  before = pick(edit rng, ["", "", "", "Belt ", "max_", "Ü"])
  after = pick(edit rng, ["", "", "", " (s)", "s", "_sec"])
  "{before}{word}{after}"
}

test "a file with a heading about delays either has its delays used, or is refused" (seed: u64) {
  var rng = random.new(seed)
  headings = List.filled_by(1 + rng.below(3), _ => delay_heading(edit rng))
  cells = List.filled_by(headings.size, at => "{at}")
  text = "machine,rate,capacity,note, {headings.join(" , ")}\na,60,9,,{cells.join(",")}\nb,60\n"

  match List
      .filled_by(headings.size, at => at)
      .filter(at => headings[at].lower_ascii() == "delay") {
    [] => expect mistake_in(text) == "0: the column \"{headings[0]}\" must be named \"delay\""
    [at] => expect delays(text) == [(0, at), (at, 0)]
    else => expect mistake_in(text) == "0: the header has \"delay\" twice"
  }
}

test "a misnamed delay is reported after a repeated or missing column, and before a row" {
  expect mistake_in("Delay (s),machine,rate,capacity,rate\n") == "0: the header has \"rate\" twice"
  expect mistake_in("Delay (s),machine,rate\n") == "0: the header has no \"capacity\" column"
  expect mistake_in("Delay (s);machine;rate;capacity\n;a;fast;1\n")
    == "0: the column \"Delay (s)\" must be named \"delay\""
}

test "a blank row may come before the header" {
  expect delays(",,\n{header}a,60,5\nb,60\n") == [(0, 5), (5, 0)]
}

test "a mistake in the line's file is refused" {
  expect mistake_in("") == "0: the file is empty"
  expect mistake_in("machine,rate,capacity,Rate\n") == "0: the header has \"rate\" twice"
  expect mistake_in("machine,rate,capacity,delay,delay\n") == "0: the header has \"delay\" twice"
  expect mistake_in("{header}a,7,5,10\n") == "2: the row has more cells than the header"
  expect mistake_in("machine,capacity\na,1\n") == "0: the header has no \"rate\" column"
  expect mistake_in(header) == "0: the line has no machines"
  expect mistake_in("{header},60,1\n") == "2: the machine has no name"
  expect mistake_in("{header}a,60,1\na,60,\n") == "3: a is in the line twice"
  expect mistake_in("{header}a,60,\nb,60,5\n") == "0: the conveyor after a has no capacity"
  expect mistake_in("{header}a,60,-1\n") == "2: the capacity can't be negative"
  expect mistake_in("{header}a,60,1.5\n") == "2: the capacity \"1.5\" isn't a whole number"
  expect mistake_in("{header}a,60,{Int.max_value()}\n") == "2: the capacity is too large"
  expect mistake_in("{header}a,0.001,{1 << 55}\nb,60,\n")
    == "0: the capacity of the conveyor after a is too large"
  expect mistake_in("{header}a,60,{1 << 55}\nb,0.001,\n")
    == "0: the capacity of the conveyor after a is too large"
  expect mistake_in("{header}a,60,\"1\n") == "2: a quote isn't closed"
}

test "a rate has to be a number above zero" {
  rate = each("", "0", "-5", "fast", "0.0001")
  expect mistake_in("{header}a,{rate},\n")
    == "2: the rate \"{rate}\" isn't a number above 0 with at most 3 decimal places"
}
