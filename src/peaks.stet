// The highest value along each shaft, leaving out any one apartment. Keeping these saves comparing
// every two rooms along a tall shaft.

pub data Reading { shaft: Size, apartment: Size, value: Int }

// `runner_up` is the highest value of any apartment but the one that has the highest of all.
data Peak { apartment: Size, highest: Int, runner_up: Int? = none }

fn Peak.add(edit self, apartment: Size, value: Int) {
  if apartment == @apartment {
    @highest = max(@highest, value)
  } else if value > @highest {
    self = Peak { apartment, highest: value, runner_up: @highest }
  } else {
    @runner_up = max(@runner_up else value, value)
  }
}

pub type Peaks { by_shaft: Map<Size, Peak> = Map() }

pub fn Peaks.of(readings: [Reading]) -> Peaks {
  var peaks = Peaks {}
  for reading in readings { peaks.add(reading) }
  peaks
}

fn Peaks.add(edit self, reading: Reading) {
  Reading { shaft, apartment, value } = reading
  @by_shaft.get_or_insert(shaft, Peak { apartment, highest: value }).add(apartment, value)
}

// Returns none if no other apartment has a reading on the shaft.
pub fn Peaks.highest_outside(self, shaft: Size, apartment: Size) -> Int? {
  peak = try @by_shaft.get(shaft)
  if peak.apartment == apartment { peak.runner_up } else { peak.highest }
}
