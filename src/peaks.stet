// The highest value along each shaft, leaving out any one apartment.

pub data Reading { shaft: Size, apartment: Size, value: Int }

// `runner_up` is the highest value of any apartment but the one that has the highest of all.
data Peak { apartment: Size, highest: Int, runner_up: Int? = none }
  where (runner_up else highest) <= highest

fn Peak.add(edit self, apartment: Size, value: Int) {
  if apartment == @apartment {
    @highest = max(@highest, value)
  } else if value > @highest {
    self = Peak { apartment, highest: value, runner_up: @highest }
  } else {
    @runner_up = max(@runner_up else value, value)
  }
}

pub type Peaks { by_shaft: Map<Size, Peak> = Map() }

pub fn Peaks.of(readings: [Reading]) -> Peaks {
  claim result.summarizes(readings)

  var peaks = Peaks {}
  for reading in readings { peaks.add(reading) }

  peaks
}

// No other apartment's reading is above the answer of `highest_outside`, and one of them is at it.
pub spec fn Peaks.summarizes(self, readings: [Reading]) -> Bool {
  (every reading in readings {
    every apartment: Size {
      if reading.apartment != apartment {
        @highest_outside(reading.shaft, apartment) is some(highest) and highest >= reading.value
      }
    }
  })
    and every shaft: Size, apartment: Size {
      if @highest_outside(shaft, apartment) is some(highest) {
        any reading in readings {
          reading.shaft == shaft and reading.apartment != apartment and reading.value == highest
        }
      }
    }
}

fn Peaks.add(edit self, reading: Reading) {
  claim every on: Size, left_out: Size {
    before = (old self).highest_outside(on, left_out)
    if on == reading.shaft and left_out != reading.apartment {
      @highest_outside(on, left_out) == max(before else reading.value, reading.value)
    } else {
      @highest_outside(on, left_out) == before
    }
  }

  Reading { shaft, apartment, value } = reading
  @by_shaft.get_or_insert(shaft, Peak { apartment, highest: value }).add(apartment, value)
}

// Returns none if no other apartment has a reading on the shaft.
pub fn Peaks.highest_outside(self, shaft: Size, apartment: Size) -> Int? {
  peak = try @by_shaft.get(shaft)
  if peak.apartment == apartment { peak.runner_up } else { peak.highest }
}
