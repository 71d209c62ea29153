// Decides what can be said about a spot from its echoes.
import ./agreement { agreed_interval, two_agree }
import ./calibration { Calibration }
import ./driver { Sounding }
import ./units { Microns }

pub table Doubt | meaning: Str {
  too_close     | "the echoes are too close to time, so the metal may be under 0.5 mm or deeply pitted"
  too_few       | "the echoes faded before there were two intervals"
  disagreeing   | "no two echo intervals agree"
}

// A spot is unmeasured if the probe had poor contact, and doubtful if its echoes give no thickness.
pub type Reading = thickness(Microns) | doubtful(Doubt) | unmeasured

pub fn interpret(sounding: Sounding, calibration: Calibration) -> Reading {
  claim (result is :thickness(_)) == (sounding is :train(train) and two_agree(train.intervals))
  claim (result is :unmeasured) == (sounding is :poor_contact)
  claim if result is :thickness(metal) and sounding is :train(train) {
    agreed_interval(train.intervals) is some(interval) and metal == calibration.thickness(interval)
  }

  match sounding {
    :poor_contact => :unmeasured
    :too_close => :doubtful(:too_close)
    :train(train) => {
      interval = agreed_interval(train.intervals)
        else return :doubtful(if train.intervals.size < 2 { :too_few } else { :disagreeing })
      :thickness(calibration.thickness(interval))
    }
  }
}
