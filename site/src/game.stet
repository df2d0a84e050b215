// The state of the page, and all that can change it.
import ./footwork { step_seconds }
import ./party { Party }
import ./season { Ball }

pub var party = new_party(:vicarage)

fn new_party(ball: Ball) -> Party { Party(ball, Random.below(1_000_000)) }

pub fn splash() { _ = @party.splash() }

task keep_time {
  var last_frame = await Window.next_frame(), owed = 0.0
  loop {
    now = await Window.next_frame()

    // A hidden tab gets no frames, so a long gap counts as a short one.
    owed += min(now - last_frame, 100.0) / 1000.0
    last_frame = now

    // Rounding to the nearest step keeps a 60 Hz screen from getting none and then two.
    while owed > step_seconds / 2.0 {
      @party.step()
      owed -= step_seconds
    }
  }
}
