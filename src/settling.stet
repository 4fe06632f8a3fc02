// How long a thread's name and roles have lasted, and for how long they've failed to.

pub data Settling {
  // How many samples in a row have shown the latest name and roles.
  steady_samples: Int = 1,

  // How many turns have ended before its name and roles had settled, since the last that could
  // judge it.
  unsettled_samples: Size = 0,
}

pub fn Settling.count_sample(edit self, is_same: Bool) {
  @steady_samples = if is_same { @steady_samples + 1 } else { 1 }
}

// A name that settles, but never lasts until it's measured, doesn't get the thread judged either.
pub fn Settling.end_turn(edit self, settle: Int, is_measuring: Bool) {
  if @steady_samples < settle {
    @unsettled_samples += 1
  } else if not is_measuring {
    @unsettled_samples = 0
  }
}
