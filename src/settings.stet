// The options that every command shares, and how many samples they need to judge a thread.
import ./census { Window }
import ./planner { Patience }
import ./rules { Rules }

pub type Interval = Duration where it >= 1ms, "has to be at least 1ms"

pub data Settings {
  patience: Patience = Patience {},
  interval: Interval = 250ms,
  window: Window = 1s,
}

// Whether a steady thread has settled after this many samples, and been measured if a rule asks.
pub spec fn can_judge(rules: Rules, settings: Settings, samples: Int) -> Bool {
  asks_about_activity = any rule in rules.in_order {
    any condition in rule.conditions { condition is not (:name(_) | :role(_)) }
  }

  paused = (samples - 1) * settings.interval.micros()
  samples >= settings.patience.settle
    and (paused >= settings.window.micros() or not asks_about_activity)
}

pub fn samples_needed(rules: Rules, settings: Settings) -> Int {
  claim every samples: Int { can_judge(rules, settings, samples) == (samples >= result) }

  if not rules.in_order.any(rule => rule.asks_about_activity()) { return settings.patience.settle }
  pauses = settings.window.micros().ceil_div(settings.interval.micros())
  max(settings.patience.settle, pauses + 1)
}
