// What `plan` or `watch` came to, going by its last sample.
import ./census { Census }
import ./planner { Patience }
import ./rules { Rules }
import ./track { Track }

// Whether any thread is known to be away from its intended priority.
pub type Outcome = in_order | out_of_order

pub fn out_of_order(rules: Rules, patience: Patience, census: Census) -> List<Track> {
  census.tracks.values().filter(track => planner.decide(rules, patience, track).is_out_of_order())
}

pub spec fn outcome_of(rules: Rules, patience: Patience, census: Census) -> Outcome {
  is_any_off = any _, track in census.tracks {
    planner.decide(rules, patience, track).is_out_of_order()
  }

  if is_any_off { :out_of_order } else { :in_order }
}
