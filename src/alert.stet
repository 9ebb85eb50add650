// Notices when a vehicle doesn't simply carry on along its route.
import ./skip { Skip }
import ./track { max_silence, Place, Track }

// A shortcut is a detour that no position was sent from.
pub type Kind = detour | rejoined | shortcut | turnaround | route_change

// `left` is the vehicle's last place before it happened, and `skipped_metres` begin there. Those
// are only saved, since ALERTS counts the sighting's bypassed stops.
pub data Alert { kind: Kind, left: Place, skipped_metres: Int = 0 }

// `skipped` is what the vehicle skipped between the two tracks.
pub fn notice(before: Track, now: Track, skipped: Skip?) -> Alert? {
  // An alert gives the vehicle's last place, and just the metres that it skipped from there.
  claim if result is some(alert) {
    before.last_place() == alert.left and alert.skipped_metres == (skipped?.metres else 0)
  }

  // Between two places on one route, there's an alert only if it turned early or went round.
  claim if result is not none
      and before.status is :on_route(from)
      and now.status is :on_route(end)
      and from.route == end.route {
    skipped?.cause is some(:turned_early) | some(:went_round)
  }

  left = try before.last_place()
  if now.fix.time - before.fix.time > max_silence { return none }
  was_on_route = before.status is :on_route(_)
  kind: Kind = match skipped?.cause {
    some(:turned_early) => :turnaround
    some(:went_round) => if was_on_route { :shortcut } else { :rejoined }
    some(:wrong_pass) => return none
    none => match now.status {
      :off_route(_, _) if was_on_route => :detour
      :on_route(place) if place.route != left.route => :route_change
      :on_route(_) if not was_on_route => :rejoined
      :on_route(_) | :off_route(_, _) | :unplaced => return none
    }
  }

  Alert { kind, left, skipped_metres: skipped?.metres else 0 }
}
