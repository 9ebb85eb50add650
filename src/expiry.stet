// Removes the sightings, holds and confirmations that are too old, or whose routes have since
// changed, and saves that holds have lapsed.
import tasks
import server/rules
import ./state { database, retention }

// Positions wait while a batch is removed.
const batch_size = 5000

// Saves lapses and removes what's too old, until it's canceled.
pub fn sweep_every_minute() {
  while tasks.sleep(1m) is :woke {
    save_lapses(Clock.now().seconds())
    forget_before(Clock.now().seconds() - retention) catch e {
      Log.line("can't remove old positions: {e}")
    }
  }
}

// Until a lapse is saved, putting the clock back would reopen its hold.
pub fn save_lapses(now: Int) {
  if database.state().holds.overdue(now).is_empty() { return }
  database.change(rules.no_caller(), (draft, _) => draft.lapse_holds(now)) catch e {
    Log.line("can't save that holds have lapsed: {e}")
  }
}

// Call this before serving. The hash is saved last, so after a crash the next start carries on.
pub fn use_routes(hash: Str) {
  if database.state().routes_hash == hash { return }
  Log.line("these routes are new, so no earlier positions are kept")
  forget_before(Int.max_value())
  database.change(rules.no_caller(), (draft, _) => draft.adopt_routes(hash))
}

fn forget_before(time: Int) {
  loop {
    removed =
      database.change(rules.no_caller(), (draft, _) => draft.forget_before(time, batch_size))
    if removed < batch_size { return }
  }
}
