// Why a dispatcher's command isn't answered or carried out. The connection stays open after each.
pub type Refusal =
  | unknown_route
  | unknown_vehicle
  | not_on_route
  | no_stop
  | already_held
  | bad_minutes
  | not_held
  | no_call
  | try_later

pub fn Refusal.reply(self) -> Text { "ERR {@name}\n" }
