// Why the room refuses a line, and how that's worded.
part of room

pub type Refusal =
  | check_in_closed
  | courtroom_done
  | not_summoned(Badge)
  | already_checked_in(Badge)
  | not_in_this_courtroom(Badge, Departure)
  | listed_twice(Badge, Departure)
  | not_returned(Badge)
  | not_in_room(Badge, Place)
  | recalled_twice(Badge)
  | nothing_to_cancel
  | no_panel_yet

// How the jurors that a line names leave their courtroom.
pub table Departure | words: Str {
  returned          | "taken back"
  excused           | "excused"
}

pub fn Refusal.message(self) -> Text {
  match self {
    :check_in_closed => "check-in has closed"
    :courtroom_done => "this courtroom is done for the day"
    :not_summoned(badge) => "badge {badge} isn't on the summons list"
    :already_checked_in(badge) => "badge {badge} has already checked in"
    :not_in_this_courtroom(badge, departure) =>
      "badge {badge} isn't in this courtroom, so nobody is {departure.words}"
    :listed_twice(badge, departure) =>
      "badge {badge} is listed twice, so nobody is {departure.words}"
    :not_returned(badge) => "badge {badge} wasn't returned by this trial, so nobody is recalled"
    :not_in_room(badge, place) => "badge {badge} {place.words()}, so nobody is recalled"
    :recalled_twice(badge) => "badge {badge} is listed twice, so nobody is recalled"
    :nothing_to_cancel => "this courtroom has no pending request"
    :no_panel_yet => "this trial has had no panel"
  }
}

fn Place.words(self) -> Text {
  match self {
    :waiting => "is in the assembly room"
    :in_courtroom(courtroom) | :seated(:by_closing(courtroom)) => "is in {courtroom}"
    :released => "has been released"
    :excused => "has been excused"
    :seated(:by_next) => "has been seated"
  }
}
