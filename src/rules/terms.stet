// The words that the rules in this folder share. Each rule is about one line: its `event`, the
// `notices` that it led to, and the room `before` and `after` it. `Clerk.handle` claims them all.
part of clerk

spec fn panels_in(notices: [Notice]) -> [Panel] {
  notices.flat_map(notice => if notice is :sent(panel) { [panel] } else { [] })
}

spec fn released_in(notices: [Notice]) -> [Badge] {
  notices.flat_map(notice => if notice is :released(badges) { badges } else { [] })
}

spec fn recalled_in(notices: [Notice]) -> [Badge] {
  notices.flat_map(notice => if notice is :recalled(_, badges) { badges } else { [] })
}

spec fn excused_in(notices: [Notice]) -> [Badge] {
  notices.flat_map(notice => if notice is :excused(_, badges) { badges } else { [] })
}

spec fn seated_in(notices: [Notice]) -> [Badge] {
  notices.flat_map(notice => if notice is :seated(_, jury) { jury } else { [] })
}

spec fn turned_down_in(notices: [Notice]) -> [Request] {
  notices.flat_map(notice => if notice is :turned_down(request) { [request] } else { [] })
}

spec fn withdrawn_in(notices: [Notice]) -> [Request] {
  notices.flat_map(notice => if notice is :withdrawn(request) { [request] } else { [] })
}

spec fn is_closing(event: Event, courtroom: Courtroom) -> Bool {
  event == :close_courtroom(courtroom) or event == :close_day
}

// Whether this juror is in the room once the event has been accepted, before anything follows.
spec fn is_ready(before: Room, event: Event, badge: Badge) -> Bool {
  (before.is_waiting(badge) and not recalled_by(event).has(badge))
    or event == :check_in(badge)
    or (event is :return_jurors(_, badges) and badges.has(badge))
}
