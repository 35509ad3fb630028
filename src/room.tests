// Badges 1 to 9 are summoned, and those in `arrivals` check in a second apart.
fn room_with(arrivals: [Badge], reserve: Size? = none) -> Room {
  var room = Room.new(Set.of([1, 2, 3, 4, 5, 6, 7, 8, 9]), Set.of<Courtroom>(["a", "b"]), reserve)
  for second, badge in arrivals { room.check_in(badge, second) }
  room
}

fn Room.ask(edit self, courtroom: Str, size: PanelSize) {
  @request_panel(Request { courtroom, size, made: 0 })
}

fn Room.next_panel(edit self) -> Text {
  panel = @send_next_panel() else return "none"
  "{panel.request.courtroom} {panel.jurors}"
}

fn Room.places(self) -> List<Place> { @jurors.values().map(juror => juror.place) }

test "only a summoned juror checks in, and a second swipe keeps the first time" {
  var room = room_with([4])
  expect room.check_in(10, 5) fails :not_summoned(10)
  expect room.check_in(4, 5) fails :already_checked_in(4)
  expect room.jurors.values() == [Juror { checked_in: 0 }]
}

test "two panels get different jurors, the longest-waiting first" {
  var room = room_with([5, 3, 9, 1, 2])
  room.ask("a", 2)
  room.ask("b", 2)
  expect room.next_panel() == "a [5, 3]"
  expect room.next_panel() == "b [9, 1]"
  expect room.next_panel() == "none"
}

test "a request takes nobody until it can be filled whole" {
  var room = room_with([1, 2])
  room.ask("a", 3)
  expect room.next_panel() == "none" and room.waiting_count() == 2
  room.check_in(3, 60)
  expect room.next_panel() == "a [1, 2, 3]"
}

test "a request that can't be filled yet doesn't hold up a smaller one" {
  var room = room_with([1, 2])
  room.ask("a", 3)
  room.ask("b", 1)
  expect room.next_panel() == "b [1]"
  expect room.pending.map(request => request.courtroom) == ["a"]
}

test "a juror who comes back unseated goes ahead of later arrivals" {
  var room = room_with([7, 8, 1, 2])
  room.ask("a", 2)
  expect room.next_panel() == "a [7, 8]"
  room.return_jurors("a", [8])
  room.ask("b", 2)
  expect room.next_panel() == "b [8, 1]"
}

test "a return with a mistake in it returns nobody" {
  var room = room_with([1, 2, 3])
  room.ask("a", 2)
  expect room.next_panel() == "a [1, 2]"
  expect room.return_jurors("b", [1]) fails :not_in_this_courtroom(1, :returned)
  expect room.return_jurors("a", [1, 3]) fails :not_in_this_courtroom(3, :returned)
  expect room.return_jurors("a", [1, 9]) fails :not_in_this_courtroom(9, :returned)
  expect room.return_jurors("a", [1, 2, 1]) fails :listed_twice(1, :returned)
  expect room.waiting_count() == 1
}

// Courtroom a has had jurors 1 to 3, and returned 2 and 3. Juror 4 has never been sent.
fn room_after_return(reserve: Size? = none) -> Room {
  var room = room_with([1, 2, 3, 4], reserve)
  room.ask("a", 3)
  expect room.next_panel() == "a [1, 2, 3]"
  room.return_jurors("a", [2, 3])
  room
}

test "a recalled juror leaves the line, and gets their place back if they're returned again" {
  var room = room_after_return()
  room.recall("a", [2])
  room.ask("b", 1)
  expect room.next_panel() == "b [3]"
  room.return_jurors("a", [2])
  room.ask("b", 2)
  expect room.next_panel() == "b [2, 4]"
}

test "a recall with a mistake in it takes nobody" {
  var room = room_after_return()
  expect room.recall("b", [2]) fails :not_returned(2)
  expect room.recall("a", [2, 4]) fails :not_returned(4)
  expect room.recall("a", [2, 9]) fails :not_returned(9)
  expect room.recall("a", [2, 1]) fails :not_in_room(1, :in_courtroom("a"))
  expect room.recall("a", [2, 3, 2]) fails :recalled_twice(2)
  expect room.waiting_count() == 3
}

test "a recall takes nobody from another courtroom, from its jury or from home" {
  var room = room_after_return(reserve: 1)
  room.ask("b", 1)
  expect room.next_panel() == "b [2]"
  expect room.recall("a", [2]) fails :not_in_room(2, :in_courtroom("b"))
  expect room.end_trial("b").1 == [2]
  expect room.recall("a", [2]) fails :not_in_room(2, :seated(:by_next))
  expect room.release_jurors() == [3]
  expect room.recall("a", [3]) fails :not_in_room(3, :released)
  room.excuse("a", [1])
  expect room.recall("a", [1]) fails :not_in_room(1, :excused)
}

test "of two trials that have returned a juror, the first to recall them gets them" {
  var room = room_after_return()
  room.ask("b", 1)
  expect room.next_panel() == "b [2]"
  room.return_jurors("b", [2])
  (first, second) = each(("a", "b"), ("b", "a"))
  room.recall(first, [2])
  expect room.recall(second, [2]) fails :not_in_room(2, :in_courtroom(_))
}

test "a trial that has ended recalls nobody" {
  var room = room_after_return()
  expect room.end_trial("a").1 == [1]
  expect room.recall("a", [2]) fails :not_returned(2)
  expect room.close_courtroom("a").is_empty()
  expect room.recall("a", [2]) fails :courtroom_done
}

test "a courtroom cancels only its own requests" {
  var room = room_with([])
  room.ask("a", 1)
  room.ask("b", 2)
  room.ask("a", 3)
  expect room.cancel_requests("a").map(request => request.size) == [1, 3]
  expect room.cancel_requests("a") fails :nothing_to_cancel
  expect room.pending.map(request => request.courtroom) == ["b"]
}

test "a request waits for as long as late arrivals or returns could fill it" {
  var room = room_with([1, 2, 3])
  room.ask("a", 2)
  expect room.next_panel() == "a [1, 2]"
  for size in [10, 9, 4, 3, 2] { room.ask("b", size) }
  expect room.turn_down_requests().map(request => request.size) == [10]
  room.close_check_in()
  expect room.turn_down_requests().map(request => request.size) == [9, 4]
  expect room.close_courtroom("a").is_empty()
  expect room.turn_down_requests().map(request => request.size) == [3, 2]
}

test "a courtroom that's done has no requests left, and can do nothing more" {
  var room = room_with([1])
  room.ask("a", 1)
  room.ask("a", 2)
  expect room.next_panel() == "a [1]"
  expect room.close_courtroom("a").map(request => request.size) == [2]
  expect room.pending.is_empty()
  expect room.ask("a", 1) fails :courtroom_done
  expect room.return_jurors("a", [1]) fails :courtroom_done
  expect room.cancel_requests("a") fails :courtroom_done
  expect room.close_courtroom("a") fails :courtroom_done
}

test "a courtroom that closes seats the jurors that it still has, as `next` does" {
  var room = room_after_return()
  room.ask("b", 1)
  expect room.next_panel() == "b [2]"
  expect room.close_courtroom("b").is_empty()
  expect room.places() == [:in_courtroom("a"), :seated(:by_closing("b")), :waiting, :waiting]
  room.close_day()
  expect room.places() == [:seated(:by_closing("a")), :seated(:by_closing("b")), :waiting, :waiting]
}

test "nobody checks in once check-in has closed" {
  var room = room_with([])
  room.close_check_in()
  expect room.check_in(1, 0) fails :check_in_closed
  expect room.close_check_in() fails :check_in_closed
}

test "with no reserve set, everybody stays until the last courtroom is done" {
  var room = room_with([3, 2, 1])
  room.ask("a", 2)
  expect room.next_panel() == "a [3, 2]"
  room.return_jurors("a", [2])
  expect room.close_courtroom("a").is_empty() and room.release_jurors().is_empty()
  expect room.close_courtroom("b").is_empty() and room.release_jurors() == [2, 1]
  room.check_in(9, 60)
  expect room.release_jurors() == [9]
}

test "beyond the reserve, only jurors who have been on a panel leave early" (reserve: Reserve) {
  var room = room_with([5, 4, 3, 2, 1], reserve)
  room.ask("a", 3)
  expect room.next_panel() == "a [5, 4, 3]"
  room.return_jurors("a", [3, 4, 5])
  expect room.release_jurors() == [5, 4, 3].first_items(5 - reserve)
}

type Reserve = Int where 0 <= it <= 5

test "nobody leaves while a request is pending" {
  var room = room_with([1, 2], reserve: 0)
  room.ask("a", 2)
  expect room.next_panel() == "a [1, 2]"
  room.ask("b", 3)
  room.return_jurors("a", [1, 2])
  expect room.release_jurors().is_empty()
  expect room.cancel_requests("b").size == 1 and room.release_jurors() == [1, 2]
}
