// Generated nights, which are played both on the server and on a plain model.
import json
import server/scenarios { kill, start }
import ../main { with_server }
import ./newsroom {
  Newsroom, Person, central, figures, is_invalid, is_stale, needs_confirming, open_newsroom,
  precinct,
}
import ./setups { Setup, lakeshire, redrawn_lakeshire }

with scenarios

// Lakeshire's precincts with their registers, and its central counts with their ballots.
table Place | code: Str | limit: Int | is_central: Bool {
  r1        | "R1"      | 200        | false
  r2        | "R2"      | 200        | false
  u1        | "U1"      | 1000       | false
  u2a       | "U2a"     | 500        | false
  u2b       | "U2b"     | 500        | false
  postal    | "U1"      | 1500       | true
  late      | "late"    | 150        | true
}

fn Place.on_server(self) -> newsroom.Place {
  if @is_central { central(@code) } else { precinct(@code) }
}

// Some fit only the larger places. The first is how a return is withdrawn.
table Sheet | amber: Int | blue: Int {
  blank     | 0          | 0
  close     | 70         | 71
  amber_win | 199        | 1
  blue_win  | 50         | 450
  sackful   | 600        | 300
}

type SmallRevision = Int where 0 <= it <= 4

type Action =
  | send(place: Place, sheet: Sheet, is_complete: Bool, confirms: Bool)
  | send_stale(place: Place, sheet: Sheet, confirms: Bool)
  | redraw(is_redrawn: Bool)
  | redraw_copy(is_redrawn: Bool, revision: SmallRevision?)
  | call(is_blue: Bool)
  | retract
  | crash

type Actions = List<Action> where it.size <= 16

data Sent { place: Place, sheet: Sheet, is_complete: Bool }

// `log` has every return that was saved, oldest first.
data Model {
  has_central_counts: Bool,
  log: List<Sent> = [],
  is_redrawn: Bool = false,
  setup_revision: Int = 1,
  calls: Int = 0,
  called: Text? = none,
}

fn Model.revisions(self, place: Place) -> Int { @log.count(sent => sent.place == place) }

fn Model.latest(self, place: Place) -> Sent {
  @log.last_where(sent => sent.place == place)
    else Sent { place, sheet: :blank, is_complete: false }
}

fn Model.amber(self, places: [Place]) -> Int { places.sum(place => @latest(place).sheet.amber) }
fn Model.blue(self, places: [Place]) -> Int { places.sum(place => @latest(place).sheet.blue) }

fn Model.places(self) -> List<Place> {
  Place.all.filter(place => @has_central_counts or not place.is_central)
}

// What's left of the race's 2,400 voters, after the votes in these places.
fn Model.room(self, places: [Place]) -> Int { 2400 - @amber(places) - @blue(places) }

fn Model.outstanding(self) -> Int {
  unfinished = @places().filter(place => not @latest(place).is_complete)
  uncounted = unfinished.sum(place => place.limit) - @amber(unfinished) - @blue(unfinished)
  min(uncounted, @room(Place.all))
}

fn Model.is_unbeatable(self, party: Str) -> Bool {
  blue_lead = @blue(Place.all) - @amber(Place.all)
  (if party == "Blue" { blue_lead } else { -blue_lead }) > @outstanding()
}

// A piece of ground, with Amber's votes there last time, and everyone's.
data Ground { places: List<Place>, amber: Int, total: Int }

fn Model.matched_ground(self) -> List<Ground> {
  var ground: List<Ground> = [Ground { places: [:u2a, :u2b], amber: 200, total: 500 }]
  if @is_redrawn {
    ground.push(Ground { places: [:r1, :r2], amber: 140, total: 200 })
    ground.push(Ground { places: [:u1], amber: 100, total: 450 })
  } else {
    ground.push(Ground { places: [:r1], amber: 75, total: 100 })
    ground.push(Ground { places: [:r2], amber: 65, total: 100 })
    ground.push(Ground { places: [:u1], amber: 150, total: 500 })
  }

  ground.filter(piece => {
    piece.places.all(place => @latest(place).is_complete)
      and @amber(piece.places) + @blue(piece.places) > 0
  })
}

fn Model.send(edit self, clerk: Person, sent: Sent, replaces: Int, confirms: Bool) {
  Sent { place, sheet, is_complete } = sent
  reply = clerk.enter(place.on_server(), sheet.amber, sheet.blue, replaces, is_complete, confirms)
  if not @places().has(place) {
    expect reply.status() == 404
    return
  }

  if sheet.amber + sheet.blue > min(place.limit, @room(Place.all.filter(other => other != place))) {
    expect is_invalid(reply, "votes")
  } else if @revisions(place) > 0 and @latest(place) == sent {
    expect reply.int_at("revision") == @revisions(place)
  } else if replaces != @revisions(place) {
    expect is_stale(reply)
  } else if is_complete and sheet is :blank and not confirms {
    expect needs_confirming(reply)
  } else {
    @log.push(sent)
    expect reply.int_at("revision") == @revisions(place)
  }

  expect clerk.revisions(place.on_server()).int_at("items.size") == @revisions(place)
}

fn Model.setup(self, is_redrawn: Bool) -> Setup {
  ground = if is_redrawn { redrawn_lakeshire() } else { lakeshire() }
  if @has_central_counts { ground.with_two_central_counts() } else { ground }
}

fn Model.redraw(edit self, researcher: Person, is_redrawn: Bool, revision: Int?) {
  reply = researcher.send_setup(@setup(is_redrawn).at_revision(revision))
  if is_redrawn == @is_redrawn {
    expect reply.status() == 204
  } else if revision != @setup_revision {
    expect is_stale(reply)
  } else {
    expect reply.status() == 204
    @is_redrawn = is_redrawn
    @setup_revision += 1
  }
}

// Does it on the server too, and checks the reply.
fn Model.play(edit self, staff: Newsroom, action: Action) {
  match action {
    :send(place, sheet, is_complete, confirms) =>
      @send(staff.clerk, Sent { place, sheet, is_complete }, @revisions(place), confirms)
    :send_stale(place, sheet, confirms) => @send(
      staff.clerk,
      Sent { place, sheet, is_complete: true },
      (@revisions(place) - 1).abs(),
      confirms,
    )
    :redraw(is_redrawn) => @redraw(staff.researcher, is_redrawn, @setup_revision)
    :redraw_copy(is_redrawn, revision) => @redraw(staff.researcher, is_redrawn, revision)
    :call(is_blue) => {
      party: Text = if is_blue { "Blue" } else { "Amber" }
      is_allowed = @called is none and @is_unbeatable(party)
      expect staff.editor.approve(party, "count").status() == if is_allowed { 201 } else { 409 }
      if is_allowed {
        @called = party
        @calls += 1
      }
    }
    :retract => {
      expect staff.editor.retract(@calls).status() == if @called is none { 404 } else { 204 }
      @called = none
    }
    :crash => {
      kill()
      start([])
    }
  }
}

fn percent_of(part: Int, total: Int) -> Text {
  hundredths = part.mul_div(10_000, total, :half_even) else panic("there are votes")
  "{hundredths / 100}.{(hundredths % 100).zero_pad(2)}"
}

// A precinct has a swing of its own if it's all of a matched piece of ground.
fn Model.check_own_swings(self, clerk: Person) {
  (page, ground) = (clerk.get("/races/1/precincts"), @matched_ground())
  for at, place in Place.all.filter(place => not place.is_central) {
    swing = "items.{at}.swing"
    if ground.first_where(piece => piece.places == [place]) is some(own) {
      sheet = @latest(place).sheet
      expect page.int_at("{swing}.size") == if @is_redrawn { 4 } else { 3 }
      expect page.json_at("{swing}.0.share") == percent_of(sheet.amber, sheet.amber + sheet.blue)
      expect page.json_at("{swing}.0.previous_share") == percent_of(own.amber, own.total)
    } else {
      expect page.json_at(swing) == "null"
    }
  }
}

fn Model.check(self, staff: Newsroom) {
  setup = staff.researcher.get("/races/1/setup")
  expect setup.int_at("revision") == @setup_revision
  expect setup.int_at("boundary_changes.size") == if @is_redrawn { 2 } else { 1 }

  (board, desk) = (staff.presenter.board(), staff.editor.desk())
  (amber, blue) = (@amber(Place.all), @blue(Place.all))
  expect board.int_at("counted.0.votes") == amber and board.int_at("counted.1.votes") == blue
  expect desk.json_at("counted") == board.json_at("counted")
  expect desk.int_at("max_outstanding") == @outstanding()
  expect board.int_at("central_counts_complete")
    == Place.all.count(place => place.is_central and @latest(place).is_complete)

  leader: Text = if blue > amber { "Blue" } else { "Amber" }
  lead = json.object()
    .text("party", leader)
    .put("margin", (blue - amber).abs())
    .put("is_unbeatable", @is_unbeatable(leader))
  expect desk.json_at("lead") == if amber == blue { "null" } else { lead.finish() }

  if @called is some(party) {
    expect board.text_at("call.party") == party
    expect desk.json_at("call.needs_review") == "{not @is_unbeatable(party)}"
  } else {
    expect board.json_at("call") == "null"
  }

  ground = @matched_ground()
  places = ground.flat_map(piece => copy piece.places)
  if ground.is_empty() {
    expect desk.json_at("swing") == "null"
  } else {
    expect desk.int_at("swing.matched_precincts") == places.size
    expect desk.json_at("swing.parties.0.share")
      == percent_of(@amber(places), @amber(places) + @blue(places))
    expect desk.json_at("swing.parties.0.previous_share")
      == percent_of(ground.sum(piece => piece.amber), ground.sum(piece => piece.total))

    (amber_total, blue_total) = figures(desk, "projection.totals")
    expect amber_total + blue_total <= amber + blue + @outstanding()
  }
}

// This covers the SQL, which no proof sees into.
test "the server agrees with a plain model of the night" (
  has_central_counts: Bool,
  starts_called: Bool,
  actions: Actions,
) {
  set_time_limit(2m)
  with_server(() => {
    var model = Model { has_central_counts }
    staff = open_newsroom(model.setup(is_redrawn: false))

    // A few random returns seldom make a lead unbeatable, or leave little room.
    if starts_called {
      for place in [Place.u1, :u2a, :u2b] {
        model.play(staff, :send(place, :blue_win, true, false))
      }

      model.play(staff, :send(:postal, :blue_win, false, false))
      model.play(staff, :call(true))
    }

    for action in actions {
      model.play(staff, action)
      model.check(staff)
      model.check_own_swings(staff.clerk)
    }
  })
}
