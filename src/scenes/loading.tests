// Loading a new race, and reading its setup back.
import server/scenarios
import ../main { with_server }
import ./newsroom { hire, is_invalid }
import ./setups { Central, Setup, change, lakeshire, postshire, votes }

with scenarios

test "a researcher loads a race, and reads it back" {
  with_server(() => {
    (researcher, presenter) = (hire(:researcher), hire(:presenter))
    expect presenter.load(lakeshire()).status() == 403
    expect researcher.load(lakeshire()).int_at("id") == 1
    expect presenter.get("/races").text_at("items.0.name") == "Lakeshire"

    setup = researcher.get("/races/1/setup")
    expect setup.json_at("precincts.2") == `{"code":"U1","type":"urban","registered":1000}`
    expect setup.json_at("previous_results.3.votes") == `{"Amber":200,"Blue":250,"Green":50}`
    expect setup.json_at("boundary_changes") == `[{"from":["U2"],"to":["U2a","U2b"]}]`
    expect researcher.get("/races/2/setup").status() == 404
  })
}

test "central counts read back in order of code, and there are none by default" {
  with_server(() => {
    researcher = hire(:researcher)
    expect researcher.load(postshire()).status() == 201
    setup = researcher.get("/races/1/setup")
    expect setup.json_at("central_counts.0")
      == `{"code":"postal","ballots":600,"previous_votes":{"Amber":40,"Blue":360}}`
    expect setup.json_at("central_counts.1")
      == `{"code":"provisional","ballots":20,"previous_votes":{}}`

    expect researcher.load(lakeshire()).status() == 201
    expect researcher.get("/races/2/setup").json_at("central_counts") == "[]"
  })
}

test "a setup that contradicts itself is refused, with the field at fault" {
  with_server(() => {
    (researcher, valid) = (hire(:researcher), lakeshire())
    for (wrong, status, field) in [
      (valid.with_parties(["Amber"]), 422, "parties"),
      (valid.with_parties(["Amber", "Blue", "Amber"]), 422, "parties[2]"),
      (valid.with_precinct_code("R2", "R1"), 422, "precincts[1]"),
      (valid.with_precinct_code("R2", "R/2"), 400, "precincts[1].code"),
      (valid.with_voters("U1", -1), 400, "precincts[2].registered"),
      (valid.with_former_parties(["Green", "Blue"]), 422, "former_parties[1]"),
      (valid.with_former_parties([]), 422, "previous_results[3].votes.Green"),
      (valid.with_previous_code("R2", "R1"), 422, "previous_results[1]"),
      (valid.with_previous_code("R2", "R3"), 422, "previous_results[1]"),
      (valid.with_changes([change(["U2"], ["U2a"])]), 422, "precincts[4]"),
      (valid.with_changes([change(["U2"], ["U2a", "U2c"])]), 422, "boundary_changes[0].to[1]"),
      (
        valid.with_changes([change(["U2", "U2"], ["U2a", "U2b"])]),
        422,
        "boundary_changes[0].from[1]",
      ),
    ] {
      reply = researcher.load(wrong)
      expect reply.status() == status and reply.text_at("field") == field
    }

    expect researcher.get("/races").int_at("items.size") == 0
  })
}

fn with_many_central_counts(how_many: Size) -> Setup {
  postshire()
    .with_central_counts(List.filled_by(how_many, at => Central { code: "C{at}", ballots: 20 }))
}

test "a central count that can't be right is refused, with the field at fault" {
  with_server(() => {
    (researcher, valid) = (hire(:researcher), postshire())
    for (wrong, status, field) in [
      (valid.with_central_code("provisional", "postal"), 422, "central_counts[1]"),
      (
        valid.with_central_previous("postal", votes(0, 360, green: 40)),
        422,
        "central_counts[1].previous_votes.Green",
      ),
      (valid.with_central_code("provisional", "by/hand"), 400, "central_counts[0].code"),
      (valid.with_ballots("postal", -1), 400, "central_counts[1].ballots"),
      (valid.with_ballots("postal", 10_000_001), 400, "central_counts[1].ballots"),
    ] {
      reply = researcher.load(wrong)
      expect reply.status() == status and reply.text_at("field") == field
    }

    expect is_invalid(researcher.load(with_many_central_counts(201)), "central_counts")
    expect researcher.load(with_many_central_counts(200)).int_at("id") == 1
  })
}
