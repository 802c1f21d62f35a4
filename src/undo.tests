// Taking back a no that was pressed by mistake.
import server/scenarios { move_clock, power_loss, start }
import ./account { signed_in }
import ./main { play }
import ./team { Person, Team, between, front, noted_team }
import ./people
import ./poll_log

with scenarios

const has_no_yes = "The no stands, because Undo has no yes of yours to put back."

test "Undo puts back the yes and its note, even after a power cut, and is logged" {
  play(() => {
    team = noted_team()
    team.wen.client.send(team.no("Weather", "Oops"))
    power_loss()
    start([])
    team.skip_to("09:21")
    team.wen.client.send(team.undo("Weather"))
    station = team.station("Weather")
    expect station.answer == between("08:30", "10:00") and station.note == front

    line = copy team.bo.client.send(Server.poll_log.lines(team.poll_id))[0]
    expect [line.author, line.system, line.what, line.note]
      == ["Wen", "Weather", "Undid the no. Yes, 08:30 to 10:00.", front]
    expect team.refusal(team.wen, team.undo("Weather"))
      == "There's nothing to undo, because the answer for Weather isn't a no."
  })
}

test "a no that replaced no yes has no Undo, and each that does has five minutes of its own" {
  play(() => {
    team = Team(launch_minutes: 20)
    wen = team.wen.client
    team.skip_to("09:20")
    wen.send(team.no("Weather"))
    expect team.refusal(team.wen, team.undo("Weather")) == has_no_yes

    team.skip_to("09:21")
    wen.send(team.yes("Weather", "09:00", "09:50"))
    wen.send(team.no("Weather"))
    wen.send(team.undo("Weather"))
    expect team.station("Weather").answer == between("09:00", "09:50")

    team.skip_to("09:24")
    wen.send(team.no("Weather"))
    move_clock(4m + 59s)
    wen.send(team.undo("Weather"))
    expect team.station("Weather").answer == between("09:00", "09:50")
  })
}

test "it's the latest yes that comes back, even if it's shorter, or hasn't begun" {
  play(() => {
    team = noted_team()
    team.wen.client.send(team.no("Weather"))
    team.wen.client.send(team.yes("Weather", "09:30", "09:40"))
    team.wen.client.send(team.no("Weather"))
    team.wen.client.send(team.undo("Weather"))
    station = team.station("Weather")
    expect station.answer == between("09:30", "09:40") and station.note == ""
  })
}

test "a yes that had run out before the no doesn't come back" {
  play(() => {
    team = noted_team()
    team.skip_to("09:50")
    team.bo.client.send(team.no("Batteries"))
    expect team.refusal(team.bo, team.undo("Batteries"))
      == "The no stands, because the yes that it replaced ran out at 09:45."
  })
}

test "only its owner undoes a no, and only while the poll is open" {
  play(() => {
    team = noted_team()
    team.wen.client.send(team.no("Weather"))
    for client in [copy team.bo.client, copy team.dee.client, signed_in("admin")] {
      expect client.send(team.undo("Weather")) fails e
        and e.message == "Only Wen can answer for Weather."
    }

    team.dee.client.send(team.close(:scrubbed))
    expect team.refusal(team.wen, team.undo("Weather")).ends_with("closed as scrubbed.")
  })
}

test "an Undo that was held up can't lift a no that its sender hadn't seen" {
  play(() => {
    team = noted_team()
    team.wen.client.send(team.no("Weather"))
    late_undo = team.undo("Weather")
    if each(false, true) { team.wen.client.send(team.undo("Weather")) }
    team.wen.client.send(team.no("Weather", "Gusts, for real"))
    expect team.refusal(team.wen, late_undo).starts_with("Weather changed while your Undo")
  })
}

test "Undo doesn't bring back the go that the no withdrew" {
  play(() => {
    team = noted_team()
    team.dee.client.send(team.go())
    team.wen.client.send(team.no("Weather"))
    team.wen.client.send(team.undo("Weather"))
    expect team.board().go?.is_withdrawn == true
    team.dee.client.send(team.go())
    expect team.board().go?.is_withdrawn == false
  })
}

test "a handover ends the Undo, even if the system comes back" {
  play(() => {
    team = noted_team()
    team.wen.client.send(team.no("Weather"))
    team.wen.client.send(team.hand_over("Weather", team.bo.id))
    if each(false, true) { team.bo.client.send(team.no("Weather")) }
    expect team.refusal(team.bo, team.undo("Weather")) == has_no_yes
    team.bo.client.send(team.hand_over("Weather", team.wen.id))
    expect team.refusal(team.wen, team.undo("Weather")) == has_no_yes
  })
}

test "disabling an owner ends the yes behind their no too, which is logged if it could be undone" {
  (clock, newest) =
    each(("09:24", "Disabled Wen's account, which ends their yeses."), ("09:26", "No."))
  play(() => {
    team = noted_team()
    team.wen.client.send(team.no("Weather", "Gusts"))
    team.skip_to(clock)
    for is_disabled in [true, false] {
      team.dee.client.send(Server.people.set_disabled(team.wen.id, is_disabled))
    }

    station = team.station("Weather")
    expect station.answer is :no and station.note == "Gusts" and team.log()[0] == newest
    wen = Person { ..team.wen, client: signed_in("wen") }
    expect team.refusal(wen, team.undo("Weather")).starts_with("The no stands")
  })
}

test "disabling someone else leaves an Undo as it was" {
  play(() => {
    team = noted_team()
    team.wen.client.send(team.no("Weather"))
    undo = team.undo("Weather")
    team.dee.client.send(Server.people.set_disabled(team.bo.id, true))
    team.wen.client.send(undo)
  })
}
