// Calls that arrive together. A long scene is tried in few orders, so these have the smallest team.
import calls { ExportCall, Seen }
import tasks
import server/scenarios { TestClient, wait }
import ./account { signed_in }
import ./main { play }
import ./polls { Board }
import ./setup { Assignment }
import ./team { Person, Team, at, person }
import ./answers
import ./closing
import ./decisions
import ./people

with scenarios

// The admin directs a poll whose only system is Wen's weather.
data Pair { director: TestClient, wen: Person, id: Text }

fn Pair.new() -> Pair {
  (director, wen) = (signed_in("admin"), person("Wen"))
  systems = [Assignment { name: "Weather", owner_id: wen.id }]
  id = director.send(Server.setup.open("Attempt 1", "", systems))
  Pair { director, wen, id }
}

fn Pair.board(self) -> Board { @director.send(Server.polls.board(@id)) }

data Call<T: Owned> { sender: TestClient, call: ExportCall<T> }

// Sends both calls, with each given a head start or neither, and in many orders. Returns their
// statuses.
fn race<T: Owned + Copy>(first: Call<T>, second: Call<T>) -> (Int, Int) {
  lead = each(-2..=2)
  starts = [(copy first, max(0, -lead)), (copy second, max(0, lead))]
  statuses = simulate(only: [], () => tasks.map_index(2, i => {
    (racer, delay) = starts[i]
    if delay > 0 { wait(1ms * delay) }
    Int(racer.sender.post_call(racer.call).status())
  }))

  (statuses[0], statuses[1])
}

// This is from a screen that shows the poll as it was opened.
fn Pair.first_yes(self) -> Call<()> {
  yes = Server.answers.say_yes(@id, "Weather", Seen.of(1), at("09:00"), at("23:00"), "")
  Call { sender: @wen.client, call: yes }
}

fn Pair.no(self) -> Call<()> {
  Call { sender: @wen.client, call: Server.answers.say_no(@id, "Weather", "") }
}

fn Pair.directing(self, call: ExportCall<()>) -> Call<()> { Call { sender: @director, call } }

test "however a no and a go race, the no is saved and no go stands" {
  play(() => {
    pair = Pair()
    pair.wen.client.send(pair.first_yes().call)
    (go, no) = race(pair.directing(Server.decisions.record_go(pair.id, Seen.of(2))), pair.no())
    board = pair.board()
    expect no == 200 and board.stations[0].answer is :no
    if go == 200 {
      expect board.go?.is_withdrawn == true and board.revision == 4
    } else {
      expect go == 400 and board.go is none and board.revision == 3
    }
  })
}

test "however a go and a length that leaves it no time race, just one is saved" {
  play(() => {
    pair = Pair()
    pair.wen.client.send(
      Server.answers.say_yes(pair.id, "Weather", Seen.of(1), at("09:00"), at("09:30"), "")
    )
    statuses = race(
      pair.directing(Server.decisions.record_go(pair.id, Seen.of(2))),
      pair.directing(Server.decisions.set_launch_length(pair.id, Seen.of(2), 30)),
    )
    board = pair.board()
    expect (statuses, board.go is none, board.launch_minutes) is ((200, 400), false, 0)
      | ((400, 200), true, 30)
  })
}

test "a yes that races its owner's no never outlasts it" {
  play(() => {
    pair = Pair()
    (yes, no) = race(pair.first_yes(), pair.no())
    board = pair.board()
    expect no == 200 and board.stations[0].answer is :no
    if yes == 200 { expect board.revision == 3 } else { expect yes == 400 and board.revision == 2 }
  })
}

// Has Wen say yes and then no, and returns the Undo for that.
fn Pair.slip(self) -> Call<()> {
  for it in [@first_yes(), @no()] { it.sender.send(it.call) }
  Call { sender: @wen.client, call: Server.answers.undo_no(@id, "Weather", Seen.of(3)) }
}

test "nor does an Undo" {
  play(() => {
    pair = Pair()
    (undo, no) = race(pair.slip(), pair.no())
    board = pair.board()
    expect no == 200 and board.stations[0].answer is :no
    expect (undo, board.revision) is (200, 5) | (400, 4)
  })
}

test "an Undo that races its owner's being disabled leaves no yes" {
  play(() => {
    pair = Pair()
    (undo, disabling) =
      race(pair.slip(), pair.directing(Server.people.set_disabled(pair.wen.id, true)))
    expect disabling == 200
    expect (undo, pair.board().stations[0].answer) is (200, :unanswered) | (401, :no)
  })
}

test "a yes that races its owner's being disabled is either refused, or struck" {
  play(() => {
    pair = Pair()
    (yes, disabling) =
      race(pair.first_yes(), pair.directing(Server.people.set_disabled(pair.wen.id, true)))
    board = pair.board()
    expect disabling == 200 and board.stations[0].answer is :unanswered
    if yes == 200 { expect board.revision == 3 } else { expect yes == 401 and board.revision == 1 }
  })
}

test "of a no and the director's moving its system, just one is saved" {
  play(() => {
    pair = Pair()
    bo = person("Bo")
    handover = Team.seen_by(bo, pair.id).hand_over("Weather", bo.id)
    (no, moving) = race(pair.no(), pair.directing(handover))
    station = copy pair.board().stations[0]
    if no == 200 {
      expect moving == 403 and station.owner == "Wen" and station.answer is :no
    } else {
      expect (no, moving) == (403, 200) and station.owner == "Bo" and station.answer is :unanswered
    }
  })
}

test "of two directors who open a poll at once, just one does" {
  play(() => {
    (pair, flo) = (Pair(), person("Flo", is_director: true))
    pair.wen.client.send(pair.no().call)
    pair.director.send(Server.closing.close(pair.id, Seen.of(2), :scrubbed, ""))
    call =
      Server.setup.open("Attempt 2", "", [Assignment { name: "Weather", owner_id: pair.wen.id }])
    statuses = race(Call { sender: pair.director, call }, Call { sender: flo.client, call })
    expect statuses is (200, 400) | (400, 200)

    open = pair.director.send(Server.polls.list()).filter(it => it.closing is none)
    expect open.size == 1 and open[0].stations[0].answer is :unanswered
    expect open[0].director == if statuses.0 == 200 { "Admin" } else { "Flo" }
  })
}
