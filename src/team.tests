// The people and the poll that most scenes start from.
import server/scenarios { TestClient }
import ./people { invited }
import ./polls { Board }
import ./setup { Assignment }

pub data Person { client: TestClient, id: Text }

pub fn person(name: Str, is_director: Bool = false) -> Person {
  (client, id) = invited(name, if is_director { :director } else { :crew })
  Person { client, id }
}

// Dee directs. Bo owns Batteries, Cy owns Cooling and Pointing, and Wen owns Weather.
pub data Team { dee: Person, bo: Person, cy: Person, wen: Person, poll_id: Text }

pub fn Team.new() -> Team {
  (dee, bo, cy, wen) = (person("Dee", is_director: true), person("Bo"), person("Cy"), person("Wen"))
  systems = [
    Assignment { name: "Batteries", owner_id: bo.id },
    Assignment { name: "Cooling", owner_id: cy.id },
    Assignment { name: "Pointing", owner_id: cy.id },
    Assignment { name: "Weather", owner_id: wen.id },
  ]

  poll_id = dee.client.send(Server.setup.open("Attempt 1", "Aim for the dawn lull.", systems))
  Team { dee, bo, cy, wen, poll_id }
}

pub fn Team.board(self) -> Board { @dee.client.send(Server.polls.board(@poll_id)) }
