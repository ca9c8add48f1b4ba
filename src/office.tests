// Helpers with which a scene sets up an office.
import server/scenarios { TestClient }
import ./colleagues
import ./people { invited }
import ./roles { Role }

pub data Worker { id: Text, client: TestClient }

pub fn hire(name: Str, role: Role = :employee) -> Worker {
  (client, id) = invited(name, role)
  Worker { id, client }
}

pub fn Worker.tick(self, other: Worker, is_known: Bool = true) {
  @client.send(Server.colleagues.set_known(other.id, is_known))
}

pub fn acquaint(a: Worker, b: Worker) {
  a.tick(b)
  b.tick(a)
}
