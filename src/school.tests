// Helpers that set up a school on the real server, with a simulated network, disk and clock.
import json
import server/scenarios { TestClient, anonymous, as_user }

pub const school_settings: List<Text> = ["ADMIN_NAME=admin", "ADMIN_PASSWORD=admin password"]

pub data User { id: Text, client: TestClient }

pub fn log_in(name: Str) -> TestClient {
  as_user(name)
    .with_login(anonymous().post("/login", "name={name}&password={name}+password", :form))
}

pub fn join(code: Str, name: Str) -> Int {
  anonymous().post("/join", "code={code}&password={name}+password", :form).status()
}

// Invites someone, who then chooses a password and logs in.
pub fn invite(admin: TestClient, name: Str, role: Str) -> User {
  invited = admin.post("/people", json.object().put("name", name).put("role", role).finish())
  expect join(invited.text_at("code"), name) == 204
  User { id: invited.text_at("id"), client: log_in(name) }
}
