// The admin's password follows the server's settings.
import json
import server/scenarios { Reply, TestClient, anonymous, as_user, checkpoint }
import ./scenes { log_in, sign_up, with_server }

// An empty setting is one that isn't set.
fn restart(name: Str, password: Str) {
  scenarios.start(["ADMIN_NAME={name}", "ADMIN_PASSWORD={password}"])
}

fn try_login(name: Str, password: Str) -> Reply {
  anonymous().post("/login", json.object().put("name", name).put("password", password).finish())
}

fn reads_bank(client: TestClient) -> Int { client.get("/questions").status() }

test "a new password shuts out the old one and its tokens, and nothing else does" with scenarios {
  with_server(() => {
    (admin, ann) = (log_in("admin"), sign_up("ann"))
    restart("admin", "admin password")
    expect reads_bank(admin) == 200 and ann.get("/sittings").status() == 200

    restart("admin", "a better password")
    expect try_login("admin", "admin password").status() == 401 and reads_bank(admin) == 401
    renewed = as_user("renewed").with_login(try_login("admin", "a better password"))
    expect renewed.put("/members/ann/role", `{"role":"candidate"}`).status() == 204
    expect ann.get("/sittings").status() == 200

    for (name, password) in [("", ""), ("admin", "x")] {
      since = checkpoint()
      restart(name, password)
      expect try_login("admin", "a better password").status() == 200 and reads_bank(renewed) == 200
      expect since.was_logged("too weak") == (password == "x")
    }

    restart("ann", "yet another password")
    expect reads_bank(ann) == 403 and try_login("ann", "yet another password").status() == 401
    expect try_login("ann", "ann password").int_at("role") == 0
  })
}
