// The admin's password follows the server's settings.
import json
import server/scenarios { Reply, TestClient, anonymous, as_user, checkpoint }
import ./scenes { hire, log_in, sign_up, with_server }

// An empty setting is one that isn't set.
fn restart(name: Str, password: Str) {
  scenarios.start(["ADMIN_NAME={name}", "ADMIN_PASSWORD={password}"])
}

fn try_login(name: Str, password: Str) -> Reply {
  anonymous().post("/login", json.object().put("name", name).put("password", password).finish())
}

fn reads_bank(client: TestClient) -> Int { client.get("/questions").status() }

test "a new password shuts out the old one and its tokens, and nothing else does" with scenarios {
  with_server(() => {
    (admin, ann) = (log_in("admin"), sign_up("ann"))
    restart("admin", "admin password")
    expect reads_bank(admin) == 200 and ann.get("/sittings").status() == 200

    restart("admin", "a better password")
    expect try_login("admin", "admin password").status() == 401 and reads_bank(admin) == 401
    renewed = as_user("renewed").with_login(try_login("admin", "a better password"))
    expect renewed.put("/members/ann/role", `{"role":"candidate"}`).status() == 204
    expect ann.get("/sittings").status() == 200

    for (name, password) in [("", ""), ("admin", "x")] {
      since = checkpoint()
      restart(name, password)
      expect try_login("admin", "a better password").status() == 200 and reads_bank(renewed) == 200
      expect since.was_logged("too weak") == (password == "x")
    }

    restart("ann", "yet another password")
    expect reads_bank(ann) == 403 and try_login("ann", "yet another password").status() == 401
    expect try_login("ann", "ann password").int_at("role") == 0
  })
}

test "a server that can't save the new password doesn't go on with the old one" with scenarios {
  with_server(() => {
    admin = log_in("admin")
    scenarios.send_sigterm()
    scenarios.set_disk_fault(:full)
    since = checkpoint()
    restart("admin", "a better password")
    expect since.exit_codes() == [1]

    scenarios.set_disk_fault(:ok)
    restart("admin", "a better password")
    expect reads_bank(admin) == 401 and try_login("admin", "a better password").status() == 200
  })
}

test "the password is neither logged nor saved" with scenarios {
  with_server(() => {
    since = checkpoint()
    for password in ["a better password", "tiny pw"] {
      restart("admin", password)
      expect not since.was_logged(password) and scenarios.count_writes_containing(password) == 0
    }
  })
}

// ## Any run of restarts, against a plain model

// Ann is a candidate and Ada an author. Root isn't a member until the settings name them.
table Name | text: Str {
  admin    | "admin"
  shouted  | "ADMIN"
  root     | "root"
  ann      | "ann"
  ada      | "ada"
  unset    | ""
}

table Password | text: Str          | is_good: Bool {
  first        | "admin password"   | true
  second       | "another password" | true
  spaced       | "admin password "  | true
  short        | "x"                | false
  common       | "iloveyou"         | false
  unset        | ""                 | false
}

type Restarts = List<(Name, Password)> where it.size <= 6

// `tokens` are those from this password, and `ended` those from earlier ones.
data Account {
  role: Int,
  password: Text,
  tokens: List<TestClient> = [],
  ended: List<TestClient> = [],
}

// After each restart, just each member's latest password and its tokens may work.
fn check_restarts(restarts: [(Name, Password)]) {
  with_server(() => {
    var accounts = Map<Text, Account>()
    accounts["admin"] = Account { role: 4, password: "admin password", tokens: [log_in("admin")] }
    accounts["ann"] = Account { role: 0, password: "ann password", tokens: [sign_up("ann")] }
    accounts["ada"] = Account { role: 3, password: "ada password", tokens: [hire("ada", "author")] }
    for (name, password) in restarts {
      scenarios.power_loss()
      restart(name.text, password.text)
      if name is not :unset and password.is_good {
        edit named = accounts.get_or_insert(name.text.lower_ascii(), Account {
          role: 4,
          password: password.text,
        })

        if named.role == 4 and named.password != password.text {
          named = Account { role: 4, password: password.text, ended: named.ended + named.tokens }
        }
      }

      for member in accounts.keys() {
        edit account = accounts.get(member) else panic("it was just listed")
        expect account.tokens.all(it => it.get("/sittings").status() == 200)
        expect account.ended.all(it => it.get("/sittings").status() == 401)
        for other in Password.all.filter(it => it is not :unset and it.text != account.password) {
          expect try_login(member, other.text).status() == 401
        }

        accepted = try_login(member, account.password)
        expect accepted.int_at("role") == account.role
        account.tokens.push(as_user(member).with_login(accepted))
      }
    }
  })
}

test "each name with each password, sent twice and then changed back" with scenarios {
  set_time_limit(120s)
  (name, password) = (each(Name.all), each(Password.all))
  check_restarts([(name, password), (name, password), (name, :first)])
}

test "any run of restarts" (restarts: Restarts) with scenarios {
  set_time_limit(120s)
  check_restarts(restarts)
}
