import server/scenarios
import ./bodies { QuestionBody }
import ./scenes { hire, log_in, send_question, sign_up, with_server }

test "a role applies from the next request, and so does its loss" with scenarios {
  with_server(() => {
    question = QuestionBody {}
    ada = hire("ada", "author")
    expect send_question(ada, question).status() == 201

    expect log_in("admin").put("/members/ada/role", `{"role":"examiner"}`).status() == 204
    expect send_question(ada, question).status() == 403
  })
}

test "only an admin gives roles, and neither makes nor unmakes an admin" with scenarios {
  with_server(() => {
    (admin, ada, ann) = (log_in("admin"), hire("ada", "author"), sign_up("ann"))
    expect ann.put("/members/ann/role", `{"role":"proctor"}`).status() == 403
    expect ada.put("/members/ann/role", `{"role":"proctor"}`).status() == 403
    expect admin.put("/members/ann/role", `{"role":"admin"}`).status() == 400
    expect admin.put("/members/admin/role", `{"role":"candidate"}`).status() == 403
    expect admin.put("/members/nobody/role", `{"role":"proctor"}`).status() == 404
  })
}

test "logging out ends just that token, for good" with scenarios {
  with_server(() => {
    (first, second) = (sign_up("ann"), log_in("ann"))
    expect first.post("/logout", "").status() == 204
    expect [first, second].map(it => it.get("/sittings").status()) == [401, 200]

    scenarios.kill()
    scenarios.start([])
    expect [first, second].map(it => it.get("/sittings").status()) == [401, 200]
  })
}
