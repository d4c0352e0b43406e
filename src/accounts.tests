import server/scenarios
import ./scenes { hire, log_in, question_json, sign_up, with_server }

test "a role applies from the next request, and so does its loss" with scenarios {
  with_server(() => {
    question = question_json("knots", "easy", "Which knot?")
    ada = hire("ada", "author")
    expect ada.post("/questions", question).status() == 201

    expect log_in("admin").put("/members/ada/role", `{"role":"examiner"}`).status() == 204
    expect ada.post("/questions", question).status() == 403
  })
}

test "only an admin gives roles, and neither makes nor unmakes an admin" with scenarios {
  with_server(() => {
    (admin, ada, ann) = (log_in("admin"), hire("ada", "author"), sign_up("ann"))
    expect ann.put("/members/ann/role", `{"role":"proctor"}`).status() == 403
    expect ada.put("/members/ann/role", `{"role":"proctor"}`).status() == 403
    expect admin.put("/members/ann/role", `{"role":"admin"}`).status() == 400
    expect admin.put("/members/admin/role", `{"role":"candidate"}`).status() == 403
    expect admin.put("/members/nobody/role", `{"role":"proctor"}`).status() == 404
  })
}
