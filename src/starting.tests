// One candidate's starts, when they're sent together. test/flood.stet times what that costs others.
import tasks
import server/scenarios { set_disk_fault, stored_rows, wait }
import ./bodies { short_exam }
import ./scenes { Hall, add_question, book, book_new_exam, closing_time, sign_up, with_hall }

test "ten starts that are sent together are all answered, and draw one paper" with scenarios {
  set_time_limit(120s)
  with_hall(Hall { ann, sitting, .. } => {
    replies = simulate(only: [], () => tasks.map_index(10, _ => ann.post("{sitting}/start", "")))
    expect replies.all(it => it.status() == 200)
    expect Set.of(replies.map(it => closing_time(it, 0))).size == 1
    expect stored_rows("papers").size == 1
  })
}

test "past ten, her starts get 429 and change nothing, and another's doesn't" with scenarios {
  with_hall(Hall { admin, pat, ann, exam, sitting, .. } => {
    (bob, other) = (sign_up("bob"), book_new_exam(admin, "ann", short_exam("knots", 1)))
    his = book(pat, exam, "bob")

    // Her first start is still being saved when the rest arrive.
    set_disk_fault(:slow(2s))
    (first_ten, (later, bobs)) = tasks.all(
      () => tasks.map_index(10, _ => ann.post("{sitting}/start", "")),
      () => {
        wait(1s)
        ([sitting, other].map(it => ann.post("{it}/start", "")), bob.post("{his}/start", ""))
      },
    )

    set_disk_fault(:ok)
    expect first_ten.all(it => it.status() == 200) and bobs.status() == 200
    expect later.all(it => it.status() == 429 and it.text_at("error") == "too_many")
    expect ann.get(other).text_at("status") == "waiting"
    expect ann.post("{sitting}/start", "").status() == 200
  })
}

test "a start that's refused gives its place back" with scenarios {
  with_hall(Hall { admin, ann, questions, sitting, .. } => {
    expect admin.post("/questions/{questions[2]}/retire", "").status() == 204
    for _ in 0..3 {
      replies = tasks.map_index(10, _ => ann.post("{sitting}/start", ""))
      expect replies.all(it => it.text_at("error") == "no_paper")
    }

    _ = add_question(admin, "sails", "Sail B?")
    expect ann.post("{sitting}/start", "").status() == 200
  })
}
