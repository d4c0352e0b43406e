import server/scenarios { Reply, checkpoint, kill, start, wait }
import ./class { Class, Student, usual_mark, with_class }
import ./scenes { add_question, book, fields, is_conflict, log_in }

fn result_of(student: Student) -> Reply { student.client.get("{student.sitting}/result") }

// The student's result, which their examiner's score has to agree with.
fn standing(class: Class, student: Student) -> Text {
  names = "points out_of percent passed pass_kept"
  shown = fields(result_of(student), "", names)
  expect shown == class.score(student, names)
  shown
}

fn history_of(student: Student) -> List<Text> {
  reply = result_of(student)
  List.filled_by(reply.int_at("history.size"), at => {
    fields(reply, "history.{at}.", "points out_of percent passed")
  })
}

// Sets the usual mark, and releases all who have finished but Dee, who is held.
fn with_results(scene: fn(Class)) {
  with_class(class => {
    _ = class.set_mark(usual_mark)
    _ = class.proctor.put("{class.dee.sitting}/hold", "")
    expect class.release() == "3 1 1"
    scene(class)
  })
}

test "a result has just its totals, and is for its candidate and examiners" with scenarios {
  with_results(Class { examiner, proctor, ann, bob, .. } => {
    hers = result_of(ann)
    expect hers.body
      == `{"points":6,"out_of":10,"percent":60,"passed":true,"pass_kept":false,`
        + `"pass_mark":{"percent":60,"sections":[0,40]},"sections":[`
        + `{"title":"Knots","points":4,"out_of":5,"percent":80},`
        + `{"title":"Tides","points":2,"out_of":5,"percent":40}],"history":[`
        + "\{\"at_ms\":{hers.int_at("history.0.at_ms")},"
        + `"points":6,"out_of":10,"percent":60,"passed":true}]}`

    expect examiner.get("{ann.sitting}/result").body == hers.body
    for client in [bob.client, proctor] {
      refused = client.get("{ann.sitting}/result")
      expect refused.status() == 404 and refused.body == client.get("/sittings/other/result").body
    }

    expect ann.client.get("{ann.sitting}/score").status() == 403
  })
}

test "until its release, a result has one refusal, whatever the reason" with scenarios {
  with_results(class => {
    refusal = result_of(class.dee)
    expect is_conflict(refusal, "not_released") and result_of(class.eve).body == refusal.body
    expect class.examiner.get("{class.dee.sitting}/result").body == refusal.body
    expect class.proctor.get("{class.dee.sitting}/result").status() == 404

    waiting = book(class.proctor, class.exam, "ann")
    expect class.ann.client.get("{waiting}/result").body == refusal.body
    _ = class.examiner.delete("{class.dee.sitting}/hold")
    class.eve.sit("")
    for student in [class.dee, class.eve] { expect result_of(student).body == refusal.body }
  })
}

test "a result follows each withdrawal, and keeps its history and its pass" with scenarios {
  with_results(class => {
    Class { admin, examiner, ann, bob, cy, dee, eve, .. } = class
    class.withdraw("K5 K4 K1 K1")
    kill()
    start([])
    expect history_of(cy) == ["5 10 50 false", "5 9 55 false", "5 8 62 true", "4 7 57 true"]
    for student in [ann, cy] { expect standing(class, student) == "4 7 57 true true" }
    expect standing(class, bob) == "3 7 42 false false"

    // Dee's history starts at her own release.
    _ = examiner.delete("{dee.sitting}/hold")
    expect is_conflict(result_of(dee), "not_released")
    expect class.release() == "1 0 1"
    expect standing(class, dee) == "4 7 57 false false" and history_of(dee) == ["4 7 57 false"]
    eve.sit("")
    expect is_conflict(result_of(eve), "not_released")

    class.withdraw("T5")
    for student in [ann, cy, dee] { expect standing(class, student) == "4 6 66 true false" }
    shown = [ann, bob, cy, dee].map(it => result_of(it).body)
    unused = add_question(admin, "K", "K6")
    expect examiner.post("/questions/{unused}/withdraw", "").status() == 204
    expect admin.post("/questions/{class.question("T4")}/retire", "").status() == 204
    expect [ann, bob, cy, dee].map(it => result_of(it).body) == shown

    class.withdraw("T1 T2 T3")
    expect standing(class, bob) == "2 3 66 false false"
    expect fields(result_of(bob), "sections.1.", "points out_of percent") == "0 1 0"
    class.withdraw("T4")
    expect standing(class, bob) == "2 2 100 true false"
    expect result_of(bob).json_at("sections.1.percent") == "null"
    class.withdraw("K2 K3")
    expect standing(class, bob) == "0 0 null true true"
    expect class.score(eve, "percent passed") == "null false"
  })
}

test "each entry has the time of its release or withdrawal, and a repeat moves neither"
    with scenarios {
  with_results(class => {
    wait(10m)
    class.withdraw("K1")
    wait(20m)
    class.withdraw("K1")
    _ = class.release()
    hers = result_of(class.ann)
    expect hers.int_at("history.size") == 2
    for at, ago in [30m, 20m] {
      since = checkpoint().at - hers.int_at("history.{at}.at_ms")
      expect ago.ms() <= since < ago.ms() + 1_000
    }
  })
}

test "a result follows each corrected key, and keeps its history and its pass" with scenarios {
  with_results(class => {
    Class { examiner, ann, bob, cy, dee, .. } = class
    (at_release, cys) = (result_of(ann).json_at("history.0"), result_of(cy).body)

    // Cy left K4 unanswered, so he's told nothing.
    expect class.set_key("K4", 0) == 200
    expect standing(class, ann) == "5 10 50 true true" and result_of(cy).body == cys
    expect result_of(ann).json_at("history.0") == at_release

    // Dee met the mark only before her release.
    _ = examiner.delete("{dee.sitting}/hold")
    expect class.release() == "1 0 1"
    expect standing(class, dee) == "5 10 50 false false"

    // Her pass then comes and goes while nobody looks. A repeat adds nothing, and nor does a change
    // from one choice that she didn't pick to another.
    for correct in [0, 1, 1, 2, 0] { expect class.set_key("K4", correct) == 200 }
    kill()
    start([])
    expect standing(class, dee) == "5 10 50 true true"
    expect history_of(dee) == ["5 10 50 false", "6 10 60 true", "5 10 50 true"]
    expect standing(class, bob) == "5 10 50 false false"

    class.withdraw("K4")
    expect history_of(ann)
      == ["6 10 60 true", "5 10 50 true", "6 10 60 true", "5 10 50 true", "5 9 55 true"]
  })
}

test "a retake has its own result" with scenarios {
  with_results(class => {
    first = result_of(class.cy).body
    retake = class.retake(class.cy)
    retake.sit("K1 K2 K3 K4 K5 T1 T2")
    expect is_conflict(result_of(retake), "not_released")
    expect class.release() == "1 1 1"
    expect standing(class, retake) == "7 10 70 true false" and result_of(class.cy).body == first
  })
}

test "a candidate who becomes a proctor keeps her own result, and gains nobody's" with scenarios {
  with_results(class => {
    expect class.admin.put("/members/ann/role", `{"role":"proctor"}`).status() == 204
    ann = log_in("ann")
    expect ann.get("{class.ann.sitting}/result").int_at("points") == 6
    expect ann.get("{class.bob.sitting}/result").status() == 404
  })
}
