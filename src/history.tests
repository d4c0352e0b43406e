import server/scenarios { kill, move_clock, start }
import ./class { usual_mark, with_class }

test "a released pass is kept, even one that came and went while nobody looked" with scenarios {
  with_class(class => {
    _ = class.set_mark(usual_mark)
    _ = class.proctor.put("{class.dee.sitting}/hold", "")
    expect class.release() == "3 1 1"
    class.withdraw("K5 K4 K1 K1")
    kill()
    start([])

    names = "points out_of passed pass_kept release"
    expect class.score(class.ann, names) == `4 7 true true "released"`
    expect class.score(class.cy, names) == `4 7 true true "released"`
    expect class.score(class.bob, names) == `3 7 false false "released"`

    // Dee met the mark only before her release.
    expect class.score(class.dee, names) == `4 7 false false "held"`
    _ = class.examiner.delete("{class.dee.sitting}/hold")
    expect class.release() == "1 0 1"
    expect class.score(class.dee, names) == `4 7 false false "released"`
  })
}

test "withdrawals count in the order they were made, whatever the clock says" with scenarios {
  (order, passed) = each(("K5 K4 K1", "true"), ("K1 K4 K5", "false"))
  with_class(class => {
    _ = class.set_mark(usual_mark)
    _ = class.release()
    for prompt in order.words() {
      move_clock(-1m)
      class.withdraw(prompt)
    }

    expect class.score(class.cy, "points out_of passed") == "4 7 {passed}"
  })
}
