import server/scenarios { wait }
import ./scenes { Hall, with_hall }
import ./writes { every_write }

test "a write that's sent again gets its first reply, whatever has happened since" with scenarios {
  with_hall(hall => {
    Hall { admin, questions, .. } = hall
    writes = every_write(hall)
    requests = writes.map(write => {
      key = write.route.replace(" ", "")
      write.by.with_header("idempotency-key", key)
        .new_request(write.method(), write.path, write.body)
    })

    replies = requests.map(request => request.send())
    expect replies.all(reply => reply.status() < 300)

    for id in questions { _ = admin.post("/questions/{id}/withdraw", "") }
    wait(1h)
    for at, request in requests {
      (route, again) = (writes[at].route, request.send())
      expect (route, again.status()) == (route, replies[at].status())

      // Starting again shows the time that's left now.
      expect again.body == replies[at].body or route == "POST /sittings/:id/start"
    }
  })
}
