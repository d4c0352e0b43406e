import server/scenarios { Reply }
import ./scenes { Hall, book_new_exam, with_hall }

fn ids_on(page: Reply) -> List<Text> {
  List.filled_by(page.int_at("items.size"), at => page.text_at("items.{at}.id"))
}

test "a page has 50 items unless it's asked for 1 to 200, and the next has the rest"
    with scenarios {
  with_hall(Hall { admin, ann, .. } => {
    for _ in 0..50 { _ = book_new_exam(admin, "ann") }
    for (client, list) in [(admin, "/exams"), (ann, "/sittings")] {
      first = client.get(list)
      last = client.get("{list}?from={first.text_at("next")}")
      expect ids_on(first).size == 50 and ids_on(last).size == 1 and last.json_at("next") == "null"
      expect Set.of(ids_on(first) + ids_on(last)).size == 51

      for (limit, status) in [(0, 400), (201, 400), (200, 200)] {
        expect client.get("{list}?limit={limit}").status() == status
      }
    }
  })
}
