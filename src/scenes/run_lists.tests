// The lists of runs that a trainee and their instructor get, and how many runs a trainee may have.
import server/scenarios { Reply }
import ./helpers { in_class, start_run, try_to_start }

fn ids_in(page: Reply) -> List<Text> {
  List.filled_by(page.int_at("items.size"), i => page.text_at("items.{i}.id"))
}

test "runs are listed a page at a time, in the order that they were started" with scenarios {
  in_class((ann, bo, exercise, first) => {
    (second, third) = (start_run(bo, exercise), start_run(bo, exercise))
    for (caller, path) in [(bo, "/runs"), (ann, "/exercises/{exercise}/runs")] {
      page = caller.get("{path}?limit=2")
      expect ids_in(page) == [first, second]
      rest = caller.get("{path}?limit=2&from={page.text_at("next")}")
      expect ids_in(rest) == [third] and rest.json_at("next") == "null"

      for (limit, status) in [(200, 200), (0, 400), (201, 400)] {
        expect caller.get("{path}?limit={limit}").status() == status
      }
    }
  })
}

test "a run that its trainee deletes is gone for the instructor too" with scenarios {
  in_class((ann, bo, exercise, first) => {
    (second, third) = (start_run(bo, exercise), start_run(bo, exercise))
    expect bo.delete("/runs/{second}").status() == 204
    expect ids_in(ann.get("/exercises/{exercise}/runs")) == [first, third]
    expect ann.get("/exercises/{exercise}/runs/{second}").status() == 404
  })
}

test "a trainee who has 200 runs has to delete one to start another" with scenarios {
  in_class((_, bo, exercise, first) => {
    for _ in 2..=200 { _ = start_run(bo, exercise) }
    refused = try_to_start(bo, exercise)
    expect refused.status() == 409 and refused.text_at("error") == "conflict"
    expect refused.text_at("message") == "You have 200 runs. Delete one first."

    expect bo.delete("/runs/{first}").status() == 204
    expect try_to_start(bo, exercise).status() == 201
  })
}
