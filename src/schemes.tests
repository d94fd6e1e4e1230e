import keys { KeyChecks }
import server/scenarios
import ./helpers {
  Line, add_line, add_scheme, all_rows, changes_json, merge_stop, merging, planner, remove_stop,
  removing, scheme_json, stop_at, with_server,
}
import ./rewrite { Change }

with scenarios
with Keys, KeyChecks = helpers.test_keys()

data Street { a: Int, b: Int, c: Int, d: Int, e: Int, f: Int }

fn add_street() -> Street {
  [a, b, c, d, e, f] =
    [0, 100, 200, 300, 400, 900].map(east => stop_at(east, 0)) else panic("there are six")
  Street { a, b, c, d, e, f }
}

// ## Drafts

test "a draft is saved, listed and dropped, and changes nothing" {
  with_server(() => {
    Street { a, b, c, d, e, f } = add_street()
    _ = add_line([a, b, c, d, e, f])
    before = all_rows()
    changes = changes_json([merging(b, c), removing(e)])

    posted = planner().post("/schemes", scheme_json(changes, name: "Hämeentie"))
    id = posted.int_at("id")
    expect posted.status() == 201 and posted.text_at("status") == "draft"
    expect posted.text_at("name") == "Hämeentie" and posted.json_at("changes") == changes
    expect planner().get("/schemes/{id}").body == posted.body

    second = add_scheme([removing(b)])
    page = planner().get("/schemes?limit=1")
    expect page.json_at("items") == "[{posted.body}]"
    expect planner().get("/schemes?after={page.text_at("next")}").int_at("items.0.id") == second

    expect planner().put("/schemes/{id}", scheme_json(changes)).status() == 405
    expect planner().delete("/schemes/{id}").status() == 204
    expect planner().get("/schemes/{id}").status() == 404
    expect planner().delete("/schemes/{id}").status() == 404
    expect planner().get("/schemes").int_at("items.size") == 1
    expect all_rows() == before
  })
}

test "a draft doesn't reserve its stops" {
  with_server(() => {
    Street { a, b, c, e, .. } = add_street()
    changes = [merging(b, c), removing(e)]
    id = add_scheme(changes)
    expect planner().put("/stops/{b}", helpers.stop_json("B", 110)).status() == 200
    expect merge_stop(c, a).status() == 200 and remove_stop(e).status() == 200
    expect planner().get("/schemes/{id}").json_at("changes") == changes_json(changes)
  })
}

test "a malformed or clashing scheme gets 400, and isn't saved" {
  with_server(() => {
    Street { b, c, d, .. } = add_street()
    further = List.filled_by(51, i => removing(stop_at(i, 100)))
    malformed = [
      `{"stop_id":B}`,
      `{"stop_id":B,"into":C}`,
      `{"kind":"move","stop_id":B}`,
      `{"kind":"merge","stop_id":B}`,
      `{"kind":"merge","stop_id":B,"into":null}`,
      `{"kind":"merge","stop_id":B,"into":B}`,
      `{"kind":"merge","into":C}`,
      `{"kind":"removal","stop_id":B,"into":C}`,
      `{"kind":"removal","stop_id":B,"into":null}`,
      `{"kind":"removal","stop_id":B,"Into":C}`,
      `{"kind":"merge","kind":"removal","stop_id":B}`,
    ].map(entry => "[{entry.replace("B", "{b}").replace("C", "{c}")}]")
    unworkable: List<List<Change>> = [
      [],
      further,
      [merging(b, 999)],
      [removing(999)],
      [merging(b, c), removing(b)],
      [removing(b), removing(d), removing(b)],
      [merging(b, c), merging(c, d)],
      [removing(c), merging(b, c)],
    ]

    for changes in unworkable.map(it => changes_json(it)) + malformed[..] {
      expect planner().post("/schemes", scheme_json(changes)).status() == 400
    }

    for name in ["", " ", "ä".repeat(101)] {
      body = scheme_json(changes_json([removing(b)]), name)
      expect planner().post("/schemes", body).status() == 400
    }

    expect planner().get("/schemes").int_at("items.size") == 0
    _ = add_scheme([merging(b, c), merging(d, c)])
    _ = helpers.create("/schemes", scheme_json(changes_json(further[..50]), "ä".repeat(100)))
  })
}
