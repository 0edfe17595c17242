// Takes the same steps on the real server and on the plain model, and compares their replies.
import json { Json }
import server/scenarios { Reply, TestClient, day, kill, start, wait }
import ./helpers/model {
  Brief, date_text, Hundredths, Model, Overdue, Piece, Planned, Step, time_text,
}
import ./helpers/school { open_school, School, User, with_server }

// A step often only matters after some others, so this takes an array, which is never short.
test "every field of a standing, a forecast, a price or an overdue list agrees with a plain model" (
  steps: [Step; 24],
) with scenarios {
  set_time_limit(2m)
  with_server(() => compare_with_model(steps))
}

test "the server agrees with the model through a term that has every kind of step" with scenarios {
  with_server(() => compare_with_model([
    // Three projects tie for Ann's two days, and an extension changes which is due first.
    :allow(0, 2),
    :reopen(0),
    :set_weight(0, :a_third),
    :set_weight(1, :a_third),
    :set_weight(2, :a_third),
    :set_penalties(0, :half_of_five, none, none),
    :set_penalties(1, :five, :zero, none),
    :set_penalties(2, :half_of_five, none, none),
    :hand_in(0, 0, 0, :after_four, :two_thirds),
    :hand_in(0, 1, 3, :after_midnight, :a_third),
    :hand_in(0, 2, 4, :half_past_nine, :ten),
    :extend(0, 0, 4),
    :hand_in(0, 0, 5, :four, :two_thirds),
    :extend(0, 0, 0),

    // Then one is due at the same time as the first, and one earlier on that day.
    :set_due(1, 0, :four),
    :set_due(2, 0, :half_past_nine),

    // Deadlines at the end of a day stay in their own order, before one at the midnight after it.
    :set_due(0, 1, :midnight),
    :set_due(1, 0, :last_second),
    :set_due(2, 0, :last_minute),
    :hand_in(0, 1, 2, :midnight, :a_third),
    :set_due(1, 0, :before_last_minute),

    // Bo leaves a group, and has work that isn't in while days close, reopen and pass.
    :move(1, 0, 1),
    :take_back(0, 1),
    :close(1, 9),
    :wait_a_day,
    :ask(3, none),
    :set_workshops(0, [true, false]),
    :ask(0, :half_of_five),
    :set_due(0, 12, :before_midnight),
    :reopen(0),
    :crash,
    :move(0, 0, 1),
    :move(0, 2, none),

    // Both plan the project that neither has now, and Ann's planned time passes. Then a tutor gives
    // her work there, and marks it.
    :set_due(2, 11, :last_minute),
    :plan(1, 2, none, :four, none),
    :plan(0, 2, 10, :four, :ten),
    :plan(0, 1, 13, :midnight, none),
    :wait_a_day,
    :close(1, 12),
    :extend(1, 2, 3),
    :move(0, 2, 0),
    :hand_in(0, 2, 8, :four, :full),
    :unplan(1, 2),

    // All of their work is overdue, over several pages. Extensions shorten that, and then end it.
    :move(1, 2, 1),
    :take_back(0, 0),
    :take_back(0, 2),
    :set_due(0, 8, :four),
    :set_due(2, 5, :last_minute),
    :extend(0, 0, 1),
    :extend(0, 0, 4),

    // Ann's extension stays in its place when its project is entered again, and her plan doesn't.
    :extend(0, 1, 2),
    :plan(0, 0, none, :four, :ten),
    :rename(0),
    :enter_again(0),
    :extend(0, 2, 1),
    :rename(2),
  ]))
}

// Ann is in all three projects, and Bo shares the first two with her. They're short of late days,
// so most steps move some.
const opening: List<Step> = [
  :move(0, 0, 0),
  :move(1, 0, 0),
  :move(0, 1, 0),
  :move(1, 1, 0),
  :move(0, 2, 0),
  :hand_in(0, 0, 4, :half_past_nine, :two_thirds),
  :hand_in(0, 1, 5, :midnight, :a_third),
  :hand_in(0, 2, 5, :before_midnight, :full),
  :close(0, 1),
]

// The server's ids for what the model has. `work_paths` is by project and piece.
type Mirror {
  school: School,
  students: List<User>,
  workshops: List<Text>,
  work_paths: Map<(Text, Int), Text> = Map(),
  model: Model = Model {},
}

fn compare_with_model(steps: [Step]) {
  var mirror = Mirror.open()
  for step in opening { mirror.apply(step) }
  mirror.compare()
  for step in steps {
    mirror.apply(step)
    mirror.compare()
  }
}

fn Mirror.open() -> Mirror {
  school = open_school()
  var mirror = Mirror {
    students: [school.student("ann"), school.student("bo")],
    workshops: [school.add_workshop("Kiln"), school.add_workshop("Press")],
    school,
  }

  for at in 0..mirror.model.briefs.size {
    body = mirror.project_body(mirror.model.briefs[at])
    mirror.model.briefs[at].id = school.tutor.post("/projects", body).text_at("id")
  }

  mirror
}

fn Mirror.project_body(self, brief: Brief) -> Text {
  json.object()
    .put("title", brief.title)
    .put("due", time_text(brief.due))
    .put("weight", brief.weight)
    .put("penalties", brief.penalties)
    .put("workshops", brief.workshops.map(at => @workshops[at]))
    .finish()
}

// Takes the step on the model, and has people tell the server whatever that changed.
fn Mirror.apply(edit self, step: Step) {
  was = copy @model
  @model.apply(step)
  if step is :enter_again(project) { return @enter_again(was.briefs[project]) }

  for at, brief in copy @model.briefs {
    earlier = was.briefs[at]
    if @project_body(brief) != @project_body(earlier) {
      expect @school.tutor.patch("/projects/{brief.id}", @project_body(brief)).status() == 200
    }

    // A student has to leave one piece before they can join the other.
    for n in [0, 1].sorted_by(
      it => brief.pieces[it].students.size - earlier.pieces[it].students.size
    ) {
      if brief.pieces[n] != earlier.pieces[n] { @send_piece(brief.id, n, brief.pieces[n]) }
    }

    for student, days in brief.extensions {
      if days != earlier.extensions[student] { @send_extension(student, brief.id, days) }
    }

    for student, plan in brief.plans {
      if plan != earlier.plans[student] { send_plan(@students[student], brief.id, plan) }
    }
  }

  for (workshop, date) in @model.closed.filter(it => not was.closed.has(it)) {
    @school.close(@workshops[workshop], date_text(date))
  }

  for (workshop, date) in was.closed.filter(it => not @model.closed.has(it)) {
    path = "/workshops/{@workshops[workshop]}/closures/{date_text(date)}"
    expect @school.technician.delete(path).status() == 204
  }

  if step is :allow(student, days) { @school.allow(@students[student], days) }
  if step is :wait_a_day { wait(day) }
  if step is :crash {
    kill()
    start([])
  }
}

// The new project is the model's last.
fn Mirror.enter_again(edit self, brief: Brief) {
  in_use = [0, 1].filter(n => not brief.pieces[n].students.is_empty())
  for n in in_use { @send_piece(brief.id, n, Piece {}) }
  expect @school.tutor.delete("/projects/{brief.id}").status() == 204

  id = @school.tutor.post("/projects", @project_body(brief)).text_at("id")
  @model.briefs[@model.briefs.size - 1].id = id
  for n in in_use { @send_piece(id, n, brief.pieces[n]) }
}

data Entry { students: List<Text>, handed_in: Text?, mark: Hundredths? }
Entry is Json { writes_null = true }

fn Mirror.send_piece(edit self, project: Text, number: Int, piece: Piece) {
  entry = json.encode(Entry {
    students: piece.students.map(at => @students[at].id),
    handed_in: piece.handed_in.map(at => time_text(at)),
    mark: piece.mark,
  })

  path = @work_paths.get((project, number)) else {
    id = @school.tutor.post("/projects/{project}/work", entry).text_at("id")
    @work_paths[(project, number)] = "/projects/{project}/work/{id}"
    return
  }

  if piece.students.is_empty() {
    expect @school.tutor.delete(path).status() == 204
    _ = @work_paths.swap_remove((project, number))
  } else {
    expect @school.tutor.patch(path, entry).status() == 200
  }
}

fn Mirror.send_extension(self, student: Int, project: Str, days: Int) {
  if days == 0 {
    expect @school.withdraw_extension(@students[student], project).status() == 204
  } else {
    @school.extend(@students[student], project, days)
  }
}

data PlanEntry is Json { handed_in: Text?, mark: Hundredths? }

fn send_plan(student: User, project: Str, plan: Planned?) {
  if plan is some(Planned { handed_in, mark }) {
    student.plan(project, json.encode(PlanEntry { handed_in: handed_in.map(time_text), mark }))
  } else {
    expect student.client.delete("/students/{student.id}/plan/{project}").status() == 204
  }
}

fn Mirror.compare(self) {
  delay = @model.asked_days.map(days => "days={days}")
  query = [delay, @model.asked_mark.map(mark => "mark={mark}")].filter_map(it => it).join("&")
  for number, student in @students {
    expect student.standing().body == json.encode(@model.standing(number))
    expect student.extensions().json_at("items") == json.encode(@model.extensions(number))
    expect with_now_rounded_up(student.forecast().body) == json.encode(@model.forecast(number))
    for project, brief in @model.briefs {
      expect_price(
        student.standing_price(brief.id, "?{query}"),
        @model.standing_price(number, project),
      )
      expect_price(
        student.forecast_price(brief.id, "?{delay else ""}"),
        @model.forecast_price(number, project),
      )
    }
  }

  people: List<(Text, Text)> = [(@students[0].id, "ann"), (@students[1].id, "bo")]
  expect_overdue(@school.adviser, @model.overdue(people), limit: 2)
  expect_overdue(@school.tutor, @model.without_extensions().overdue(people), limit: 3)
}

// Every page but the last is full, and only an empty list has an empty page.
fn expect_overdue(client: TestClient, items: [Overdue], limit: Size, from: Str = "") {
  page = client.get("/overdue?limit={limit}&from={from}")
  expect page.json_at("items") == json.encode(items.first_items(limit))
  if items.size > limit {
    expect_overdue(client, items[limit..], limit, page.text_at("next"))
  } else {
    expect page.json_at("next") == "null"
  }
}

fn expect_price<T: Json>(reply: Reply, expected: T?) {
  match expected {
    some(price) => expect with_now_rounded_up(reply.body) == json.encode(price)
    none => expect reply.status() == 404
  }
}

// A reply may show the present, which is in the minute after 09:00. The model only has ticks.
fn with_now_rounded_up(body: Str) -> Text {
  at = body.find_bytes("T09:00:") else return body
  body.replace(body[at..].cut('"').0, "T09:07:30")
}
