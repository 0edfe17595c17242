// The names that each price takes in its query, on the real server.
import server/scenarios { anonymous, Reply }
import ./helpers/school { open_school, School, User, with_server }

table PriceRoute | path: Str  | knows_mark: Bool {
  standing       | "projects" | true
  forecast       | "forecast" | false
}

// Ann has one late day, and her work isn't in. The scene is given the path of her price for it.
fn with_price(price: PriceRoute, scene: fn(School, User, Text)) {
  with_server(() => {
    school = open_school()
    ann = school.student_with("ann", late_days: 1)
    pots = school.add_project("2098-03-03T16:00", 40, [5])
    _ = school.set_work(pots, [ann.id])
    scene(school, ann, "/students/{ann.id}/{price.path}/{pots}/another-day")
  })
}

fn expect_refused(reply: Reply, name: Str) {
  expect reply.status() == 400 and reply.text_at("error") == "bad_request"
  if name.is_empty() {
    expect reply.text_at("message") == "a value in the query has no name"
  } else {
    expect reply.text_at("field") == name and reply.text_at("message").starts_with("{name}: ")
  }
}

test "a price refuses a mistyped name just as it does a bad value" with scenarios {
  price = each(PriceRoute.all)
  with_price(price, (school, ann, path) => {
    expect ann.client.get(path).json_at("cost") == "0.000000"
    expect ann.client.get("{path}?days=3").json_at("cost") == "4.000000"
    for (query, name) in [
      ("days=0", "days"),
      ("day=3", "day"),
      ("Days=3", "Days"),
      ("days=3&marks=5", "marks"),
    ] {
      expect_refused(ann.client.get("{path}?{query}"), name)
      expect_refused(school.tutor.get("{path}?{query}"), name)
      expect anonymous().get("{path}?{query}").status() == 401
    }

    with_mark = ann.client.get("{path}?days=3&mark=5")
    if price.knows_mark {
      expect with_mark.json_at("cost") == "2.000000"
    } else {
      expect_refused(with_mark, "mark")
    }

    expect anonymous().get("{path}?days=3&mark=5").status() == 401
    expect ann.client.get("/projects?day=3").status() == 200
  })
}

// Three names of these parts fit in a request's 32 KB of headers, even with every byte escaped.
type Part = Text where it.size <= 1_500
type Name = days | mark | around_days(Part, Part) | around_mark(Part, Part) | other(Part)

fn Name.typed(self) -> Text {
  match self {
    :days => "days"
    :mark => "mark"
    :around_days(prefix, suffix) => "{prefix}days{suffix}"
    :around_mark(prefix, suffix) => "{prefix}mark{suffix}"
    :other(text) => text
  }
}

fn with_every_byte_escaped(name: Str) -> Text {
  name.bytes.map(byte => "%{Int(byte).hex(2)}").join("")
}

test "a price uses every name in its query, or refuses the first that it doesn't know" (
  price: PriceRoute,
  drawn: [Name?; 3],
  escapes_all: Bool,
) with scenarios {
  names = Set.of(drawn.filter_map(it => it?.typed())).keys()
  sent =
    names.map(it => if escapes_all { with_every_byte_escaped(it) } else { it.percent_encode() })
  with_price(price, (_, ann, path) => {
    reply = ann.client.get("{path}?{sent.map(name => "{name}=3").join("&")}")
    match names.first_where(it => not (it == "days" or (it == "mark" and price.knows_mark))) {
      some(unknown) => expect_refused(reply, unknown)
      none => {
        expect reply.int_at("after.days_late") == if names.has("days") { 3 } else { 1 }
        expect reply.json_at("mark_assumed") == if names.has("mark") { "3.00" } else { "100.00" }
      }
    }
  })
}

test "a name counts even with no value, and a stray & doesn't" with scenarios {
  with_price(each(PriceRoute.all), (_, ann, path) => {
    for query in ["day", "day=", "&day&"] {
      expect_refused(ann.client.get("{path}?{query}"), "day")
    }

    expect_refused(ann.client.get("{path}?=3"), "")
    for query in ["?days=3", "days+=3", "days[]=3", "%ff=3", "%zz=3"] {
      expect ann.client.get("{path}?{query}").status() == 400
    }

    for query in ["", "&", "&days=3&"] { expect ann.client.get("{path}?{query}").status() == 200 }
  })
}

test "a long name is refused by name, unless the request is too long to be read" with scenarios {
  with_price(each(PriceRoute.all), (_, ann, path) => {
    name = "a".repeat(30_000)
    expect_refused(ann.client.get("{path}?{name}=3"), name)
    expect ann.client.get("{path}?{"a".repeat(33_000)}=3").status() == 414
  })
}
