// Workshops and their closures, on the real server.
import server/scenarios
import ./helpers/school { open_school, with_server }

test "a technician records closures, and everyone can see them" with scenarios {
  with_server(() => {
    school = open_school()
    (ann, kiln) = (school.student("ann").client, school.add_workshop("Kiln"))
    closures = "/workshops/{kiln}/closures"
    for date in ["2027-02-09", "2027-02-02", "2027-02-09"] { school.close(kiln, date) }
    expect ann.get(closures).json_at("items") == `["2027-02-02","2027-02-09"]`
    next = ann.get("{closures}?limit=1").text_at("next")
    expect ann.get("{closures}?from={next}").body == `{"items":["2027-02-09"],"next":null}`

    expect school.technician.delete("{closures}/2027-02-02").status() == 204
    expect school.technician.delete("{closures}/2027-02-02").status() == 404
    expect ann.get(closures).json_at("items") == `["2027-02-09"]`

    expect ann.put("{closures}/2027-02-03", "").status() == 403
    expect school.technician.put("{closures}/2027-02-30", "").status() == 404
    expect school.technician.put("{closures}/0027-02-03", "").status() == 404
    expect school.technician.put("/workshops/none/closures/2027-02-03", "").status() == 404
    expect school.technician.post("/workshops", `{"name":"KILN"}`).status() == 409

    expect ann.get("/workshops").text_at("items.0.name") == "Kiln"
    expect school.technician.delete("/workshops/{kiln}").status() == 204
    expect ann.get(closures).status() == 404
  })
}
