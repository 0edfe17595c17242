// Starting the real server on data that an earlier build wrote.
import server/scenarios { checkpoint, start, write_file }
import ./helpers/school { accept_invitation, logged_in, User, with_server }

// The build at e846fc0 wrote this, with no zone and no table of deleted projects. Ann has no late
// days. Her Pots came in a week late and got 60, and she has an extension and a plan for it.
const old_files = embed "old_data/"

const pots = `"project":"066487dfd226301c008f47fe705ac344"`

test "old data opens in UTC with a warning, and keeps its marks, extension and plan"
    with scenarios {
  with_server(autostart: false, () => {
    for (name, bytes) in old_files { write_file("data/{name}", bytes) }
    since = checkpoint()

    // A scene can't check a real password's hash, so a new administrator invites Ann again.
    start(["ADMIN_NAME=head", "ADMIN_PASSWORD=head password"])
    expect since.was_logged("SCHOOL_ZONE isn't set")
    head = logged_in("head")
    id = head.get("/people").text_at("items.2.id")
    expect accept_invitation(head.post("/people/{id}/invitation", "").text_at("code"), "ann") == 204
    ann = User { id, client: logged_in("ann") }

    expect ann.standing().body
      == `{"late_days":0,"late_days_left":0,"total":24.000000,"weight_marked":40.00,"projects":[{`
        + pots
        + `,"title":"Pots","weight":40.00,"penalties":[5.00],"due":"2026-11-09T16:00:00",`
        + `"extension_days":7,"handed_in":"2026-11-09T12:00:00","days_late":0,"mark":60.00,`
        + `"late_days_spent":0,"final_mark":60.00}]}`
    expect ann.plan_entries().json_at("items") == `[{` + pots + `,"handed_in":null,"mark":70.00}]`
    expect ann.extensions().json_at("items")
      == `[{` + pots + `,"title":"Pots","days":7,"reason":"ill","project_deleted":false}]`
  })
}
