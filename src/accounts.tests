// Joining, logging in and passwords, on the real server.
import server/scenarios { anonymous, day, kill, start, wait }
import ./helpers/school { accept_invitation, enrol, logged_in, open_school, with_server }

test "an invited student has five late days, and can join once, even after a crash" with scenarios {
  with_server(() => {
    invited = logged_in("admin").post("/people", `{"name":"ann","role":"student"}`)
    expect invited.status() == 201 and invited.int_at("late_days") == 5

    kill()
    start([])
    expect accept_invitation(invited.text_at("code"), "ann") == 204
    expect accept_invitation(invited.text_at("code"), "thief") == 403
    expect logged_in("ann").post("/logout", "").status() == 204
  })
}

test "a login says what the person's role is" with scenarios {
  with_server(() => {
    _ = open_school()
    for (name, role) in [("admin", "administrator"), ("tutor", "tutor")] {
      login = anonymous().post("/login", "name={name}&password={name}+password", :form)
      expect login.text_at("role") == role
    }
  })
}

test "an invitation lasts a week" with scenarios {
  with_server(() => {
    code = logged_in("admin").post("/people", `{"name":"ann","role":"student"}`).text_at("code")
    wait(day * 8)
    expect accept_invitation(code, "ann") == 403
  })
}

test "a password can be changed, or replaced by a new invitation" with scenarios {
  with_server(() => {
    admin = logged_in("admin")
    ann = enrol(admin, "ann", "student")
    changed = ann.client.post("/password", "password=ann+password&new_password=a+better+one", :form)
    expect changed.text_at("role") == "student" and changed.text_at("id") == ann.id
    expect ann.standing().status() == 401

    code = admin.post("/people/{ann.id}/invitation", "").text_at("code")
    expect anonymous().post("/login", "name=ann&password=a+better+one", :form).status() == 401
    expect accept_invitation(code, "ann") == 204
    expect logged_in("ann").get("/students/{ann.id}/standing").status() == 200
  })
}
