// These tests run the real server on a simulated network, disk and clock.
import server/scenarios { anonymous, day, kill, start, wait }
import ./school { invite, join, log_in, school_settings }

fn with_server(scene: fn()) { scenarios.run(main, settings: school_settings, scene) }

test "an invited student has five late days, and can join once, even after a crash" with scenarios {
  with_server(() => {
    invited = log_in("admin").post("/people", `{"name":"ann","role":"student"}`)
    expect invited.status() == 201 and invited.int_at("late_days") == 5

    kill()
    start([])
    expect join(invited.text_at("code"), "ann") == 204
    expect join(invited.text_at("code"), "thief") == 403
    expect log_in("ann").post("/logout", "").status() == 204
  })
}

test "an invitation lasts a week" with scenarios {
  with_server(() => {
    code = log_in("admin").post("/people", `{"name":"ann","role":"student"}`).text_at("code")
    wait(day * 8)
    expect join(code, "ann") == 403
  })
}

test "only the administrator invites, and each name only once" with scenarios {
  with_server(() => {
    admin = log_in("admin")
    tutor = invite(admin, "tom", "tutor").client
    bo = `{"name":"bo","role":"adviser"}`
    expect anonymous().post("/people", bo).status() == 401
    expect tutor.post("/people", bo).status() == 403
    expect admin.post("/people", bo).status() == 201
    for name in ["bo", "Tom", "admin"] {
      expect admin.post("/people", bo.replace("bo", name)).status() == 409
    }

    expect admin.post("/people", `{"name":"cy","role":"tutor","late_days":2}`).status() == 400
    expect admin.post("/people", `{"name":"cy","role":"student","late_days":-1}`).status() == 400
  })
}
