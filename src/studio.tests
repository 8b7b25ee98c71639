import server/scenarios
import ./scenes { admit, log_in, with_server }

with scenarios

test "a helper enters the weather, and members can read it" {
  with_server(() => {
    meg = log_in("meg")
    (ann, hal) = (admit(meg, "ann", "member"), admit(meg, "hal", "helper"))
    expect ann.get("/weather").text_at("weather") == "normal"
    expect ann.put("/weather", `{"weather":"dry"}`).status() == 403
    expect hal.put("/weather", `{"weather":"foggy"}`).status() == 400
    expect hal.put("/weather", `{"weather":"dry"}`).status() == 200
    expect ann.get("/weather").text_at("weather") == "dry"
  })
}
