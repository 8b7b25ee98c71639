import server/scenarios
import ./scenes { admit, log_in, with_server, with_studio, Studio }

with scenarios

test "a helper enters the weather, and members can read it" {
  with_server(() => {
    meg = log_in("meg")
    (ann, hal) = (admit(meg, "ann", "member"), admit(meg, "hal", "helper"))
    expect ann.get("/weather").text_at("weather") == "normal"
    expect ann.put("/weather", `{"weather":"dry"}`).status() == 403
    expect hal.put("/weather", `{"weather":"foggy"}`).status() == 400
    expect hal.put("/weather", `{"weather":"dry"}`).status() == 200
    expect ann.get("/weather").text_at("weather") == "dry"
  })
}

test "a manager revises the calendar, and members can read it" {
  with_studio((Studio { meg, ann, hal }) => {
    expect hal.patch("/calendar", `{"closed_weekdays":["sunday"]}`).status() == 403
    expect meg.patch("/calendar", `{"closed_weekdays":["sunday"]}`).status() == 200
    expect meg.patch("/calendar", `{"time_zone":"Asia/Tokyo"}`).status() == 200
    for bad in [
      `{"time_zone":"Mars/Olympus"}`,
      `{"holidays":[{"first":"2027-03-02","last":"2027-03-01"}]}`,
      `{"holidays":[{"first":"2027-03-02","last":"2207-03-02"}]}`,
      `{"closed_weekdays":["monday","tuesday","wednesday","thursday","friday","saturday","sunday"]}`,
    ] {
      expect meg.patch("/calendar", bad).status() == 400
    }

    expect ann.get("/calendar").body
      == `{"time_zone":"Asia/Tokyo","closed_weekdays":["sunday"],"holidays":[]}`
  })
}
