import server/scenarios { day, kill, start, wait }
import ./scenes { log_in, sign_up, with_server }

test "a manager adds a shelf, which survives a crash" with scenarios {
  with_server(() => {
    meg = log_in("meg")
    expect sign_up("ann").post("/shelves", `{"name":"a1"}`).status() == 403
    expect meg.post("/shelves", `{"name":"A 1"}`).status() == 400
    expect meg.post("/shelves", `{"name":"a1"}`).status() == 201

    kill()
    start([])
    expect meg.post("/shelves", `{"name":"a1"}`).status() == 409
  })
}

test "an old session needs the password to delete the account" with scenarios {
  with_server(() => {
    ann = sign_up("ann")
    wait(day)
    expect ann.delete("/me").status() == 403
    expect ann.call("DELETE", "/me", `{"password":"ann password"}`).status() == 204
  })
}
