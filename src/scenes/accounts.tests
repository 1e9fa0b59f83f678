// Logging in and out.
import server/scenarios { anonymous, as_user, kill, start }
import ./cast { with_cast }

with scenarios

test "logging out ends just that session, even across a restart" {
  with_cast(cast => {
    round = cast.round_at(:open)
    login = anonymous().post("/login", "name=ANN&password=ann+password", :form)
    (first, second) = (cast.ann, as_user("ann").with_login(login))
    expect first.post("/logout", "").status() == 204
    expect first.get(round).status() == 401 and second.get(round).status() == 200

    kill()
    start([])
    expect first.get(round).status() == 401 and second.get(round).status() == 200
  })
}
