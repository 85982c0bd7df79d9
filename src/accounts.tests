import server/scenarios
import ./desk { password_of, try_password, with_server }

with scenarios

test "the first admin logs in with the password from the settings" {
  with_server(() => {
    expect try_password("root", password_of("root")).status() == 200
    expect try_password("root", "a wrong guess").status() == 401
  })
}
