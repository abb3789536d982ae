// Tests of starting the server. model.tests has those of the whole service.
import codec
import server/scenarios
import server/test_db
import ./helpers { with_token }

with scenarios

test "the server doesn't start with an ADMIN_TOKEN that could be guessed" {
  scenarios.run(main, autostart: false, settings: ["ADMIN_TOKEN=fifteen-letters"], () => {
    ran = scenarios.run_command("")
    expect ran.exit_code == 2 and ran.stderr.contains("under 16 bytes")
  })
}

const half_a_token: Str = "0123456789abcdef"

// Returns what the server says if it refuses this ADMIN_TOKEN. It's given no database, so otherwise
// it stops at that.
fn refusal_of(token: Str) -> Text? {
  var refusal: Text? = none
  scenarios.run(main, autostart: false, settings: ["ADMIN_TOKEN={token}"], () => {
    ran = scenarios.run_command("")
    expect ran.exit_code == 2 and not "{ran.stdout}{ran.stderr}".contains(half_a_token)
    if ran.stderr.contains("error: ADMIN_TOKEN") { refusal = ran.stderr }
  })

  refusal
}

fn expect_signs_in(token: Str) {
  test_db.run(main, database.Migrations.steps, settings: ["ADMIN_TOKEN={token}"], () => {
    expect with_token("admin", token).get("/zones").status() == 200
  })
}

test "the server doesn't start with an ADMIN_TOKEN that no request could send" {
  half = half_a_token
  (token, reason) = each(
    ("{half}{half}\n", "control character"),
    ("{half}{half}\r", "control character"),
    ("{half}\n{half}", "control character"),
    ("{half}{half} ", "begins or ends with a space"),
    (" {half}{half}", "begins or ends with a space"),
  )
  expect refusal_of(token)?.contains(reason) == true
}

test "an ADMIN_TOKEN signs in with or without a space inside it" {
  expect_signs_in(half_a_token + each("", " ") + half_a_token)
}

test "whatever character ADMIN_TOKEN has, and wherever, it signs in or the server doesn't start" {
  set_time_limit(5m)

  // The environment can't hold a NUL. The rest are the ends of each range of control characters,
  // their neighbors, punctuation that a list or a header uses, and other kinds of space.
  odd_ones = "\u{1}\t\n\r\u{1f} !\",:~\u{7f}\u{80}\u{85}\u{9f}\u{a0}\u{2028}\u{3000}"
  (odd, half) = (each(odd_ones.char_list()), half_a_token)
  token = each("{odd}{half}{half}", "{half}{odd}{half}", "{half}{half}{odd}")
  if refusal_of(token) is none { return expect_signs_in(token) }
  expect Int(odd) <= 0x20 or 0x7f <= Int(odd) <= 0x9f
}

test "an ADMIN_TOKEN that looks encoded signs in only as it's written" {
  text = "the first manager's token"
  token = "hex:{codec.hex(text)}"
  test_db.run(main, database.Migrations.steps, settings: ["ADMIN_TOKEN={token}"], () => {
    expect with_token("admin", token).get("/zones").status() == 200
    expect with_token("admin", text).get("/zones").status() == 401
  })
}
