import server/scenarios { anonymous }
import ./main { play }

test "a call to join is refused, with a code or without, and adds no account" with scenarios {
  code = each("null", `""`, `"123456"`)
  play(() => {
    body = `{"name":"bo","email":"bo@example.com","password":"a-password","code":` + code + `}`
    reply = anonymous().post("/_calls/account/join", body)
    expect reply.status() == 403 and reply.contains("You need an invitation to join.")
    expect anonymous().send(Server.account.sign_in("bo@example.com", "a-password")) fails _
  })
}
