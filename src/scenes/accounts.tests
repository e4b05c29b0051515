// Accounts, and the tokens that sign them in.
import keys
import tasks
import server/scenarios { Reply, TestClient, anonymous, fill_in_path, served_routes, wait }
import /src/access { Role }
import /src/main { server_keys, with_server }
import ./calls { add_account, admin, with_new_token, with_token }

with scenarios
with Keys, keys.KeyChecks = server_keys()

test "only an admin hands out tokens, and a new token ends the last one" {
  with_server(() => {
    sue = add_account("sue", :supervisor)
    expect sue.get("/items").status() == 200 and anonymous().get("/items").status() == 401
    expect sue.post("/accounts", `{"name":"eve","role":"admin"}`).status() == 403
    expect sue.post("/accounts/2/token", "").status() == 403
    expect admin().post("/accounts/2/token", "").status() == 201
    expect sue.get("/items").status() == 401
  })
}

test "a new token is for that account alone" {
  with_server(() => {
    (ann, _, cy) =
      (add_account("ann", :admin), add_account("bo", :clerk), add_account("cy", :admin))
    bo = with_new_token("bo", 3)
    expect bo.post("/accounts/3/token", "").status() == 403
    for client in [ann, bo, cy] { expect client.get("/items").status() == 200 }
    expect admin().post("/accounts/5/token", "").status() == 404
  })
}

test "an admin sees who has an account, and nobody else does" {
  with_server(() => {
    others = [add_account("carl", :clerk), add_account("sue", :supervisor)]
    expect admin().get("/accounts").json_at("items")
      == [
        `[{"id":1,"name":"admin","role":"admin"},{"id":2,"name":"carl","role":"clerk"},`,
        `{"id":3,"name":"sue","role":"supervisor"}]`,
      ].join("")
    for client in others { expect client.get("/accounts").status() == 403 }
  })
}

// Follows the pages, and returns each row's id.
fn listed_accounts() -> List<Int> {
  var ids = List<Int>(), after = ""
  loop {
    page = admin().get("/accounts?limit=2&after={after}")
    for at in 0..page.int_at("items.size") { ids.push(page.int_at("items.{at}.id")) }
    if not page.contains(`"next":"`) { return ids }
    after = page.text_at("next")
  }
}

test "the list of accounts is enough to lock out whoever a stolen token let in" {
  with_server(() => {
    thief = add_account("eve", :admin)
    var intruders: List<TestClient> = [thief]
    for role in List.filled(each(0..4), each(Role.all)) {
      intruders.push(add_account("admin", role, asker: thief))
    }

    ids = listed_accounts()
    expect ids == List.filled_by(intruders.size + 1, at => at + 1)
    for id in ids[1..] {
      expect admin().post("/accounts/{id}/token", "").status() == 201
    }

    for intruder in intruders { expect intruder.get("/items").status() == 401 }
  })
}

// Sends a request whose body takes a second, and replaces that account's token halfway through.
fn while_token_ends(client: TestClient, account: Int, method: Str, path: Str, body: Str) -> Reply {
  replies = tasks.map_index(2, task => {
    if task == 0 { return client.with_slow_body(1s).call(method, path, body) }
    wait(500ms)
    admin().post("/accounts/{account}/token", "")
  })

  expect replies[1].status() == 201
  replies[0]
}

test "an admin whose token has ended can't get a new one by a request that they'd begun" {
  with_server(() => {
    eve = add_account("eve", :admin)
    expect while_token_ends(eve, 2, "POST", "/accounts/2/token", `{ }`).status() == 401
  })
}

// The caller is refused before the path and the body are read, so any will do.
test "no route that writes serves a caller whose token ended as their request arrived" {
  with_server(() => {
    _ = add_account("eve", :admin)
    writes = served_routes().filter(((method, _)) => method is not ("GET" | "HEAD"))
    served = writes.filter(((method, pattern)) => {
      eve = with_new_token("eve", 2)
      while_token_ends(eve, 2, method, fill_in_path(pattern, ["2"])[0], `{ }`).status() != 401
    })

    expect writes.size >= 10 and served == []
  })
}

test "when two admins end each other's tokens at once, one of them is refused" {
  with_server(() => {
    admins = [add_account("ann", :admin), add_account("bo", :admin)]
    statuses = tasks.map_index(2, at => admins[at].post("/accounts/{3 - at}/token", "").status())
    expect statuses.sorted() == [201, 401]
  })
}

test "the first admin gets no token beside ADMIN_TOKEN" {
  with_server(() => {
    refused = add_account("eve", :admin).post("/accounts/1/token", "")
    expect refused.status() == 409 and refused.text_at("code") == "token_is_a_setting"
    expect admin().get("/items").status() == 200
  })
}

test "every account has just one token that works, whoever asks for another" {
  with_server(() => {
    holders = [admin(), add_account("ann", :admin), add_account("bo", :clerk)]
    (asker, at) = (each(0, 1), each(0..holders.size))
    var tokens: List<TestClient> = [holders[at]]
    reply = holders[asker].post("/accounts/{at + 1}/token", "")
    if reply.status() == 201 { tokens.push(with_token("new", reply.text_at("token"))) }
    expect tokens.count(client => client.get("/items").status() == 200) == 1
  })
}
