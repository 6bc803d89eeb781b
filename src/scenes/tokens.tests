// Tokens: who hands them out, and when they stop working.
import sql { Sql }
import tasks
import server/db { Db }
import server/scenarios { Reply, TestClient, anonymous, fill_in_path, served_routes, start, wait }
import server/test_db
import /src/main { admin_token, with_old_database, with_server }
import ./helpers { add_account, admin, enroll, open_school, outcome, pass_in, with_token }

with main

// ## Issuing and revoking

test "only an admin hands out tokens, and a new token ends the last one" {
  with_server(() => {
    ann = add_account("ann", :instructor)
    expect anonymous().post("/accounts/2/token", "").status() == 401
    expect ann.post("/accounts/2/token", "").status() == 403
    expect admin().post("/accounts/2/token", "").status() == 201
    expect ann.post("/accounts/2/token", "").status() == 401
  })
}

test "an admin finds an account, and revokes its token" {
  with_server(() => {
    ann = add_account("ann", :instructor)
    expect admin().get("/accounts").json_at("items.1")
      == `{"id":2,"name":"ann","role":"instructor"}`
    expect ann.get("/students").status() == 200
    expect admin().delete("/accounts/2/token").status() == 204
    expect ann.get("/students").status() == 401
    expect admin().delete("/accounts/9/token").status() == 404
  })
}

test "a builder whose token is revoked gets no list, as a stranger doesn't" {
  with_server(() => {
    bo = add_account("bo", :builder)
    expect bo.get("/exercises").status() == 200
    expect admin().delete("/accounts/2/token").status() == 204
    for caller in [bo, anonymous()] { expect caller.get("/exercises").status() == 401 }
  })
}

test "a repeated request issues another token, which outlasts the admin who asked for it" {
  with_server(() => {
    eve = add_account("eve", :admin)
    _ = add_account("bo", :builder)
    holders = ["first", "second"].map(name => {
      issued = eve.with_header("idempotency-key", "k").post("/accounts/3/token", "")
      expect issued.status() == 201
      with_token(name, issued.text_at("token"))
    })

    expect holders.map(holder => holder.get("/exercises").status()) == [401, 200]
    expect admin().delete("/accounts/2/token").status() == 204
    expect eve.get("/exercises").status() == 401
    expect holders[1].get("/exercises").status() == 200
  })
}

type AccountId = Int where 1 <= it <= 3
type TokenStep = issue(AccountId) | revoke(AccountId) | change_admin_token

// This goes by what the admin is told. The tests above say which requests have to succeed.
test "a token works until an admin is told that it's replaced or revoked, or its setting changes" (
  steps: [TokenStep; 6],
) {
  set_time_limit(5m)
  with_server(() => {
    var issued: List<TestClient> = [
      admin(),
      add_account("eve", :admin),
      add_account("bo", :builder),
    ]
    var current = Map.of_pairs([(1, 0), (2, 1), (3, 2)])  // Each account's place in `issued`.
    var owner = admin()
    for n, step in steps {
      match step {
        :issue(id) => {
          reply = owner.post("/accounts/{id}/token", "")
          if reply.status() == 201 {
            current[id] = issued.size
            issued.push(with_token("holder {n}", reply.text_at("token")))
          }
        }
        :revoke(id) => if owner.delete("/accounts/{id}/token").status() == 204 {
          _ = current.swap_remove(id)
        }
        :change_admin_token => {
          token = "{admin_token}, number {n}"
          Keys.put("ADMIN_TOKEN", token)
          start([])
          owner = with_token("admin {n}", token)
          current[1] = issued.size
          issued.push(owner)
        }
      }

      for i, holder in issued {
        expect holder.get("/maneuvers").status() == if current.values().has(i) { 200 } else { 401 }
      }
    }
  })
}

// ## Account 1

test "account 1's token can't be issued or revoked by a request" {
  with_server(() => {
    (eve, ann) = (add_account("eve", :admin), add_account("ann", :instructor))
    before = test_db.rows("select account::text from account order by id")
    for method in ["DELETE", "POST"] {
      for caller in [admin(), eve] {
        expect outcome(caller.call(method, "/accounts/1/token", "")) == "409 set_by_admin_token"
      }

      expect ann.call(method, "/accounts/1/token", "").status() == 403
    }

    expect test_db.rows("select account::text from account order by id") == before
    expect admin().delete("/accounts/2/token").status() == 204
    expect eve.get("/accounts").status() == 401
  })
}

test "a token that was issued for account 1 ends, and the database won't hold another" {
  rows: Sql = """
    update account set token_hash = sha256('issued for account 1');
    insert into account (name, role, token_hash) values ('eve', 'admin', sha256('issued for eve'))
    """

  with_old_database(rows, () => {
    expect with_token("eve", "issued for eve").get("/accounts").status() == 200
    expect with_token("old admin", "issued for account 1").get("/accounts").status() == 401
    with db.Pool = db.new_pool(), Db = test_db.of_scene() {
      expect db.execute(db.unchecked("update account set token_hash = 'x' where id = 1")) fails
      expect db.execute(db.unchecked("update account set token_hash = 'x' where id = 2")) == 1
    }
  })
}

// ## Requests that are under way

// The request signs in when its headers arrive, and `meanwhile` happens before its body does.
fn send_slowly(client: TestClient, method: Str, path: Str, meanwhile: fn()) -> Reply {
  (_, reply) = tasks.all(
    () => {
      wait(200ms)
      meanwhile()
    },
    () => client.with_slow_body(1s).call(method, path, `{ }`),
  )

  reply
}

test "an admin whose token is revoked can't get another by a request that's under way" {
  with_server(() => {
    eve = add_account("eve", :admin)
    reply = send_slowly(eve, "POST", "/accounts/2/token", () => {
      expect admin().delete("/accounts/2/token").status() == 204
    })

    expect reply.status() == 401
    expect test_db.rows("select id from account where token_hash is not null").is_empty()
  })
}

// This finds each route by itself. The request is from an admin, whom no route refuses for their
// role, and the 401 has to come before any complaint about its body.
test "no route serves a request whose token was revoked or replaced while it was arriving" {
  ending = each("DELETE", "POST")
  with_server(() => {
    _ = enroll(open_school(), [pass_in(10)])
    id = admin().post("/accounts", `{"name":"eve","role":"admin"}`).int_at("id")
    routes = served_routes().filter(((_, pattern)) => pattern != "/healthz")
    expect not routes.is_empty()

    var served = List<Text>()
    for (method, pattern) in routes {
      eve = with_token("eve", admin().post("/accounts/{id}/token", "").text_at("token"))
      reply = send_slowly(eve, method, fill_in_path(pattern, ["1"])[0], () => {
        expect admin().call(ending, "/accounts/{id}/token", "").status() is 201 | 204
      })

      if reply.status() != 401 { served.push("{method} {pattern}") }
    }

    expect served == []
  })
}

// If Eve's request is first, the revocation ends her new token. If it's second, it's refused.
test "a revocation holds, however it races with the account's own request for a token" {
  with_server(() => {
    eve = add_account("eve", :admin)
    (_, revoked) = simulate(
      only: [],
      () => tasks.all(
        () => eve.post("/accounts/2/token", ""),
        () => admin().delete("/accounts/2/token"),
      ),
    )

    expect revoked.status() == 204
    expect test_db.rows("select id from account where token_hash is not null").is_empty()
  })
}

test "when two admins revoke each other at once, just one of them is left" {
  with_server(() => {
    admins = [add_account("eve", :admin), add_account("fay", :admin)]
    statuses = simulate(only: [], () => tasks.map_index(2, i => {
      admins[i].delete("/accounts/{3 - i}/token").status()
    }))

    expect statuses.sorted() == [204, 401]
    for i, each_admin in admins {
      expect (each_admin.get("/accounts").status() == 200) == (statuses[i] == 204)
    }
  })
}
