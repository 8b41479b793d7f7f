import server/scenarios { Reply, anonymous, start }
import ./desk { new_agent, open_conversation, sign_up, with_server }
import ./main as server

test "only the admin appoints agents, and a dismissed one loses access" with scenarios {
  with_server(() => {
    (ann, gus, boss) = (sign_up("ann"), new_agent("gus"), desk.log_in("boss"))
    path = open_conversation(ann)
    expect ann.put("/agents/ann", "").status() == 403
    expect gus.put("/agents/ann", "").status() == 403
    expect boss.put("/agents/nobody", "").status() == 404
    expect boss.delete("/agents/boss").status() == 403

    expect gus.get("{path}/messages").status() == 200
    expect boss.delete("/agents/gus").status() == 204
    expect gus.get("{path}/messages").status() == 404
  })
}

test "a new ADMIN_PASSWORD doesn't change the admin's password" with scenarios {
  with_server(() => {
    scenarios.kill()
    start(["ADMIN_PASSWORD=another password"])
    for (password, status) in [("boss+password", 200), ("another+password", 401)] {
      expect anonymous().post("/login", "name=boss&password={password}", :form).status() == status
    }
  })
}

const code = "sixteen-bytes-ok"

fn join_with(name: Str, sent: Str?) -> Reply {
  client = if sent is some(value) {
    anonymous().with_header("join-code", value)
  } else {
    anonymous()
  }

  client.post("/join", "name={name}&password={name}+password", :form)
}

test "joining needs the server's code, and logging in doesn't" with scenarios {
  with_server(() => {
    _ = sign_up("ann")
    start(["JOIN_CODE={code}"])
    expect join_with("bob", none).status() == 403
    expect join_with("bob", "sixteen-bytes-OK").status() == 403

    // A stranger doesn't learn which names are taken.
    expect join_with("ann", none).status() == 403

    expect join_with("bob", code).text_at("name") == "bob"
    for name in ["bob", "ann", "boss"] {
      expect desk.log_in(name).get("/conversations").status() == 200
    }
  })
}

test "without a code, anyone may join whatever they send" with scenarios {
  with_server(() => { expect join_with("bob", "anything").text_at("name") == "bob" })
}

test "a code under 16 bytes stops the server at its start" with scenarios {
  short = each("short", "", "fifteen-bytes-x")
  scenarios.run(server.main, autostart: false, () => {
    started = scenarios.start_command("JOIN_CODE='{short}'")
    expect started.wait_for_exit(1m) == some(2) and started.stderr().contains("JOIN_CODE")
  })
}

// A guess is some of the code, with one of its letters perhaps in the other case, and then more.
type CodePosition = Int where 0 <= it <= 16
type Extra = List<u8> where it.size <= 2

test "only the exact code makes an account" (kept: CodePosition, upper: CodePosition, extra: Extra)
    with scenarios {
  set_time_limit(120s)
  with_server(() => {
    start(["JOIN_CODE={code}"])
    var guess = ""
    for i in 0..each(kept, code.size) {
      guess.add(if i == upper { code[i..i + 1].upper_ascii() } else { code[i..i + 1] })
    }

    for byte in extra { guess.push_char(Char('!' + byte % 94)) }
    is_right = guess == code
    expect join_with("bob", guess).status() == if is_right { 200 } else { 403 }

    // The name is taken just if an account was made.
    expect join_with("bob", code).status() == if is_right { 409 } else { 200 }
  })
}
