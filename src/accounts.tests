import server/scenarios
import ./desk { new_agent, open_conversation, sign_up, with_server }

test "only the admin appoints agents, and a dismissed one loses access" with scenarios {
  with_server(() => {
    (ann, gus, boss) = (sign_up("ann"), new_agent("gus"), desk.log_in("boss"))
    path = open_conversation(ann)
    expect ann.put("/agents/ann", "").status() == 403
    expect gus.put("/agents/ann", "").status() == 403
    expect boss.put("/agents/nobody", "").status() == 404
    expect boss.delete("/agents/boss").status() == 403

    expect gus.get("{path}/messages").status() == 200
    expect boss.delete("/agents/gus").status() == 204
    expect gus.get("{path}/messages").status() == 404
  })
}
