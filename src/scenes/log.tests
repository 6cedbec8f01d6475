// What the disclosure log holds, and what happens when the disk fails.
import json
import server/scenarios { power_loss, set_disk_fault, start, wait }
import ./messages { fetch, join, matches_in, two_keys, update }
import ./node { begin_join, error_for, logged, send, sign_in, with_monuments }

with scenarios

test "an entry says who was told, why, and about which version" {
  with_monuments(() => {
    id = json.parse(send("peer", join())).at("request").text()
    _ = send("peer", two_keys)
    excerpt = json.parse(send("keeper", `{"type":"log","after":1}`))
    expect excerpt.at("next").int() == 2 and excerpt.at("entries").items().count() == 1
    expect excerpt.at("entries").item(0).at("request").json()
      == json.object()
        .put("id", id)
        .put("peer", "trade")
        .put("purpose", "licences")
        .put("register", "monuments")
        .put("version", 1)
        .finish()
  })
}

test "what can't be logged isn't sent" {
  with_monuments(() => {
    begin_join()
    _ = send("peer", two_keys)
    set_disk_fault(:full)
    expect error_for("peer", fetch) == "unavailable"
  })
}

test "an update that a full disk refused is never seen, and the node carries on once there's room" {
  with_monuments(() => {
    set_disk_fault(:full)
    expect error_for("keeper", update([("m5", "uus-9")], remove: ["m1"])) == "unavailable"
    set_disk_fault(:ok)
    wait(1m)

    expect json.parse(send("peer", join())).at("version").int() == 1
    _ = send("peer", two_keys)
    expect matches_in(send("peer", fetch)) == ["pikk-1/m1 x 3", "pikk-1/m2 x 3"]
  })
}

test "whatever fails, what a peer received is in the log, and a confirmed update is kept" {
  with_monuments(() => {
    begin_join()
    _ = send("peer", two_keys)
    (page, updated) = simulate(() => {
      (send("peer", fetch), send("keeper", update([("m5", "uus-9")], remove: ["m1", "m2"])))
    })

    power_loss()
    start([])
    sign_in("auditor", "heritage")
    if page.contains("record of") { expect logged("auditor").last()?.contains(`"m2"`) == true }

    sign_in("later", "trade")
    proposal = json.parse(send("later", join()))
    found = (proposal.at("version").int(), proposal.at("rows").int())
    expect found == (2, 3) or (found == (1, 4) and not updated.contains("updated"))
  })
}
