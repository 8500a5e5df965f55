import server/scenarios { anonymous }
import ./account { signed_up }
import ./main { play }
import ./party { things, usual_setup }
import ./home

with scenarios

test "a tray takes exactly twenty beads" {
  play(() => {
    wrong = Setup { ..usual_setup(), labels: each([], things[..19], things + ["spoon"]) }
    expect signed_up("Ann").send(Server.lobby.host(wrong)) fails e
      and e.message == "A tray takes 20 beads."
  })
}

test "two beads can't have the same label, even in another case" {
  play(() => {
    ann = signed_up("Ann")
    id = ann.send(Server.lobby.host(usual_setup()))
    var repeated = usual_setup()
    repeated.labels[19] = " Teapot"
    expect ann.send(Server.lobby.host(repeated)) fails e
      and e.message.contains("Another bead has this label.")
    expect ann.send(Server.lobby.change_setup(id, Edit.of(usual_setup(), repeated))) fails e
      and e.message.contains("Another bead has this label.")
  })
}

test "a stranger can't see or change a tray" {
  play(() => {
    (id, mal) = (signed_up("Ann").send(Server.lobby.host(usual_setup())), signed_up("Mal"))
    change = Edit.of(usual_setup(), Setup { ..usual_setup(), title: "Mine now" })
    expect anonymous().send(Server.lobby.setup(id)) fails e and e.kind is :signed_out
    expect mal.send(Server.lobby.setup(id)) fails e and e.kind is :not_found
    expect mal.send(Server.lobby.change_setup(id, change)) fails e and e.kind is :not_found
    expect mal.send(Server.home.games()).is_empty()
  })
}
