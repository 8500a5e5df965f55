import test_tabs { BrowserTab, css }
import server/scenarios { anonymous, becomes_true, move_clock }
import ./account { respaced, signed_up }
import ./main { play }
import ./party { Party, dealt, gather, things, usual_setup }
import ./ending
import ./home

with scenarios

test "a tray takes exactly twenty beads" {
  play(() => {
    wrong = Setup { ..usual_setup(), labels: each([], things[..19], things + ["spoon"]) }
    expect signed_up("Ann").send(Server.lobby.host(wrong)) fails e
      and e.message == "A tray takes 20 beads."
  })
}

test "two beads can't have the same label, even in another case" {
  play(() => {
    ann = signed_up("Ann")
    id = ann.send(Server.lobby.host(usual_setup()))
    var repeated = usual_setup()
    repeated.labels[19] = " Teapot"
    expect ann.send(Server.lobby.host(repeated)) fails e
      and e.message.contains("Another bead has this label.")
    expect ann.send(Server.lobby.change_setup(id, Edit.of(usual_setup(), repeated))) fails e
      and e.message.contains("Another bead has this label.")
  })
}

test "no two beads have labels that differ only in their spacing" {
  var repeated = usual_setup()
  repeated.labels[3] = "Mary Ann"
  repeated.labels[19] = terms.Label.of(respaced()) else never
  play(() => {
    expect signed_up("Ann").send(Server.lobby.host(repeated)) fails e
      and e.message.contains("Another bead has this label.")
  })
}

test "a stranger can't see or change a tray" {
  play(() => {
    (id, mal) = (signed_up("Ann").send(Server.lobby.host(usual_setup())), signed_up("Mal"))
    change = Edit.of(usual_setup(), Setup { ..usual_setup(), title: "Mine now" })
    expect anonymous().send(Server.lobby.setup(id)) fails e and e.kind is :signed_out
    expect mal.send(Server.lobby.setup(id)) fails e and e.kind is :not_found
    expect mal.send(Server.lobby.change_setup(id, change)) fails e and e.kind is :not_found
    expect mal.send(Server.home.games()).is_empty()
  })
}

test "one account can't host games without end" {
  play(() => {
    mal = signed_up("Mal")
    for _ in 0..150 { _ = mal.post_call(Server.lobby.host(usual_setup())) }
    expect mal.send(Server.home.games()).size == 100
  })
}

type Leftover = lobby | under_way | called_off

test "a host gets a hundred games at a time, by any route, and can always make room" {
  set_time_limit(2m)
  leftover = each(Leftover.all)
  play(() => {
    first = dealt(["Ann", "Bo", "Cy"])
    (ann, hosting) = (first.client("Ann"), Server.lobby.host(usual_setup()))
    first.call_off()
    var id = ""
    for _ in 1..100 {
      id = if leftover is :lobby { ann.send(hosting) } else { first.another().id }
      if leftover is :called_off { Party { ..first, id }.call_off() }
    }

    move_clock(23h)
    expect ann.send(hosting) fails e and e.message.contains("100 games")
    expect ann.send(Server.ending.play_again(first.id, things)) fails e
      and e.message.contains("100 games")
    _ = first.client("Bo").send(hosting)

    // A day on, the games that are over no longer count, and the rest still do.
    move_clock(2h)
    for _ in 0..(if leftover is :called_off { 100 } else { 1 }) { _ = ann.send(hosting) }
    expect ann.send(hosting) fails e and e.message.contains("100 games")
    match leftover {
      :lobby => ann.send(Server.lobby.delete(id))
      :under_way => Party { ..first, id }.call_off()
      :called_off => return
    }

    _ = ann.send(hosting)
  })
}

// ## Through the page

// What's in the fields of a form that sets a game up, whether or not it could be saved.
pub data SetupShown { title: Text, pace: Text, labels: List<Text> }

pub fn setup_shown(tab: BrowserTab) -> SetupShown {
  SetupShown {
    title: tab.value("Name of the game"),
    pace: tab.value(css("select")),
    labels: labels_shown(tab),
  }
}

pub fn labels_shown(tab: BrowserTab) -> List<Text> {
  List.filled_by(20, i => tab.value("Bead {i + 1}"))
}

test "a host scoops up a theme, and types over one bead" with test_tabs {
  play(() => {
    ann = signed_up("Ann")
    tab = ann.open_tab("/")
    tab.click("Host a game")
    tab.click("Kitchen")
    tab.type(css("select"), "over_days")
    tab.type("Bead 3", "Grandma's vase")
    typed = labels_shown(tab)
    tab.click("Set out the tray")

    saved = ann.send(Server.lobby.setup(ann.send(Server.home.games())[0].id))
    expect saved.title == "Ann's tray" and saved.pace is :over_days
    expect saved.labels.join(",") == typed.join(",")
  })
}

test "a blank or repeated label is pointed out, and what was typed stays" with test_tabs {
  play(() => {
    tab = signed_up("Ann").open_tab("/new")
    tab.type("Bead 1", " ")
    tab.click("Set out the tray")
    expect tab.is_visible("Label this bead, in up to 24 characters.")
    tab.type("Bead 1", "vase")
    tab.type("Bead 7", "Vase")
    tab.click("Set out the tray")
    expect tab.texts(css(".labels > :nth-child(7) .field-error"))
      == ["Another bead has this label."]
    expect tab.value("Bead 1") == "vase"
  })
}

test "friends see the tray as the host changes it, until the host deletes it" with test_tabs {
  play(() => {
    party = gather(["Ann", "Bo"])
    (ann, bo) = (party.tab("Ann"), party.tab("Bo"))
    expect bo.texts(css(".tray .tag")).join(",") == things.join(",")
    ann.click("Change the tray")
    ann.type("Bead 2", "walrus")
    ann.click("Save")
    expect becomes_true(2s, () => bo.texts(css(".tray .tag"))[1] == "walrus")

    ann.click("Delete")
    ann.click("Delete the game")
    expect ann.is_visible("Your games") and ann.count(css(".game")) == 0
    expect party.board("Bo") fails e and e.kind is :not_found
  })
}

test "a label that the host typed is still there after a reload" with test_tabs {
  play(() => {
    tab = signed_up("Ann").open_tab("/new")
    tab.type("Bead 3", "Grandma's vase")
    tab.reload()
    if tab.is_visible("Continue here") { tab.click("Continue here") }
    expect tab.value("Bead 3") == "Grandma's vase"
  })
}

test "however a host is interrupted, they get back the whole tray and can save it" with test_tabs {
  set_time_limit(2m)
  (is_new, scoops, reloads) = (each(true, false), each(true, false), each(true, false))
  play(() => {
    party = gather(["Ann"])
    ann = party.client("Ann")
    tab = ann.open_tab(if is_new { "/new" } else { "/games/{party.id}/tray" })
    if scoops { tab.click("Kitchen") }
    if scoops and not is_new { tab.click("Replace them") }
    tab.type("Name of the game", "Sunday")
    tab.type(css("select"), "over_days")
    tab.type("Bead 3", "Grandma's vase")
    filled = setup_shown(tab)

    if reloads {
      tab.reload()
    } else {
      tab.click("Your account")
      tab.back()
    }

    if tab.is_visible("Continue here") { tab.click("Continue here") }
    expect setup_shown(tab) == filled
    tab.click(if is_new { "Set out the tray" } else { "Save" })
    saved = ann.send(Server.lobby.setup(ann.send(Server.home.games())[0].id))
    expect saved.labels.join(",") == filled.labels.join(",")

    // What has been saved isn't offered again.
    tab.visit("/new")
    expect tab.value("Name of the game") == "Ann's tray" and not tab.is_visible("Continue here")
  })
}

test "a change to the tray that was canceled doesn't come back" with test_tabs {
  play(() => {
    tab = gather(["Ann"]).tab("Ann")
    tab.click("Change the tray")
    tab.type("Bead 1", "walrus")
    tab.click("Cancel")
    tab.click("Change the tray")
    expect tab.value("Bead 1") == "teapot" and not tab.screen().contains("walrus")
  })
}
