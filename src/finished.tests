// The dates and the order of a player's finished games.
import random
import test_tabs { BrowserTab, css }
import time
import server/backend
import server/scenarios { kill, move_clock, start }
import ../share/terms { Setup, Title }
import ./ending
import ./game { Game }
import ./home
import ./main { play }
import ./party { Party, dealt, things, usual_setup }
import ./state { State }
import ./waiting

with scenarios, test_tabs

fn numbered(number: Int) -> Setup {
  Setup { ..usual_setup(), title: Title.of("Game {number}") else never }
}

fn win(party: Party, winner: Str) {
  party.sieve_out(party.clients.keys().filter(name => name != winner))
}

fn titles(tab: BrowserTab) -> List<Text> { tab.texts(css(".finished a")) }

fn ages(tab: BrowserTab) -> List<Text> { tab.texts(css(".finished time")) }

fn date_of(tab: BrowserTab, party: Party) -> Moment {
  shown = tab.attribute(css(".finished li:has([href$='{party.id}']) time"), "datetime")
  time.parse(shown else never) else never
}

fn server_time(party: Party) -> Moment { party.client("Ann").send(Server.waiting.server_time()) }

test "a game that has just been won comes first, and nothing afterwards moves an older one" {
  set_time_limit(2m)
  play(() => {
    friday = dealt(["Ann", "Bo", "Cy", "Di"])
    others = List.filled_by(5, at => friday.another(setup: numbered(at + 1)))
    for other in others { win(other, "Ann") }
    move_clock(72h)
    win(friday, "Bo")

    tab = friday.client("Ann").open_tab("/")
    expect titles(tab) == ["Friday night", "Game 5", "Game 4", "Game 3", "Game 2"]
    expect ages(tab) == ["now", "3 days ago", "3 days ago", "3 days ago", "3 days ago"]
    tab.click("Show older games")
    (order, oldest) = (titles(tab), others[0])
    expect order.size == 6 and order[5] == "Game 1"
    date = date_of(tab, oldest)

    move_clock(1h)
    oldest.guess("Cy", oldest.bead("Ann"))
    oldest.show_bead("Ann")
    _ = oldest.client("Bo").send(Server.ending.play_again(oldest.id, things))
    tab.reload()
    tab.click("Show older games")
    expect titles(tab) == order and date_of(tab, oldest) == date
  })
}

test "a game that's called off is dated by the last request, for everyone and after a restart" {
  set_time_limit(2m)
  play(() => {
    party = dealt(["Ann", "Bo", "Cy", "Di"])
    move_clock(240h)
    for name in ["Ann", "Bo", "Cy"] { party.ask_to_stop(name) }
    move_clock(1h)
    earliest = server_time(party)
    party.ask_to_stop("Di")
    latest = server_time(party)

    for is_restarted in [false, true] {
      if is_restarted {
        kill()
        start([])
      }

      for name in party.seated() {
        tab = party.client(name).open_tab("/")
        expect ages(tab) == ["now"] and earliest <= date_of(tab, party) <= latest
        tab.close()
      }
    }
  })
}

test "a game that an earlier release called off keeps the date that it had" {
  since = Moment.epoch() + 240h
  var db = State {}
  db.names.put("ann", "Ann")
  db.games.put("g", Game {
    title: "Friday night",
    pace: :together,
    labels: things,
    code: "",
    host: "ann",
    players: ["ann"],
    stage: :called_off,
    since,
  })

  expect home.games(backend.fake_user("ann"), db).map(game => game.date) == [since]
}

test "a page from before a deploy finds a game's date under the name that it knows" {
  play(() => {
    party = dealt(["Ann", "Bo", "Cy"])
    expect party.client("Ann").post_call(Server.home.games()).contains(`"last_move":`)
  })
}

// The server's clock only tells the hour, so that games can end at the very same time.
shared type HourlyClock {}

HourlyClock is Clock {
  forward monotonic, monotonic_micros

  fn now(self) -> Moment { Moment.epoch() + 1h * (Clock.now().ms() / 1h.ms()) }
}

data Ended { number: Int, at: Moment }

test "however games end, the latest is listed first, and the others keep their order" {
  set_time_limit(2m)
  seed = each(0..4)
  scenarios.run(
    () => {
      with Clock = HourlyClock {} { main.main() }
    },
    () => {
      first = dealt(["Ann", "Bo", "Cy"])
      games = [copy first] + List.filled_by(7, at => first.another(setup: numbered(at + 1)))
      links = games.map(game => "/games/{game.id}")
      tab = first.client("Ann").open_tab("/")
      unfinished = tab.texts(css(".game h2"))

      var dice = random.new(seed), numbers = List.filled_by(8, at => at), ended = List<Ended>()
      dice.shuffle(edit numbers)
      for number in numbers[..6] {
        move_clock([0h, 0h, 1h, 72h][dice.below(4)])
        if dice.chance(0.5) { win(games[number], "Bo") } else { games[number].call_off() }
        ended.push(Ended { number, at: server_time(first) })
      }

      tab.reload()
      tab.click("Show older games")
      for place, game in ended.sorted_by(game => (game.at, game.number)).reversed() {
        expect tab.attribute(css(".finished li:nth-child({place + 1}) a"), "href")
          == links[game.number]
        expect date_of(tab, games[game.number]) == game.at
      }

      expect tab.texts(css(".game h2")) == unfinished.filter(title => not titles(tab).has(title))
    },
  )
}
