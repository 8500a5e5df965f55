// What each player is told of the time that a turn has left. Every test of the countdown belongs
// here, and reads it by `told`.
import calls { Edit }
import test_server { NetworkMode }
import test_tabs { BrowserTab, css }
import server/scenarios { becomes_true, move_clock, wait }
import ../share/terms { Pace, Setup }
import ./main { play }
import ./party { Party, dealt, gather, usual_setup }
import ./rigging {
  FakeRigging, Rigging, banana, ladder, play_with_loaded_dice, rigged_deal, teapot, umbrella,
}
import ./skew { FakeSkew, Skew, move_devices, play_with_skew }
import ./waiting

with scenarios, test_tabs, Rigging = FakeRigging {}, Skew = FakeSkew {}

const button = "Carry on without them"
const your_time_is_up = "The others can carry on without you now. You can still move until they do."

fn for_waiting(time: Str) -> Text { "You can carry on without them in {time}." }

fn for_awaited(time: Str) -> Text { "The others can carry on without you in {time}." }

// All that a page says of carrying on, which is one sentence or the button.
fn told(tab: BrowserTab) -> Text {
  tab.texts(css(".clock, aside .card > small, aside .card > button"))
    .filter(text => text.lower_ascii().contains("carry on"))
    .join(" ")
}

fn dealt_at(pace: Pace) -> Party {
  dealt(["Ann", "Bo", "Cy", "Di"], setup: Setup { ..usual_setup(), pace })
}

// The pages of the first players in the order of play.
fn first_tabs(party: Party, count: Size) -> List<BrowserTab> {
  party.seated()[..count].map(name => party.tab(name))
}

fn wait_until(moment: Moment) { wait(moment - Clock.now()) }

// ## What each player reads

test "the writer and a player who's waiting count down together, and only then is it now" {
  set_time_limit(2m)
  play(() => {
    party = dealt_at(:together)
    began = Clock.now()
    tabs = first_tabs(party, 2)
    for (after, time) in [
      (1.5s, "1 minute 59 seconds"),
      (30.5s, "1 minute 30 seconds"),
      (59.5s, "1 minute 1 second"),
      (60.5s, "1 minute"),
      (75.5s, "45 seconds"),
      (119.5s, "1 second"),
    ] {
      wait_until(began + after)
      expect tabs.map(tab => told(tab)) == [for_awaited(time), for_waiting(time)]
    }

    wait_until(began + 120.5s)
    expect told(tabs[0]) == your_time_is_up and told(tabs[1]) == button
  })
}

test "a sieve starts everyone's count again, even a late one, and a voter's goes on after voting" {
  set_time_limit(2m)
  (written_after, told_writer, told_others) = each(
    (100.5s, for_awaited("20 seconds"), for_waiting("20 seconds")),
    (125s, Text(your_time_is_up), Text(button)),
  )
  play(() => {
    party = dealt_at(:together)
    written_at = Clock.now() + written_after
    wait(written_after - 5s)
    tabs = first_tabs(party, 4)
    wait_until(written_at)
    expect tabs.map(tab => told(tab)) == [told_writer, told_others, told_others, told_others]
    expect tabs.map(tab => tab.count(css(".clock"))) == [1, 0, 0, 0]

    voters = party.write()
    began = Clock.now()
    party.vote(voters[0], [0])
    wait_until(began + 30.5s)
    (theirs, mine) = (for_waiting("1 minute 30 seconds"), for_awaited("1 minute 30 seconds"))
    expect tabs.map(tab => told(tab)) == [theirs, theirs, mine, mine]
    expect tabs.map(tab => tab.count(css(".clock"))) == [0, 0, 1, 1]

    tabs[2].click("None of these fit")
    wait_until(began + 31.5s)
    expect told(tabs[2]) == for_waiting("1 minute 29 seconds")
  })
}

test "a slow game counts in hours, then in minutes, and then in seconds" {
  set_time_limit(2m)
  play(() => {
    party = dealt_at(:over_days)
    ends = Clock.now() + 24h
    wait(90m)
    tabs = first_tabs(party, 2)
    expect tabs.map(tab => told(tab)) == [for_awaited("22 hours"), for_waiting("22 hours")]

    // The date moves on while timers stand still, as when a laptop's lid is shut.
    move_clock(ends - 155s - Clock.now())
    for (left, time) in [
      (150s, "2 minutes"),
      (89.5s, "1 minute 30 seconds"),
      (29.5s, "30 seconds"),
    ] {
      wait_until(ends - left)
      expect tabs.map(tab => told(tab)) == [for_awaited(time), for_waiting(time)]
    }
  })
}

test "a right naming takes the button away, and starts the count again for the same writer" {
  set_time_limit(2m)
  play_with_loaded_dice(() => {
    party = gather(["Ann", "Bo", "Cy", "Di"])
    _ = rigged_deal(party, [teapot, banana, umbrella, ladder])
    for _ in 0..4 { party.sieve_out([]) }
    wait(2m)
    tabs = first_tabs(party, 2)
    expect becomes_true(1s, () => told(tabs[1]) == button)
    party.name_bead("Ann", umbrella, "Cy")
    wait(10.5s)
    time = "1 minute 50 seconds"
    expect tabs.map(tab => told(tab)) == [for_awaited(time), for_waiting(time)]
  })
}

// ## Against the server's own clock

// Reads "… in 1 minute 30 seconds." as 90s. It's none if the sentence gives no time.
fn time_in(sentence: Str) -> Duration? {
  words = (try sentence.cut_text(" in ").1).split(' ').list()
  var time = 0s
  for at in 0..words.size by 2 {
    unit = match words[at + 1].first_bytes(4) {
      "hour" => 1h
      "minu" => 1m
      "seco" => 1s
      else => return none
    }

    time += unit * try words[at].to_int()
  }

  time
}

fn time_left(party: Party) -> Duration {
  party.board("Ann").patience_ends - party.client("Ann").send(Server.waiting.server_time())
}

// Whether a page may say this with so much time left. The first few moments after time is up are
// allowed for the news to arrive.
fn is_true(sentence: Str, left: Duration) -> Bool {
  if sentence == button or sentence == your_time_is_up { return left <= 0s }
  shown = time_in(sentence) else return false
  if left > 2m {
    return shown <= left + 1s and left - shown < if left < 1h { 1m } else { 1h }
  }

  left > -100ms and (shown - left).abs() <= 1s
}

test "all through a turn's end, each player is told the time that's really left" {
  set_time_limit(3m)
  (pace, has_sieve) = (each(Pace.all), each(false, true))
  play(() => {
    party = dealt_at(pace)
    if has_sieve { _ = party.write() }
    wait(max(time_left(party) - 185s, 0s))

    // One of these two is waited for, and the other waits.
    tabs = first_tabs(party, 2)
    var left = time_left(party)
    while left > -3s {
      for tab in tabs { expect is_true(told(tab), left) }

      // An odd step comes to look at every part of a second.
      wait(if left > 125s { 9.7s } else { 1.37s })
      left = time_left(party)
    }
  })
}

// ## Devices and networks that go wrong

fn has_no_count(sentence: Str) -> Bool { sentence.ends_with(" time is up.") }

test "a device whose clock is wrong tells no other time, even as the page loads" {
  set_time_limit(2m)
  (fast_by, seat) = (each(25h, -25h, 40s), each(0, 1))
  play_with_skew(-fast_by, () => {
    party = dealt_at(:together)
    began = Clock.now()
    tab = party.client(party.seated()[seat]).open_tab("/")
    wait_until(began + 70s)
    tab.set_network(:late_reply(400ms), only: "server_time")
    tab.visit("/games/{party.id}")
    for _ in 0..10 {
      (left, sentence) = (time_left(party), told(tab))
      expect has_no_count(sentence) or is_true(sentence, left)
      wait(100ms)
    }

    wait_until(began + 75.5s)
    expect told(tab)
      == if seat == 0 { for_awaited("45 seconds") } else { for_waiting("45 seconds") }
  })
}

test "whatever a device's clock says, it offers to carry on just when the server allows it" {
  set_time_limit(2m)
  (ahead, reloads) = (each(-25h, -40s, 40s, 1h, 25h), each(false, true))
  play_with_skew(ahead, () => {
    party = dealt_at(:together)
    began = Clock.now()
    tab = party.tab(party.seated()[1])
    wait(29s)
    if reloads { tab.reload() }
    wait_until(began + 30.5s)
    expect told(tab) == for_waiting("1 minute 30 seconds")
    wait_until(began + 110.5s)
    expect told(tab) == for_waiting("10 seconds")
    wait_until(began + 125s)
    tab.click(button)
    expect party.board("Ann").turn == 2
  })
}

test "whatever a device's clock says, its player is told of their last minute by the server's" {
  set_time_limit(2m)
  play_with_skew(each(-25h, 0s, 40s), () => {
    party = dealt_at(:together)
    began = Clock.now()
    tab = party.tab(party.seated()[0])
    for (after, time) in [(75.5s, "45 seconds"), (119.5s, "1 second")] {
      wait_until(began + after)
      expect told(tab) == for_awaited(time)
    }

    wait_until(began + 120.5s)
    expect told(tab) == your_time_is_up
  })
}

test "a device whose clock is put forward in mid-turn doesn't offer the button early" {
  play_with_skew(0s, () => {
    party = dealt_at(:together)
    wait(70s)
    tab = party.tab(party.seated()[1])
    move_devices(1h)
    wait(time_left(party) - 44.5s)
    expect told(tab) == for_waiting("45 seconds")
  })
}

test "a page that couldn't get the server's time at first goes by it once it can" {
  play_with_skew(-25h, () => {
    party = dealt_at(:together)
    wait(60s)
    tab = party.client(party.seated()[1]).open_tab("/")
    tab.set_network(:lost_request(1000), only: "server_time")
    tab.visit("/games/{party.id}")
    wait(10s)
    tab.set_network(:ok)
    wait(time_left(party) - 44.5s)
    expect told(tab) == for_waiting("45 seconds")
  })
}

test "a slow answer from the server doesn't put the count out" {
  slowness: NetworkMode = each(:late_reply(1.8s), :late_request(1.8s))
  play_with_skew(40s, () => {
    party = dealt_at(:together)
    wait(70s)
    tab = party.client(party.seated()[1]).open_tab("/")
    tab.set_network(slowness, only: "server_time")
    tab.visit("/games/{party.id}")
    wait(time_left(party) - 44.5s)
    expect told(tab) == for_waiting("45 seconds")
  })
}

// `settling` is how long the page may take to get its count right again.
table Mishap         | settling: Duration {
  device_put_forward | 0s
  device_put_back    | 0s
  device_asleep      | 1s
  server_put_back    | 11s
  offline            | 0s
  slow_request       | 0s
  slow_reply         | 0s
  lost_requests      | 0s
  sieve_goes_unheard | 15s
}

fn suffer(mishap: Mishap, party: Party, tab: BrowserTab) {
  match mishap {
    :device_put_forward => move_devices(1h)
    :device_put_back => move_devices(-3s)
    :device_asleep => move_clock(3s)
    :server_put_back => Skew.add(-3s)
    :offline => {
      tab.set_network(:offline, optional: true)
      wait(1s)
      tab.set_network(:ok)
    }
    :slow_request => reload_on(:late_request(1.8s), tab)
    :slow_reply => reload_on(:late_reply(1.8s), tab)
    :lost_requests => reload_on(:lost_request(6), tab)
    :sieve_goes_unheard => {
      tab.hide()  // so that it doesn't follow changes
      _ = party.write()
    }
  }
}

fn reload_on(network: NetworkMode, tab: BrowserTab) {
  tab.set_network(network, only: "server_time")
  tab.reload()
}

test "whatever goes wrong, no page is early with the button, and it soon has the true time again" {
  set_time_limit(3m)
  (mishap, left_before) = (each(Mishap.all), each(14s, 1.5s))
  play_with_skew(-25h, () => {
    party = dealt_at(:together)
    wait(time_left(party) - left_before - 1s)
    tab = party.tab(party.seated()[1])
    wait(1s)
    suffer(mishap, party, tab)
    began = Clock.now()
    while Clock.now() < began + 17s {
      (left, sentence) = (time_left(party), told(tab))
      if sentence == button or sentence == your_time_is_up { expect left <= 0s }
      if Clock.now() >= began + mishap.settling and not has_no_count(sentence) {
        expect is_true(sentence, left)
      }

      wait(370ms)
    }

    left = time_left(party)
    expect is_true(told(tab), left)
  })
}

test "a page tells no time until the server has answered, and counts on through an outage" {
  set_time_limit(2m)
  play_with_skew(-25h, () => {
    party = dealt_at(:together)
    wait(95s)
    tabs = party.seated()[..2].map(name => party.client(name).open_tab("/"))
    for tab in tabs {
      tab.set_network(:lost_request(1000), only: "server_time")
      tab.visit("/games/{party.id}")
    }

    wait(5s)
    expect told(tabs[0]) == "The others can carry on without you once your time is up."
    expect told(tabs[1]) == "You can carry on without them once their time is up."

    for tab in tabs { tab.set_network(:ok) }
    wait(3s)
    for tab in tabs { tab.set_network(:offline) }
    wait(time_left(party) - 1.5s)
    expect tabs.map(tab => told(tab)) == [for_awaited("2 seconds"), for_waiting("2 seconds")]
    wait(2s)
    expect told(tabs[0]) == your_time_is_up and told(tabs[1]) == button
  })
}

// ## On a phone, and to a screen reader

test "the count moves nothing on a phone, and is a timer that isn't read out as it changes" {
  set_time_limit(3m)
  width = each(320, 390, 430)
  play(() => {
    party = dealt_at(:together)
    tabs = first_tabs(party, 2)
    for tab in tabs {
      tab.resize(width, 800)
      expect tab.texts(css("[role=timer]")) == [told(tab)]
      expect tab.count(css(":is([aria-live], [role=status], [role=alert]) [role=timer]")) == 0
    }

    places = tabs.map(tab => tab.bounding_box(css(".seats")))
    for left in [118.5s, 60.5s, 59.5s, 58.5s, 8.5s, 0.5s] {
      wait(time_left(party) - left)
      expect tabs.map(tab => tab.bounding_box(css(".seats"))) == places
    }

    // Nor does the writer's tray move under their finger as time runs out.
    wait(1s)
    expect told(tabs[0]) == your_time_is_up and tabs[0].bounding_box(css(".seats")) == places[0]
  })
}
