// Scenes get their users from `signed_up` and `sign_up_by_form`.
import test_tabs { BrowserTab, css, open_tab }
import server/scenarios { TestClient, anonymous, as_user }
import ./main { play }

pub fn signed_up(name: Str) -> TestClient {
  as_user(name).with_login(anonymous().post_call(Server.account.sign_up(name, "a-password")))
}

pub fn sign_up_by_form(tab: BrowserTab, name: Str) {
  if tab.is_visible("I'm new here") { tab.click("I'm new here") }
  tab.type("Name", name)
  tab.type("Password", "a-password")
  tab.click("Sign up")
}

fn sign_in_by_form(tab: BrowserTab, name: Str, password: Str) {
  tab.type("Name", name)
  tab.type("Password", password)
  tab.click("Sign in")
}

test "signing in takes the right password, which its owner can change" with scenarios, test_tabs {
  play(() => {
    (_, tab) = (signed_up("Ann"), open_tab("/"))
    sign_in_by_form(tab, "Ann", "a-wrong-one")
    expect tab.is_visible("Those details don't match an account.")
    sign_in_by_form(tab, "ann ", "a-password")
    tab.visit("/account")
    tab.type("Current password", "a-password")
    tab.type("New password", "another-password")
    tab.click("Change password")
    expect tab.is_visible("Your password has been changed.")
  })
}

test "nobody can take another player's name, however they type it" with scenarios, test_tabs {
  play(() => {
    (_, tab) = (signed_up("Mary Ann"), open_tab("/"))
    sign_up_by_form(tab, each("Mary Ann", "mary ann", " Mary Ann "))
    expect tab.has_text(css("form"), "Someone has that name. If it's you, sign in.")
  })
}

test "a name can have 64 bytes" with scenarios, test_tabs {
  play(() => {
    tab = open_tab("/")
    sign_up_by_form(tab, "😀".repeat(16))
    expect tab.is_visible("Your games")
  })
}

test "a name with a slash, an invisible character or over 64 bytes is explained"
    with scenarios, test_tabs {
  name = each("AC/DC", "Ann ❤\u{fe0f}", "😀".repeat(17), "{"😀".repeat(16)}a")
  play(() => {
    tab = open_tab("/")
    sign_up_by_form(tab, name)
    expect tab.is_visible("That name has a character that can't be used, such as a slash.")
  })
}

test "a second space doesn't get someone a name that looks like another's" with scenarios {
  play(() => {
    _ = signed_up("Mary Ann")
    expect anonymous().post_call(Server.account.sign_up("Mary  Ann", "a-password")).status() == 400
  })
}

// Returns "Mary Ann" with each run of one or two blanks that a page would draw as a gap.
pub fn respaced() -> Text {
  "Mary{each(" ", "\t", "\n", "\u{a0}")}{each("", " ", "\t", "\u{2009}")}Ann"
}

test "no two accounts have names that differ only in their spacing" with scenarios {
  name = PlayerName.of(respaced()) else never
  names: List<PlayerName> = if each(true, false) { [name, "Mary Ann"] } else { ["Mary Ann", name] }
  play(() => {
    replies = names.map(one => anonymous().post_call(Server.account.sign_up(one, "a-password")))
    expect replies.map(reply => reply.status()).sorted() == [200, 400]
  })
}
