// Something is typed and saved, in each form that a signed-in person has. The page mustn't doubt
// it.
import test_server { NetworkMode }
import test_tabs { BrowserTab, css }
import server/scenarios { wait }
import ./account { signed_in }
import ./club { Club, club_with_guests, messages, score }
import ./main { play }
import ./scores

with scenarios

const was_saved = "That was saved, but the server's reply was lost. Please reload the page. Dismiss"

type Form =
  | new_guest
  | returning_guest
  | new_pin
  | takeover
  | request
  | report
  | dispute
  | guest_report
  | guest_agreement
  | guest_confirmation
  | court
  | details
  | new_mixer
  | name
  | password
  | invitation

// The last field is refused if it has `mistake`. Once the form is saved, the screen has `result`.
data Entry {
  tab: BrowserTab,
  fields: List<(Text, Text)>,
  mistake: Text,
  presses: List<Text>,
  result: Text,
}

test "no form that has been saved says that it may not have been" with test_tabs {
  set_time_limit(5m)
  form = Form.all[each(0..Form.all.size)]
  is_refused_first = each(false, true)
  network = each(NetworkMode.ok, :lost_reply(1), :late_reply(5s))
  play(() => {
    var club = club_with_guests()
    _ = club.draw()
    Entry { tab, fields, mistake, presses, result } = open_form(edit club, form)
    if is_refused_first {
      fill(tab, fields + [(fields[fields.size - 1].0, mistake)])
      tab.click(presses[0])
      expect messages(tab).size == 1
      wait(1s)
    }

    fill(tab, fields)
    for i, press in presses {
      if i == presses.size - 1 { tab.set_network(network) }
      tab.click(press)
    }

    wait(45s)

    // A new password ends the old session, so without the reply the page can learn nothing.
    if form is :password and network is :lost_reply(_) {
      expect tab.screen().contains("Your session has ended.")
      return
    }

    told: List<Text> = if form is :takeover and network is not :ok { [was_saved] } else { [] }
    expect tab.screen().contains(result) and messages(tab) == told
    if tab.count(css("dialog")) > 0 { tab.click("Close") }
    expect messages(tab) == told
  })
}

fn fill(tab: BrowserTab, fields: [(Text, Text)]) {
  for (field, text) in fields { tab.type(field, text) }
  tab.press("tab")  // This closes a list that hangs over the buttons.
}

fn opened(club: Club, name: Str, screen: Str, button: Str) -> BrowserTab {
  tab = club.open(name, screen)
  tab.click(button)
  tab
}

// Ann and Hal are playing Bo and Gus.
fn open_form(edit club: Club, form: Form) -> Entry {
  points: List<(Text, Text)> = [(css("[name=home]"), "11"), (css("[name=away]"), "6")]
  pin: List<(Text, Text)> = [("Your PIN", "0042")]
  game = club.first_game().id
  match form {
    :new_guest => Entry {
      tab: club.open("olga", "/players"),
      fields: [("Their four-digit PIN", "1234"), ("Guest's name", "Ida")],
      mistake: "Ann",
      presses: ["Add guest"],
      result: "Remove Ida",
    }
    :returning_guest => {
      club.remove("Gus")
      Entry {
        tab: club.open("olga", "/players"),
        fields: [("Their four-digit PIN", "1234"), ("Guest's name", "Gus")],
        mistake: "Ann",
        presses: ["Add guest", "Yes, same person"],
        result: "Remove Gus",
      }
    }
    :new_pin => Entry {
      tab: opened(club, "olga", "/players", "New PIN for Gus"),
      fields: [("New four-digit PIN", "1234")],
      mistake: "1",
      presses: ["Save PIN"],
      result: "PIN changed",
    }
    :takeover => {
      club.add("Gustavo")
      tab = opened(club, "Gustavo", "/players", "This is me, Gus")
      Entry { tab, fields: pin, mistake: "1111", presses: ["Take over"], result: "was Gus" }
    }
    :request => Entry {
      tab: opened(club, "olga", "/players", "Ask for a game together"),
      fields: [("Player", "Ann"), ("Partner", "Bo")],
      mistake: "Ann",
      presses: ["Put them down"],
      result: "Ann and Bo are down",
    }
    :report | :dispute => {
      if form is :dispute {
        club.person("Bo").send(Server.scores.report(game, none, score(11, 3)))
      }

      tab = club.open("Ann")
      if form is :dispute { tab.click("That's not right") }
      Entry { tab, fields: points, mistake: "11", presses: ["Report score"], result: "lost 6–11" }
    }
    :guest_report => Entry {
      tab: opened(club, "olga", "/rounds", "Score as Gus"),
      fields: points + pin,
      mistake: "1111",
      presses: ["Report with PIN"],
      result: "Reported by Gus",
    }
    // Gus confirms Ann's score, or types the same one.
    :guest_agreement | :guest_confirmation => {
      club.person("Ann").send(Server.scores.report(game, none, score(11, 6)))
      tab = opened(club, "olga", "/rounds", "Score as Gus")
      if form is :guest_agreement { tab.click("Give another score") }
      Entry {
        tab,
        fields: if form is :guest_agreement { points + pin } else { pin },
        mistake: "1111",
        presses: [if form is :guest_agreement { "Report with PIN" } else { "Confirm with PIN" }],
        result: "confirmed by Gus",
      }
    }
    :court => Entry {
      tab: club.open("olga", "/setup"),
      fields: [("New court", "Annex")],
      mistake: "Court 1",
      presses: ["Add court"],
      result: "Remove Annex",
    }
    :details | :new_mixer => Entry {
      tab: if form is :details {
        club.open("olga", "/setup")
      } else {
        club.organizer.open_tab("/host")
      },
      fields: [("Name", "Late Dinks")],
      mistake: " ",
      presses: [if form is :details { "Save" } else { "Create mixer" }],
      result: "Late Dinks Mar",
    }
    :name => Entry {
      tab: club.organizer.open_tab("/account"),
      fields: [("The name that other players see", "Zed")],
      mistake: " ",
      presses: ["Save name"],
      result: "[Your account: Z]",
    }
    :password => Entry {
      tab: club.organizer.open_tab("/account"),
      fields: [("New password", "another-password"), ("Current password", "a-password")],
      mistake: "a-wrong-one",
      presses: ["Change password"],
      result: "Your password has been changed.",
    }
    :invitation => Entry {
      tab: signed_in("admin").open_tab("/people"),
      fields: [("Their name", "Ida"), ("Their email", "ida@example.com")],
      mistake: "ann@example.com",
      presses: ["Invite"],
      result: "Ida (ida@example.com)",
    }
  }
}
