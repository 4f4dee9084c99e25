import test_tabs { open_tab }
import server/scenarios { anonymous }
import ./account { join_by_form }
import ./main { play }

test "a newcomer finds an empty board, and signing out clears every tab" with scenarios, test_tabs {
  play(() => {
    tab = open_tab("/")
    join_by_form(tab, "ann")
    expect tab.is_visible("Nothing is going spare just now")

    other = open_tab("/")
    other.click("Your account")
    other.click("Sign out")
    expect tab.is_visible("Sign in") and not tab.is_visible("Nothing is going spare just now")
  })
}

test "a visitor can't read the board" with scenarios {
  play(() => {
    expect anonymous().send(Server.board.list()) fails e and e.kind is :signed_out
  })
}
