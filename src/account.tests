import test_tabs { css, open_tab }
import server/scenarios
import ./committee { invited, signed_in }
import ./main { play }
import ./screens { sign_in_by_form }

test "signing in takes the right password, which its owner can change" with scenarios, test_tabs {
  play(() => {
    (_, tab) = (invited("ann"), open_tab("/sign-in"))
    sign_in_by_form(tab, "ann", "a-wrong-one")
    expect tab.is_visible("Those details don't match an account.")
    sign_in_by_form(tab, "ann", "a-password")
    tab.visit("/account")
    tab.type("Current password", "a-password")
    tab.type("New password", "another-password")
    tab.click("Change password")
    expect tab.is_visible("Your password has been changed.")
  })
}

test "someone changes the name that others see" with scenarios, test_tabs {
  play(() => {
    tab = signed_in("chair").open_tab("/account")
    tab.type("Your name", "Mufti Idris")
    tab.click("Save name")
    expect tab.has_text(css(".shell > header"), "Mufti Idris")
  })
}
