import test_tabs { open_tab }
import server/scenarios { anonymous, checkpoint, wait }
import ./main { play }
import ./people
import ./testing/scenes { new_auditor, sign_in_by_form, signed_in }

test "signing in takes the right password, which its owner can change" with scenarios, test_tabs {
  play(() => {
    (_, tab) = (new_auditor("ann"), open_tab("/"))
    sign_in_by_form(tab, "ann", "a-wrong-one")
    expect tab.is_visible("Those details don't match an account.")
    sign_in_by_form(tab, "ann", "a-password")
    tab.visit("/account")
    tab.type("Current password", "a-password")
    tab.type("New password", "another-password")
    tab.click("Change password")
    expect tab.is_visible("Your password has been changed.")
  })
}

test "nobody can create their own account, which would come with a new history" with scenarios {
  code: Text? = each(none, some(""), some("123456"))
  play(() => {
    since = checkpoint()
    reply = anonymous().post_call(Server.account.join("Bo", "bo@example.com", "a-password", code))
    expect reply.status() == 403 and reply.text_at("message") == "You need an invitation to join."
    wait(1m)
    expect since.outgoing_calls("MAIL").is_empty()
    expect signed_in("admin").send(Server.people.list()).size == 1
    expect anonymous().send(Server.account.sign_in("bo@example.com", "a-password")) fails _
  })
}
