import server/scenarios { anonymous }
import ./account
import ./main { play_with }
import ./people
import ./reset
import ./testing/cast { admin }

test "with a relay but no sender or address, the admin signs in and nothing that needs mail works"
    with scenarios {
  play_with([], () => {
    (sam, no_mail) = (admin(), "This site can't send email yet.")
    expect sam.send(Server.people.invite("Ann", "ann@example.com", :trainee)) fails e
      and e.message == no_mail
    expect sam.send(Server.people.list()).map(it => it.name) == ["Admin"]
    expect anonymous().send(Server.reset.send_link("sam@example.com")) fails e
      and e.message == no_mail
    expect anonymous()
        .send(Server.account.join("Eve", "eve@example.com", "a-password", none)) fails e
      and e.message == "You need an invitation to join."
  })
}
