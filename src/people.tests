import tasks
import test_tabs { css }
import server/scenarios { TestClient, anonymous, checkpoint }
import ./account
import ./main { play }
import ./progress
import ./reset
import ./testing/cast { Invitee, admin, id_of, invited, joined, mailed_code, senior, signed_in }
import ./testing/desk { derby_events, handed_in, opened }
import ./testing/lions { anns_log }

test "an admin invites someone as a senior, demotes them, and disables them"
    with scenarios, test_tabs {
  play(() => {
    (office, since) = (admin().open_tab("/account"), checkpoint())
    office.click("People")
    office.type("Their name", "ann")
    office.type("Their email", "ann@example.com")
    office.type("Their role", "senior")
    office.click("Invite")
    anonymous().send(Server.reset.set_password(mailed_code("ann", since), "a-password"))

    ann = signed_in("ann")
    expect ann.send(Server.people.list()).size == 2
    office.click("Make ann@example.com trainee")
    expect ann.send(Server.people.list()) fails e and e.kind is :forbidden
    office.click("Disable ann@example.com")
    expect ann.send(Server.people.list()) fails e and e.kind is :signed_out
  })
}

test "seniors can't give a role, or change their equals or an admin" with scenarios {
  play(() => {
    (ann, _) = (senior("ann"), senior("bo"))
    inviting = Server.people.invite("cy", "cy@example.com", :senior)
    expect ann.send(inviting) fails e and e.kind is :forbidden
    for person in ann.send(Server.people.list()) {
      expect ann.send(Server.people.set_disabled(person.id, true)) fails e and e.kind is :forbidden
    }
  })
}

test "an admin can disable another, even the first, but not themselves" with scenarios {
  play(() => {
    (ann, sam) = (joined("ann", :admin), admin())
    ann.send(Server.people.set_disabled(id_of(sam), true))
    expect sam.send(Server.people.list()) fails e and e.kind is :signed_out
    expect ann.send(Server.people.set_disabled(id_of(ann), true)) fails e and e.kind is :forbidden
  })
}

test "a senior can enable a trainee whom an admin has disabled, with their marks as they were"
    with scenarios, test_tabs {
  play(() => {
    (ann, sue) = (anns_log(), senior("sue"))
    admin().send(Server.people.set_disabled(ann.owner_id, true))
    expect anonymous().send(Server.account.sign_in("ann@example.com", "a-password")) fails _
    sue.open_tab("/people").click("Enable ann@example.com")
    expect signed_in("ann").open_tab("/").texts(css(".finished :is(a, strong)")) == ["Lions", "33%"]
  })
}

// ## Withdrawing an invitation

fn names_in_progress(staff: TestClient) -> List<Text> {
  staff.send(Server.progress.of_everyone()).map(it => it.name)
}

test "a withdrawn invitation loses its link and its name, and frees its address"
    with scenarios, test_tabs {
  play(() => {
    (sue, ann) = (senior("sue"), joined("ann"))
    handed_in(ann, opened(sue), derby_events())
    Invitee { id: bos_id, code, .. } = invited(sue, "bo")
    tab = sue.open_tab("/people")
    expect not tab.is_visible("Delete ann@example.com")
    tab.click("Delete bo@example.com")
    expect tab.texts(css(".people strong")) == ["Admin", "sue", "ann"]
    expect anonymous().send(Server.reset.set_password(code, "a-password")) fails _
    expect sue.send(Server.progress.of_trainee(bos_id)) fails e and e.kind is :not_found
    expect sue.send(Server.people.trainees()).map(it => it.name) == ["ann"]
    expect names_in_progress(sue) == ["ann"]

    bo = joined("bo")
    expect id_of(bo) != bos_id and bo.send(Server.account.me()).name == "bo"
  })
}

test "someone who has accepted can't be withdrawn, and keeps their name and progress"
    with scenarios {
  play(() => {
    (sam, ann) = (admin(), joined("ann"))
    anns_id = id_of(ann)
    (has_log, is_disabled) = (each(false, true), each(false, true))
    if has_log { handed_in(ann, opened(sam), derby_events()) }
    if is_disabled { sam.send(Server.people.set_disabled(anns_id, true)) }
    expect sam.send(Server.people.withdraw(anns_id)) fails e and e.code == "in_use"
    expect sam.send(Server.progress.of_trainee(anns_id)).name == "ann"
    expect names_in_progress(sam).has("ann") == has_log
  })
}

test "an invitation can be withdrawn only by a senior who outranks it" with scenarios {
  play(() => {
    (sam, sue, ann) = (admin(), senior("sue"), joined("ann"))
    (bos_id, sids_id) = (invited(sam, "bo").id, invited(sam, "sid", :senior).id)
    expect ann.send(Server.people.withdraw(bos_id)) fails e and e.kind is :forbidden
    expect sue.send(Server.people.withdraw(sids_id)) fails e and e.kind is :forbidden
    expect sam.send(Server.people.list()).map(it => it.name) == ["Admin", "sue", "ann", "bo", "sid"]
    sam.send(Server.people.withdraw(sids_id))
    expect sam.send(Server.people.list()).map(it => it.name) == ["Admin", "sue", "ann", "bo"]
  })
}

test "of an acceptance and a withdrawal that race, exactly one is saved" with scenarios {
  play(() => {
    sam = admin()
    Invitee { id, code, .. } = invited(sam, "bo")
    replies = simulate(only: [], () => tasks.map_index(2, i => if i == 0 {
      anonymous().post_call(Server.reset.set_password(code, "a-password"))
    } else {
      sam.post_call(Server.people.withdraw(id))
    }))

    expect replies.count(reply => reply.status() == 200) == 1
    if replies[0].status() == 200 {
      expect signed_in("bo").send(Server.account.me()).name == "bo"
    } else {
      expect sam.send(Server.people.list()).size == 1
      expect sam.send(Server.progress.of_trainee(id)) fails e and e.kind is :not_found
    }
  })
}
