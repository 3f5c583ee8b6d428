// Takes one person through generated changes of role, while matches come and go. It doesn't work
// out who should be barred. It has them ask for every reference list after every step, and they
// must end up able to log just the matches whose lists they were never given.
import calls { Seen }
import server/scenarios { TestClient, checkpoint, kill, start }
import ../share/sample_events { numbered }
import ./logs
import ./main { play }
import ./matches
import ./people
import ./references
import ./roles { Role }
import ./testing/cast { Invitee, admin, invited, mailed_code, signed_in }
import ./testing/desk { delete_draft, derby_events, drafted, seen_match, titled }

with scenarios

type Step =
  | accept
  | give_role(Role)
  | invite_again(Role)
  | draft
  | delete_drafts
  | open_all
  | close_all
  | start_logs
  | crash

type Steps = List<Step> where it.size <= 12

data Watched { id: Text, is_draft: Bool = true, was_read: Bool = false }

// `cy` is none until he has accepted.
data Career {
  sam: TestClient,
  invitee: Invitee,
  cy: TestClient? = none,
  matches: List<Watched> = [],
}

fn Career.follow(edit self, step: Step) {
  match step {
    :accept => if @cy is none { @cy = @invitee.accept() }
    :give_role(role) => @sam.send(Server.people.set_role(@invitee.id, role))
    :invite_again(role) => {
      since = checkpoint()
      reply = @sam.post_call(Server.people.invite("cy", "cy@example.com", role))
      expect (reply.status() == 200) == (@cy is none)
      if @cy is none { @invitee.code = mailed_code("cy", since) }
    }
    :draft => @matches.push(Watched { id: drafted(@sam, titled("Cup")) })
    :delete_drafts => {
      for it in @matches.filter(it => it.is_draft) { delete_draft(@sam, it.id) }

      @matches.retain(it => not it.is_draft)
    }
    :open_all => for edit it in @matches {
      @sam.send(Server.matches.open(seen_match(@sam, it.id)))
      it.is_draft = false
    }
    :close_all => for it in @matches.filter(it => not it.is_draft) {
      @sam.send(Server.matches.close(seen_match(@sam, it.id)))
    }
    :start_logs => if @cy is some(cy) {
      for it in @matches { _ = cy.post_call(Server.logs.start(it.id)) }
    }
    :crash => {
      kill()
      start([])
    }
  }

  cy = @cy else return
  for edit it in @matches {
    if cy.post_call(Server.references.list(it.id)).status() == 200 { it.was_read = true }
  }
}

fn check_career(invited_as: Role, steps: List<Step>) {
  play(() => {
    sam = admin()
    var career = Career { invitee: invited(sam, "cy", invited_as), sam }
    career.follow(:draft)
    for step in steps + [:give_role(:trainee), :accept, :draft, :open_all] { career.follow(step) }

    (cy, entries) = (signed_in("cy"), numbered(derby_events()))
    for it in career.matches {
      replies = [
        cy.post_call(Server.logs.start(it.id)),
        cy.post_call(Server.logs.add(it.id, entries)),
        cy.post_call(Server.logs.hand_in(it.id, Seen.of(entries))),
      ]

      expect replies.map(reply => reply.status())
        == List.filled(3, if it.was_read { 403 } else { 200 })
    }
  })
}

test "someone can log just the matches whose lists they never could read" (
  invited_as: Role,
  steps: Steps,
) {
  set_time_limit(5m)
  check_career(invited_as, steps)
  check_career(invited_as, [Step.accept] + steps)  // Few runs would accept early by chance.
}

test "only a spell between accepting and being made a trainee bars anything" {
  set_time_limit(5m)
  steps: List<Step> = [:accept, :give_role(each(Role.all)), :invite_again(:trainee)]
  check_career(each(Role.all), if each(true, false) { steps } else { steps.reversed() })
}

test "matches at every stage are barred" {
  check_career(:trainee, [
    :accept,
    :open_all,
    :start_logs,
    :draft,
    :open_all,
    :close_all,
    :draft,
    :give_role(:senior),
    :give_role(:trainee),
    :delete_drafts,
    :crash,
  ])
}
