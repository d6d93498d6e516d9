import calls { Edit }
import server/access_test { Customer }
import server/scenarios { anonymous }
import server/two_worlds
import ./account { joined, signed_in }
import ./cast { Actor, Cast, festival, founder }
import ./dates { march }
import ./item { Details, Terms }
import ./main { play }
import ./people { invited }
import ./roster
import ./items
import ./running
import ./teams

// This fails if a user can see or change what's another's, or use what's only for staff. It finds
// each export by itself. Whatever the app is meant to share is listed here.
test "each route keeps users apart" with scenarios {
  set_time_limit(5m)
  access_test.run(play, set_up_users, [
    :shared("/_calls/account/join"),
    :shared("/_calls/reset/*"),
    :shared("/_calls/requests/invitation /_calls/requests/ask"),
  ])
}

// The test above lets a `:shared` route send anything. This one plays a scene twice, changing only
// a secret, and fails if any route then sends an outsider something different.
test "only staff can tell what a member's email address is" with scenarios {
  set_time_limit(5m)
  two_worlds.run(play, worlds => {
    (admin, (bo, _)) = (signed_in("admin"), invited("bo"))
    _ = worlds.secretly_either(
      owner: admin,
      outsiders: [bo, anonymous()],
      () => admin.post_call(Server.people.invite("Ann", "ann@example.com", :member)),
      () => admin.post_call(Server.people.invite("Ann", "amy@example.com", :member)),
    )
  })
}

test "what a team discusses is hidden from a leaver, an applicant and the site's admin"
    with scenarios {
  set_time_limit(5m)
  two_worlds.run(play, worlds => {
    Cast { team_id, ann, bo, cy } = festival()
    ann.remove(cy)
    _ = worlds.secretly_either(
      owner: bo.client,
      outsiders: [cy.client, ann.attract("mal").client, signed_in("admin")],
      () => bo.client.post_call(Server.items.add(team_id, bo.details("Hire a band", 40))),
      () => bo.client.post_call(Server.items.add(team_id, bo.details("Fire a band", 50))),
    )

    _ = ann.start(30, [bo])
    ann.close()
    _ = ann.start(60, [bo])
  })
}

test "what a meeting notes is hidden from a leaver who chairs another team" with scenarios {
  set_time_limit(5m)
  two_worlds.run(play, worlds => {
    Cast { team_id, ann, bo, cy } = festival()
    (tents, id) = (cy.add("Tents", 10), ann.start(30, [bo, cy]))
    ann.remove(cy)
    _ = cy.client.send(Server.teams.create("Rivals"))
    _ = worlds.secretly_either(
      owner: ann.client,
      outsiders: [cy.client],
      () => ann.client.post_call(Server.running.set_note(team_id, id, tents, Edit.of("", "Buy."))),
      () => ann.client.post_call(Server.running.set_note(team_id, id, tents, Edit.of("", "Hire."))),
    )

    ann.close()
  })
}

test "someone who has been removed can't change anything, even their own item" with scenarios {
  play(() => {
    Cast { team_id, ann, bo, .. } = festival()
    id = bo.add("Tents", 10)
    (seen, details) = (bo.seen_item(id), ann.details("Tents", 10))
    ann.remove(bo)
    editing = Server.items.update(team_id, id, Edit.of(seen.value.details, details))
    expect bo.client.send(editing) fails e and e.kind is :not_found
    expect bo.client.send(Server.items.withdraw(team_id, seen)) fails e and e.kind is :not_found
    expect bo.client.send(Server.items.add(team_id, details)) fails e and e.kind is :not_found
  })
}

// List what a lower role may use after `except`, so that a route that's added later is refused too.
const only_for_admins = """
  /_calls/people/* except /_calls/people/list /_calls/people/invite /_calls/people/withdraw
  /_calls/people/set_disabled
  """

// This is called for each of two users, on one server. If the test can't make an export work, it
// prints a line to add here, and a release waits for that.
fn set_up_users(name: Str) -> Customer {
  chair = founder(name, "{name}'s team")
  member = chair.recruit("member-{name}")
  use_every_feature(chair, member, name)
  _ = chair.attract("applicant-{name}")
  (signed_out, admin) = (joined("old-{name}"), signed_in("admin"))
  expect signed_out.post("/_calls/sign_out", "").status() == 204
  ((clerk, _), (leaver, leaver_id)) =
    (invited("clerk-{name}", :staff), invited("left-{name}", :staff))
  Customer {
    people: [chair.client, member.client],
    staff: [copy admin, copy clerk],
    staff_only: ["/_calls/people/*"],
    refused: [(signed_out, "/_calls/account/my_name"), (clerk, only_for_admins)],
    leavers: [(leaver, admin.new_call(Server.people.set_disabled(leaver_id, true)))],
  }
}

// This gives the test an example of each call that it couldn't make up.
fn use_every_feature(chair: Actor, member: Actor, name: Str) {
  team_id = chair.team_id
  chair.client.send(Server.roster.set_deputy(team_id, member.id))
  member.client.send(Server.roster.take_chair(team_id))
  member.client.send(Server.roster.hand_over(team_id, chair.id))

  discussed = member.add("{name}'s item", 10)
  _ = chair.start(30, [chair, member])
  chair.close()
  _ = chair.plan(30, [])
  chair.cancel()
  _ = chair.start(30, [member])
  chair.set_length(45)
  chair.set_present(member, false)
  chair.give(discussed, 15)
  chair.record(discussed, :continuing)
  chair.set_next_step(discussed, was => Terms { ..was, minutes: 5 })
  chair.write_note(discussed, "{name}'s note")

  needing_both = cast.needing(member.details("{name}'s next item", 10), [chair, member])
  details = Details { ..needing_both, not_before: march(5) }
  next = member.client.send(Server.items.add(team_id, details))
  member.withdraw(next)
  member.reopen(next)
  _ = member.client.send(Server.items.update(team_id, next, Edit.of(details, details)))
}
