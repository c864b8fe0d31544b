import tasks
import test_tabs { css }
import server/scenarios {
  Checkpoint, TestClient, anonymous, checkpoint, kill, set_peer, start, stored_rows, wait,
}
import ./account { address, mailed_code, mails_to, signed_in }
import ./main { play }
import ./office { Office, add_ready_post, at_the_office, march, post_of, seen }
import ./people { id_of, invited }
import ./posts
import ./reset
import ./roles { Role }

with scenarios

// Returns the code in their link.
fn invite(lead: TestClient, name: Str, role: Role = :editor) -> Text {
  since = checkpoint()
  lead.send(Server.people.invite(name, address(name), role))
  mailed_code(name, since)
}

fn works(code: Str) -> Bool {
  anonymous().post_call(Server.reset.set_password(code, "a-password")).status() == 200
}

// They try every link that they've been sent, ask for a reset, and try again.
fn can_get_in(name: Str, since: Checkpoint) -> Bool {
  try_every_link(name, since)
  wait(11m, jumps: 1)  // Nobody is sent two links in ten minutes.
  anonymous().send(Server.reset.send_link(address(name)))
  try_every_link(name, since)
  anonymous().post_call(Server.account.sign_in(address(name), "a-password")).status() == 200
}

fn try_every_link(name: Str, since: Checkpoint) {
  wait(5s)  // for any mail
  for mail in mails_to(name, since) { _ = works(mail.body.lines()[0].cut('#').1 else continue) }
}

test "disabling or demoting a lead ends their invitations, until another lead sends one" {
  play(() => {
    (lead, (ann, ann_id), since) = (signed_in("lead"), invited("Ann", :lead), checkpoint())
    (bos_code, cys_code) = (invite(ann, "Bo", each(:editor, :lead)), invite(lead, "Cy"))
    lead.send(
      each(Server.people.set_disabled(ann_id, true), Server.people.set_role(ann_id, :editor))
    )
    expect not works(bos_code) and not can_get_in("Bo", since)
    expect works(cys_code)

    new_code = invite(lead, "Bo")
    expect not works(bos_code) and works(new_code)
    expect signed_in("Bo").send(Server.account.my_name()) == "Bo"
  })
}

test "someone whose invitation has ended keeps their posts, and Team says that it has"
    with test_tabs {
  at_the_office((Office { lead, sam, .. }) => {
    ((ann, ann_id), teaser) = (invited("Ann", :lead), add_ready_post(sam, "Teaser", march(9)))
    _ = invite(ann, "Bo")
    bo_id = id_of(lead, "Bo")
    lead.send(Server.people.set_channel(bo_id, :social, true))
    lead.send(Server.posts.hand_over(seen(lead, teaser), bo_id))
    lead.send(Server.people.set_role(ann_id, :editor))
    tab = lead.open_tab("/team")
    expect tab.texts(css(".person .badge")) == ["Lead", "Invitation ended"]

    code = invite(lead, "Bo")
    tab.reload()
    expect tab.texts(css(".person .badge")) == ["Lead", "Invited"]
    expect works(code) and stored_rows("invitations").is_empty()
    post = post_of(signed_in("Bo"), teaser)
    expect post.is_mine and post.stage is :ready
  })
}

test "enabling an invitee doesn't bring back an invitation that has ended" {
  play(() => {
    (lead, (ann, ann_id), since) = (signed_in("lead"), invited("Ann", :lead), checkpoint())
    _ = invite(ann, "Bo")
    bo_id = id_of(lead, "Bo")
    for (id, is_disabled) in [(bo_id, true), (ann_id, true), (bo_id, false)] {
      lead.send(Server.people.set_disabled(id, is_disabled))
    }

    expect not can_get_in("Bo", since)
    lead.send(Server.people.withdraw(bo_id))
    expect stored_rows("invitations").is_empty()
  })
}

test "an invitation ends even if its mail hasn't gone yet" {
  play(() => {
    (lead, (ann, ann_id), since) = (signed_in("lead"), invited("Ann", :lead), checkpoint())
    set_peer("smtp", :down)
    ann.send(Server.people.invite("Bo", address("Bo"), :lead))
    wait(1s)
    lead.send(Server.people.set_disabled(ann_id, true))
    set_peer("smtp", :ok, optional: true)
    wait(1m)
    expect not can_get_in("Bo", since)
  })
}

test "an invitation that's sent just as its sender is removed lets nobody in" {
  play(() => {
    (lead, (ann, ann_id), since) = (signed_in("lead"), invited("Ann", :lead), checkpoint())
    racers = [
      (
        lead,
        each(Server.people.set_disabled(ann_id, true), Server.people.set_role(ann_id, :editor)),
      ),
      (ann, Server.people.invite("Bo", address("Bo"), :lead)),
    ]

    simulate(only: [], () => {
      replies = tasks.map_index(2, i => racers[i].0.post_call(racers[i].1))
      expect replies[0].status() == 200
    })

    expect not can_get_in("Bo", since)
  })
}

type Lead = ann | dee
type Guest = bo | cy | eve

type Step =
  | invite(Lead, Guest, Role)
  | set_role(Lead, Role)
  | set_disabled(Lead, Bool)
  | try_to_get_in(Guest)
  | restart

// Where a guest should stand.
type Standing = outside | invited_by(Lead) | inside

test "a guest gets in just if whoever last invited them has been a lead ever since" (
  steps: [Step; 12],
) {
  set_time_limit(5m)
  play_steps(steps)
}

test "an invitation belongs to its last sender, and doesn't come back with them" {
  play_steps([
    :invite(:dee, :bo, :editor), :invite(:ann, :cy, :editor), :try_to_get_in(:eve),
    :set_role(:dee, :lead), :set_disabled(:dee, false), :set_disabled(:ann, true), :restart,
    :set_disabled(:ann, false),
  ])
}

const opening: List<Step> = [
  :invite(:ann, :bo, :lead), :invite(:dee, :cy, :editor), :invite(:ann, :eve, :editor),
]

fn play_steps(steps: [Step]) {
  play(() => {
    ids = Lead.all.map(lead => invited(lead.name, :lead).1)
    (first, since) = (signed_in("lead"), checkpoint())
    var is_lead = [true, true], is_disabled = [false, false]
    var guests = Guest.all.map(_ => Standing.outside)
    for step in opening + steps + Guest.all.map(guest => Step.try_to_get_in(guest)) {
      match step {
        :invite(lead, guest, role) => {
          if is_disabled[Int(lead)] or not is_lead[Int(lead)] { continue }
          if guests[Int(guest)] is :inside { continue }
          _ = invite(signed_in(lead.name), guest.name, role)
          guests[Int(guest)] = :invited_by(lead)
        }
        :set_role(lead, role) => {
          first.send(Server.people.set_role(ids[Int(lead)], role))
          is_lead[Int(lead)] = role is :lead
        }
        :set_disabled(lead, is_now) => {
          first.send(Server.people.set_disabled(ids[Int(lead)], is_now))
          is_disabled[Int(lead)] = is_now
        }
        :try_to_get_in(guest) => {
          is_welcome = guests[Int(guest)] is not :outside
          expect can_get_in(guest.name, since) == is_welcome
          if is_welcome { guests[Int(guest)] = :inside }
        }
        :restart => {
          kill()
          start([])
        }
      }

      for edit standing in guests {
        if standing is :invited_by(lead) and (is_disabled[Int(lead)] or not is_lead[Int(lead)]) {
          standing = :outside
        }
      }
    }
  })
}
