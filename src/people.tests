import test_tabs { open_tab }
import server/scenarios { TestClient, anonymous, checkpoint, stored_rows }
import ./account { address, mailed_code, signed_in }
import ./main { play }
import ./people
import ./planning
import ./reset
import ./roles { Role }

// Returns someone whom the lead has invited, and their account's id.
pub fn invited(name: Str, role: Role = :editor) -> (TestClient, Text) {
  (lead, since) = (signed_in("lead"), checkpoint())
  lead.send(Server.people.invite(name, address(name), role))
  anonymous().send(Server.reset.set_password(mailed_code(name, since), "a-password"))
  (signed_in(name), id_of(lead, name))
}

pub fn id_of(staff: TestClient, name: Str) -> Text {
  everyone = staff.send(Server.people.list())
  copy (everyone.first_where(it => it.email == address(name)) else panic("not listed")).id
}

test "a lead invites someone as a lead, demotes them, and disables them" with scenarios, test_tabs {
  play(() => {
    (office, since) = (signed_in("lead").open_tab("/account"), checkpoint())
    office.click("Team")
    office.type("Their name", "ann")
    office.type("Their email", "ann@example.com")
    office.type("Their role", "lead")
    office.click("Invite")
    anonymous().send(Server.reset.set_password(mailed_code("ann", since), "a-password"))

    ann = signed_in("ann")
    expect ann.send(Server.people.list()).size == 2
    office.click("Manage ann")
    office.click("Make editor")
    expect ann.send(Server.people.list()) fails e and e.kind is :forbidden
    office.click("Manage ann")
    office.click("Disable")
    expect ann.send(Server.people.list()) fails e and e.kind is :signed_out
  })
}

test "a withdrawn invitation lets nobody in, and leaves no channels to hand a post to"
    with scenarios {
  play(() => {
    (lead, since) = (signed_in("lead"), checkpoint())
    lead.send(Server.people.invite("Ann", "ann@example.com", :editor))
    (ann_id, code) = (id_of(lead, "Ann"), mailed_code("Ann", since))
    lead.send(Server.people.set_channel(ann_id, :social, true))
    expect stored_rows("channels").size == 1

    lead.send(Server.people.withdraw(ann_id))
    expect anonymous().send(Server.reset.set_password(code, "a-password")) fails _
    expect stored_rows("channels").is_empty()
  })
}

test "an editor can't change the team" with scenarios {
  play(() => {
    ((ann, ann_id), (_, bo_id)) = (invited("ann"), invited("bo"))
    for call in [
      Server.people.invite("cy", "cy@example.com", :editor),
      Server.people.set_role(ann_id, :lead),
      Server.people.set_disabled(bo_id, true),
      Server.people.set_channel(ann_id, :social, true),
    ] {
      expect ann.send(call) fails e and e.kind is :forbidden
    }
  })
}

test "a lead can disable another, even the first, but not themselves" with scenarios {
  play(() => {
    ((ann, ann_id), first) = (invited("ann", :lead), signed_in("lead"))
    ann.send(Server.people.set_disabled(id_of(ann, "lead"), true))
    expect first.send(Server.people.list()) fails e and e.kind is :signed_out
    expect ann.send(Server.people.set_disabled(ann_id, true)) fails e and e.kind is :forbidden
  })
}

test "a lead gives and takes channels, and someone who leaves has none" with scenarios, test_tabs {
  play(() => {
    ((ann, ann_id), lead) = (invited("Ann"), signed_in("lead"))
    tab = lead.open_tab("/team")
    for channel in ["Social", "Website", "Newsletter", "Website"] {
      tab.click("Ann edits {channel}")
    }

    expect ann.send(Server.planning.current()).my_channels == [:newsletter, :social]
    expect tab.is_checked("Ann edits Social") and not tab.is_checked("Ann edits Website")

    lead.send(Server.people.set_disabled(ann_id, true))
    expect lead.send(Server.planning.current()).team.all(teammate => teammate.channels.is_empty())
  })
}
