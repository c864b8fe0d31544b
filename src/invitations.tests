import server/scenarios { Checkpoint, TestClient, anonymous, checkpoint, wait }
import ./account { mailed_code, signed_in }
import ./main { play }
import ./people { invited }
import ./reset
import ./roles { Role }

with scenarios

fn address(name: Str) -> Text { "{name.lower_ascii()}@example.com" }

// Returns the code in their link.
fn invite(lead: TestClient, name: Str, role: Role = :editor) -> Text {
  since = checkpoint()
  lead.send(Server.people.invite(name, address(name), role))
  mailed_code(name, since)
}

fn works(code: Str) -> Bool {
  anonymous().post_call(Server.reset.set_password(code, "a-password")).status() == 200
}

// They try every link that they've been sent, ask for a reset, and try again.
fn can_get_in(name: Str, since: Checkpoint) -> Bool {
  try_every_link(name, since)
  wait(11m, jumps: 1)  // Nobody is sent two links in ten minutes.
  anonymous().send(Server.reset.send_link(address(name)))
  try_every_link(name, since)
  anonymous().post_call(Server.account.sign_in(address(name), "a-password")).status() == 200
}

fn try_every_link(name: Str, since: Checkpoint) {
  wait(5s)  // for any mail
  for mail in since.outgoing_calls("MAIL {address(name)}") {
    _ = works(mail.body.lines()[0].cut('#').1 else continue)
  }
}

test "disabling or demoting a lead ends their invitations, until another lead sends one" {
  play(() => {
    (lead, (ann, ann_id), since) = (signed_in("lead"), invited("Ann", :lead), checkpoint())
    (bos_code, cys_code) = (invite(ann, "Bo", each(:editor, :lead)), invite(lead, "Cy"))
    lead.send(
      each(Server.people.set_disabled(ann_id, true), Server.people.set_role(ann_id, :editor))
    )
    expect not works(bos_code) and not can_get_in("Bo", since)
    expect works(cys_code)

    new_code = invite(lead, "Bo")
    expect not works(bos_code) and works(new_code)
    expect signed_in("Bo").send(Server.account.my_name()) == "Bo"
  })
}
