// Mails people about what they may have to act on, such as a spoiler that's already queued in
// another tool. A mail has only fixed words and a link, so it can't leak the news.
import error
import json { Json }
import logging
import smtp
import server/backend { Tx }
import server/jobs
import server/mail
import server/members { Member }
import ./embargo
import ./history { Change }
import ./mail_settings { Mailer }
import ./roles
import ./state { database, Post, State }

table Kind               | subject: Str {
  mark_withdrawn         | "Hold your post: it would give news away"
  leavers_mark_withdrawn | "Hold a post: its editor can't be told"
  made_reveal            | "Your post now reveals news"
  handed_over            | "A post has been handed over"
  reveal_late            | "Your reveal is late: mark it published or move it"
}

table Kind.text(self) -> Str {
  :mark_withdrawn         => "A post that you marked ready would now give news away. Please look at your desk before it goes out."
  :leavers_mark_withdrawn => "A post has lost its ready mark, and its editor is disabled or can't sign in. Please look at your desk before it goes out."
  :made_reveal            => "A lead has chosen a post of yours as the reveal of a piece of news. Other posts may now be waiting for it."
  :handed_over            => "A lead has handed a post over, either from you or to you. Your desk has the ones that are now yours."
  :reveal_late            => "A post of yours that reveals news should have gone out, so a post that follows it has lost its ready mark. Please mark yours published if it's out, or move it."
}

data Alert { user_id: Text, kind: Kind }
Alert is Json { is_saved = true }

data Alerts {}

Alerts is jobs.Queue {
  name = "alerts"
  Value = Alert

  // A job from when there was only one kind holds just an editor's id.
  fn read(saved: jobs.SavedJson) -> Alert {
    if saved.text().starts_with("\{") { return saved.read<Alert>() }
    Alert { user_id: saved.text(), kind: :mark_withdrawn }
  }
}

// ## Who is told of what

// Queues at most one mail of each kind for each person, however many posts have changed.
pub fn queue(before: State, after: State, edit tx: Tx, changes: [(Text, Change)]) {
  present = before.present(tx.now)
  var alerts = Set<Alert>()
  for (id, change) in changes {
    (some(was), some(became)) = (before.posts.get(id), after.posts.get(id)) else continue
    called_for: List<Alert> = match change {
      :marked(:withdrawn) => except_to_its_maker(tx, about_lost_mark(after, tx, became))
      :made_reveal => except_to_its_maker(tx, to_each([became.editor_id], :made_reveal))
      :handed_to(_) =>
        except_to_its_maker(tx, to_each([was.editor_id, became.editor_id], :handed_over))
      // This is the clock's doing, even if it comes with someone's change, so they're told too.
      :lapsed => {
        at_fault = embargo.reveals_holding_up(before, id, was, present).map(it => it.editor_id)
        about_lost_mark(after, tx, became) + to_each(at_fault, :reveal_late)
      }
      else => continue
    }

    for alert in called_for { alerts.add(alert) }
  }

  for alert in alerts {
    if is_shut_out(after, tx.members.get(alert.user_id)) { continue }
    Alerts {}.add(edit tx, alert.user_id, alert)
  }
}

fn to_each(user_ids: [Text], kind: Kind) -> List<Alert> {
  user_ids.map(user_id => Alert { user_id, kind })
}

// If its editor can't hold the post, the leads have to.
fn about_lost_mark(db: State, tx: Tx, post: Post) -> List<Alert> {
  if is_shut_out(db, tx.members.get(post.editor_id)) {
    to_each(lead_ids(tx), :leavers_mark_withdrawn)
  } else {
    to_each([post.editor_id], :mark_withdrawn)
  }
}

// Whoever made a change knows of it already.
fn except_to_its_maker(tx: Tx, alerts: [Alert]) -> List<Alert> {
  alerts.filter(alert => alert.user_id != tx.user_id)
}

fn lead_ids(tx: Tx) -> List<Text> {
  tx.members.list().items.filter(member => roles.is_lead(member.role)).map(member => member.id)
}

fn is_shut_out(db: State, account: Member?) -> Bool {
  member = account else return true
  member.disabled or db.has_ended_invitation(member.id)
}

// ## Sending

// Runs until the server stops. If mail isn't set up, the alerts stay queued for a later start.
pub fn send_queued() {
  mailer = mail_settings.mailer() catch e {
    logging.warn("mails about posts will wait for a start with working settings: {e}")
    return
  }

  // A relay that's missing its login may refuse a mail just as it would for a bad address.
  options = jobs.Options { give_up: :not_ever }
  Alerts {}.run_calls(database, :one_peer, options: options, job => {
    member = database.members().get(job.value.user_id) else return
    if not is_shut_out(database.state(), member) {
      send(mailer, member.name, job.value.kind, job.idempotency_key)
    }
  })
}

fn send(mailer: Mailer, to: Str, kind: Kind, key: Str) {
  // This is the one mail that's given up. A relay's refusal may end once a setting is mended, but
  // no setting can mend an address that can't be written in a mail, and a member's never changes.
  address = smtp.Address.parse_international(to) else fail jobs.give_up(error.other("bad address"))
  link: Href = "{mailer.site_url}/desk"
  message = smtp.Mail {
    sender: smtp.Mailbox { name: "", address: mailer.sender },
    to: [smtp.Mailbox { name: "", address }],
    subject: kind.subject,
    text: "{kind.text()}\n\n{link}\n",
  }

  jobs.require_sent(mail.try_send_smtp(mailer.relay, key, message))
}
