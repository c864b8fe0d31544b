// Mails an editor when a new day or someone else's change withdraws a ready mark of theirs, since
// that post may be queued in another tool. The mail has only a link, so it can't leak the news.
import error
import smtp
import server/backend { Tx }
import server/jobs
import server/mail
import ./history { Change }
import ./mail_settings
import ./mail_settings { Mailer }
import ./state { database, State }

// Each job holds an editor's id.
data Alerts {}
Alerts is jobs.Queue { name = "alerts" }

// Queues one mail for each editor, however many of their posts a change has overtaken.
pub fn queue(db: State, edit tx: Tx, changes: [(Text, Change)]) {
  var editor_ids = Set<Text>()
  for (id, change) in changes {
    editor_id = db.posts.get(id)?.editor_id else continue
    if change is :lapsed or (change is :marked(:withdrawn) and editor_id != tx.user_id) {
      editor_ids.add(editor_id)
    }
  }

  for editor_id in editor_ids { Alerts {}.add(edit tx, editor_id, editor_id) }
}

// Runs until the server stops. If mail isn't set up, the alerts are dropped.
pub fn send_queued() {
  Alerts {}.run_calls(database, :one_peer, job => {
    (mailer, site_url) = (mail_settings.mailer(), mail_settings.site_url()) catch _ { return }
    editor = database.members().get(job.value) else return
    if not editor.disabled {
      send(mailer, editor.name, "{site_url}/desk", job.idempotency_key)
    }
  })
}

fn send(mailer: Mailer, to: Str, link: Href, key: Str) {
  address = smtp.Address.parse_international(to) else fail jobs.give_up(error.other("bad address"))
  message = smtp.Mail {
    sender: smtp.Mailbox { name: "", address: mailer.sender },
    to: [smtp.Mailbox { name: "", address }],
    subject: "Hold your post: an announcement has moved",
    text: "A post that you marked ready would now give news away. Please look at your desk before it goes out.\n\n{link}\n",
  }

  jobs.require_sent(mail.try_send_smtp(mailer.relay, key, message))
}
