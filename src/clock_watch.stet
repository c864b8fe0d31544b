// Withdraws the ready marks that the clock makes unsafe, whether or not anyone is signed in.
import server/backend { Tx }
import server/jobs
import ./embargo { keeps_mark_unless_unsafe, withdrawn_if_unsafe }
import ./state { database, State }

// Runs until the server stops. Each look is saved, which brings open pages up to date too. It's
// saved under the job's name, which is from before posts had times.
pub fn keep_watch() { jobs.every(database, "midnight", 1m, catch_up) }

fn catch_up(edit db: State, edit tx: Tx) {
  spec present = (old db).present((old tx).now)

  // The clock takes the mark from each ready post that's unsafe, and does nothing else.
  claim identical(db, State { ..old db, posts: db.posts })
  claim every id: Text {
    db.posts.row(id) == withdrawn_if_unsafe(old db, id, (old db).posts.row(id), present)
  }

  // A post that loses its mark is still unsafe afterward, which is what State.rules looks at.
  claim every id: Text { keeps_mark_unless_unsafe(old db, db, id, present) }

  embargo.withdraw_unsafe_marks(edit db, db.present(tx.now))
}
