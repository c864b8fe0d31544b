// The less usual things that can be done with a post.
import calls
import icons { Icon }
import router
import widgets/dialog
import widgets/menus
import ../../share/plan { Channel, Plan, Post }
import ../../src/marks
import ../../src/posts

pub view PostMenu(plan: Plan, post: Post) {
  live decision = calls.deciding_on(plan.facts_about(post))
  live substitutes = plan.team.filter(teammate => {
    plan.is_lead and teammate.id != post.editor_id and teammate.channels.has(post.channel)
  })

  // Each choice makes a copy, even if the one before hasn't been answered.
  action copy_to(channel: Channel) {
    queue if running

    id = await Server.posts.copy_to(post.id, channel)
    router.push("/posts/{id}")
  }

  action delete() {
    skip if running

    if await dialog.confirm("Delete “{post.title}”?", accept: "Delete", is_destructive: true) {
      await Server.posts.delete(@decision.seen)
      router.replace("/")
    }
  }

  if not post.is_mine and @substitutes.is_empty() and plan.my_channels.is_empty() { return }
  <menus.Menu class="icon" aria-label="More">
    view label() { <Icon name={icons.ellipsis}/> }
    for channel in plan.my_channels {
      <menus.MenuItem on.click={copy_to(channel)}>"Copy to {channel.label}"</menus.MenuItem>
    }
    if post.is_mine and post.stage.is_cleared() {
      <menus.MenuItem on.click={Server.marks.back_to_draft(@decision.seen)}>
        "Back to draft"
      </menus.MenuItem>
    }
    for teammate in @substitutes {
      <menus.MenuItem on.click={Server.posts.hand_over(@decision.seen, teammate.id)}>
        "Hand over to {teammate.name}"
      </menus.MenuItem>
    }
    if post.is_mine_to_change() {
      <menus.MenuItem on.click={delete()}>"Delete post"</menus.MenuItem>
    }
  </menus.Menu>
}
