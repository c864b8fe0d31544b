// Adding and editing a post, with a verdict that follows what's typed.
import editing { Draft }
import icons { Icon }
import router
import time { Date }
import ../../share/plan { Channel, Plan, Post }
import ../../share/schedule { Slot }
import ../../src/planning
import ../../src/posts { Details }
import ./impact { Impact }
import ./layout { Field, Shell }
import ./news_ticks { NewsTicks }
import ./verdict { Verdict }
import ./words

view NewPost(date: Date? = none) at "/new-post" in Shell {
  live plan = await Server.planning.current()
  var draft = Draft<Details>.blank().preset((edit new) => new.date.set(date))

  <title>"New post"</title>
  <main class="flow">
    <h1>"New post"</h1>
    if @plan.my_channels.first() is some(first) {
      <form
        class="full-width"
        edits={edit @draft}
        key={1}
        on.submit={
          id = await Server.posts.add(form)
          form.reset()
          router.replace("/posts/{id}")
        }
      >
        <PostFields
          plan={@plan}
          saved={unsaved_post(first)}
          draft={edit @draft}
          on.cancel={router.return_to("/")}
        >
          <label>
            "Channel"
            <select name="channel">
              for channel in @plan.my_channels {
                <option value={channel.name}>{channel.label}</option>
              }
            </select>
          </label>
        </PostFields>
      </form>
    } else {
      <p class="empty">
        "You have no channel to post to. A lead can give you one on the Team screen."
      </p>
    }
  </main>
}

fn unsaved_post(channel: Channel) -> Post {
  Post {
    id: "",
    title: "",
    channel,
    editor_id: "",
    editor: "",
    is_mine: true,
    date: none,
    mentions: [],
    stage: :draft,
  }
}

view EditPost(id: Text) at "/posts/{id}/edit" in Shell {
  live plan = await Server.planning.current()
  live details = await Server.posts.details(id)
  var draft = Draft.of(@details)

  post = @plan.posts.get(id) else return

  <title>"Edit post"</title>
  <main class="flow">
    <h1>"Edit post"</h1>
    if not post.is_mine {
      <p class="alert warning">"Only {post.editor} can change this post."</p>
    }
    <form
      class="full-width"
      edits={edit @draft}
      key={id}
      on.submit={
        await Server.posts.update(id, form)
        router.return_to("/posts/{id}")
      }
    >
      <PostFields
        plan={@plan}
        saved={post}
        draft={edit @draft}
        on.cancel={router.return_to("/posts/{id}")}
      />
    </form>
  </main>
}

// The children go beside the date and the time.
view PostFields(plan: Plan, saved: Post, edit draft: Draft<Details>, children: view(), on.cancel) {
  live mentions = @draft.mentions.value() else []
  live slot = Slot.of(@draft.date.value(), @draft.time.value())
  live typed = Post { ..saved, mentions: @mentions }.with_slot(@slot)
  live changed = plan.with_post(@typed)
  var last_saved = copy saved.mentions

  // A form takes the whole list as one part. So without this, an editor who had changed one box
  // wouldn't be shown a tick that was saved meanwhile, and "Keep mine" would drop it.
  task follow_saved_ticks {
    restart on saved.mentions

    await next_draw()  // by when a list that they haven't touched has followed by itself
    kept = @mentions.filter(id => saved.mentions.has(id) or not @last_saved.has(id))
    added = saved.mentions.filter(id => not @last_saved.has(id) and not kept.has(id))
    if kept + added != @mentions { @draft.mentions.set(kept + added) }
    @last_saved = saved.mentions
  }

  <div class="with-aside">
    <div class="stack roomy">
      <Field label="Title" value={edit @draft.title} required autofocus/>
      <div class="columns">
        <div>
          <label>
            "Date"
            <input type="date" aria-label="Date" value={edit @draft.date}/>
            <small>"Leave it blank if it isn't settled."</small>
          </label>
        </div>
        <div>
          <label>
            "Time"
            <input type="time" aria-label="Time" value={edit @draft.time} disabled={@slot is none}/>
            <small>"Optional, on the team's clock."</small>
          </label>
          // A browser's own picker may have no way to do this.
          if @typed.time is not none {
            <button type="button" class="link" on.click={@draft.time.set(none)}>
              "Clear the time"
            </button>
          }
        </div>
        <div>children()</div>
      </div>
      <NewsTicks plan={plan} post={@typed} ticks={edit @draft.mentions}/>
      <div><label>"Notes" <textarea rows="4" value={edit @draft.notes}></textarea></label></div>
    </div>
    <aside class="stack sticky">
      <Verdict plan={@changed} post={@typed}>
        if @changed.way_out(@typed) is some(target)
            and (@typed.date is none or @changed.is_spoiler(@typed)) {
          <button
            type="button"
            on.click={
              @draft.date.set(target.date)
              @draft.time.set(target.time)
            }
          >
            "Use {words.slot(target, plan.today())}"
          </button>
        }
        if saved.stage is :ready and @changed.status(@typed) is :spoiler | :undated {
          <p>"Saving this takes off its ready mark."</p>
        }
      </Verdict>
      <Impact plan={plan} changed={@changed} except={saved.id}/>
      <div class="row">
        <button class="primary">"Save post"</button>
        <button type="button" class="ghost" on.click={on.cancel()}>"Cancel"</button>
      </div>
    </aside>
  </div>
}

pub view NewPostButton(plan: Plan) {
  if not plan.my_channels.is_empty() {
    <a class="button primary" href="/new-post"><Icon name={icons.plus}/>"New post"</a>
  }
}
