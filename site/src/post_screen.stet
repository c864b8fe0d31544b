// One post: whether it's safe, the news in it, and what has happened to it.
import icons { Icon }
import ../../share/plan { Plan, Post }
import ../../src/history
import ../../src/planning
import ../../src/posts
import ./layout { Shell }
import ./next_step { NextStep }
import ./parts { ChannelMark, NewsRow, PostList, StatusBadge }
import ./post_history { PostHistory }
import ./post_menu { PostMenu }
import ./verdict { Verdict }
import ./words

view PostScreen(id: Text) at "/posts/{id}" in Shell {
  live plan = await Server.planning.current()
  live details = await Server.posts.details(id)
  live entries = await Server.history.of_post(id)

  post = @plan.posts.get(id) else return

  <title>{post.title}</title>
  <main class="flow">
    <header>
      <hgroup>
        <h1>{post.title}</h1>
        <p class="row">
          <ChannelMark channel={post.channel}/>
          {words.byline(post, @plan.today())}
          <StatusBadge status={@plan.status(post)}/>
        </p>
      </hgroup>
      if post.is_mine_to_change() {
        <a class="button" href="/posts/{id}/edit"><Icon name={icons.pencil}/>"Edit"</a>
      }
      <PostMenu plan={@plan} post={post}/>
    </header>
    <div class="with-aside">
      <div class="stack roomy">
        if post.stage is not :published {
          <Verdict plan={@plan} post={post}>
            <NextStep plan={@plan} post={post} look="primary"/>
          </Verdict>
        }
        <RevealedNews plan={@plan} post={post}/>
        <MentionedNews plan={@plan} post={post}/>
        if not @details.notes.is_blank() {
          <div class="stack tight"><h2>"Notes"</h2><p class="notes">{@details.notes}</p></div>
        }
      </div>
      <PostHistory entries={@entries} today={@plan.today()}/>
    </div>
  </main>
}

view RevealedNews(plan: Plan, post: Post) {
  for item in plan.revealed_by(post.id) {
    followers = plan.mentions_of(item)
    <div class="stack tight">
      <h2>"Reveals " <a href="/news/{item.id}">{item.title}</a></h2>
      if followers.is_empty() {
        <p class="muted">"No other post mentions it."</p>
      } else {
        <p class="muted">"These posts mention it, so they have to come after this one."</p>
        <PostList plan={plan} posts={followers}/>
      }
    </div>
  }
}

view MentionedNews(plan: Plan, post: Post) {
  live waits = plan.waits(post)

  <div class="stack tight">
    <h2>"Mentions"</h2>
    if @waits.is_empty() {
      <p class="muted">"It doesn't mention any other post's news."</p>
    } else {
      <ul class="list mentioned">
        for wait in @waits key wait.news.id { <NewsRow plan={plan} item={wait.news}/> }
      </ul>
    }
  </div>
}
