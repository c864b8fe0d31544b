// What a change to the plan would do, before it's saved.
part of plan

pub fn Plan.with_post(self, post: Post) -> Plan {
  var changed = copy self
  changed.posts[post.id] = post
  changed
}

// As on the server, the former reveal goes on mentioning the news.
pub fn Plan.with_reveal(self, item: News, reveal_id: Text?) -> Plan {
  var changed = copy self
  changed.news[item.id] = News { ..item, reveal_id }
  if @reveal_of(item) is some(former) and not former.mentions.has(item.id) {
    changed.posts[former.id] = Post { ..former, mentions: former.mentions + [item.id] }
  }

  changed
}

// Only a preview can have any, since the server refuses a change that would make one.
pub fn Plan.published_spoilers(self) -> List<Post> {
  @posts_where(post => post.stage is :published and @is_spoiler(post))
}

// The posts that aren't spoilers now, and would be in the changed plan.
pub fn Plan.new_spoilers(self, changed: Plan) -> List<Post> {
  claim every post: Post {
    result.has(post)
      == (changed.posts.values().has(post)
        and changed.is_spoiler_spec(post)
        and @posts.get(post.id) is some(was)
        and not @is_spoiler_spec(was))
  }

  changed.posts_where(post => {
    changed.is_spoiler(post) and @posts.get(post.id) is some(was) and not @is_spoiler(was)
  })
}
