// Finds posts and news in a plan, and puts them in order.
part of plan

// ## Posts

// Returns the posts that match in the order that they go out, and then those with no date.
pub fn Plan.posts_where(self, matches: fn(Post) -> Bool) -> List<Post> {
  claim is_permutation(result, @posts.values().filter(post => matches(post)))

  var found = List<Post>()
  for _, post in @posts {
    if matches(post) { found.push(post) }
  }

  found.sort_by(post => schedule.order(post.slot()))
  found
}

// The posts that mention a piece of news, apart from its reveal.
pub fn Plan.mentions_of(self, item: News) -> List<Post> {
  @posts_where(post => post.mentions.has(item.id) and item.reveal_id != post.id)
}

pub fn Plan.reveal_of(self, item: News) -> Post? { @posts.get(try item.reveal_id) }

pub fn Plan.facts_about(self, post: Post) -> PostFacts {
  PostFacts { post, reveals: @revealed_by(post.id).map(item => item.id) }
}

// ## News

pub fn Plan.revealed_by(self, post_id: Str) -> List<News> {
  var found = List<News>()
  for _, item in @news {
    if item.reveal_id == post_id { found.push(item) }
  }

  found
}

pub fn Plan.is_out(self, item: News) -> Bool { @reveal_of(item)?.stage == :published }

// The soonest comes first, and those with no date last.
pub fn Plan.upcoming_news(self) -> List<News> { @news_by_date().filter(item => not @is_out(item)) }

// The latest comes first.
pub fn Plan.news_that_is_out(self) -> List<News> {
  @news_by_date().filter(item => @is_out(item)).reversed()
}

fn Plan.news_by_date(self) -> List<News> {
  @news.values().sorted_by(item => schedule.order(@reveal_of(item)?.slot()))
}
