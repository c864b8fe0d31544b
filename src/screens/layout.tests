import test_tabs { css }
import server/scenarios
import ../busy_month { busy_month }
import ../main { play }
import ../office { add_news, add_post, at_the_office, march }

with scenarios, test_tabs

test "every screen fits a phone, even with the longest titles" {
  set_time_limit(120s)
  play(() => {
    team = busy_month()
    news_id = add_news(team.lead, "W".repeat(120))
    post_id = add_post(team.sam, "W".repeat(120), march(2), [news_id])
    tab = team.sam.open_tab("/")
    tab.resize(390, 800)
    for path in [
      "/",
      "/desk",
      "/news",
      "/news/{news_id}",
      "/posts",
      "/posts/{post_id}",
      "/posts/{post_id}/edit",
    ] {
      tab.visit(path)
      expect not tab.overflows_horizontally(css("html"))
    }
  })
}

test "a screen that's gone or isn't theirs says so" {
  at_the_office(team => {
    tab = team.sam.open_tab("/posts/gone")
    expect tab.texts(css("main h1")) == ["That post has been deleted."]
    tab.visit("/team")
    expect tab.texts(css("main h1")) == ["You don't have permission to do that."]
  })
}

test "the links at the top are level, even when My desk has a badge" {
  set_time_limit(120s)
  play(() => {
    tab = busy_month().sam.open_tab("/")
    expect tab.texts(css("nav .badge")) == ["2"]
    for width in [1280, 390] {
      tab.resize(width, 800)
      for part in ["nav a > svg", "nav a > svg + span"] {
        boxes = tab.bounding_boxes(css(part)).map(box => (box.y, box.height))
        expect boxes == List.filled(4, boxes[0])
      }
    }
  })
}
