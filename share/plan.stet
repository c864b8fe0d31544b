// The whole publishing plan, as the server sends it to the page.
import time { Date }

pub table Channel | label: Str {
  newsletter      | "Newsletter"
  website         | "Website"
  social          | "Social"
}

pub data Teammate { key id: Text, name: Text, channels: List<Channel> }

pub data News { key id: Text, title: Text }

pub data Plan {
  today: Date,
  is_lead: Bool = false,
  my_channels: List<Channel> = [],
  team: List<Teammate> = [],
  news: Map<Text, News> = Map(),
}
