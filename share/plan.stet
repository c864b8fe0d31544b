// The whole publishing plan, as the server sends it to the page.

pub data News { key id: Text, title: Text }

pub data Plan { news: Map<Text, News> }
