// Every post beside its earliest safe date, to search, sort and filter.
import fields
import time { Date }
import extra/data_table { DataTable }
import ../../share/plan { Plan, Post }
import ../../src/planning
import ./layout { Shell }
import ./parts { StatusBadge }
import ./post_form { NewPostButton }
import ./words

pub data Line {
  id: Text,
  title: Text,
  // The column sorts by this, and a day's rows are already in the order of their times.
  date: Date?,
  written_date: Text,
  earliest: Text,
  status: Text,
  risk: Text?,  // This is kept apart, so that the filter's "Ready" has every ready post.
  channel: Text,
  editor: Text,
  reveals: Text,
}

pub Line is fields.Fields

fn line_for(plan: Plan, post: Post) -> Line {
  Line {
    id: post.id,
    title: post.title,
    date: post.date,
    written_date: words.slot(post.slot(), plan.today()),
    earliest: words.earliest(plan.earliest(post), plan.today()),
    status: plan.status(post).label,
    risk: if plan.is_at_risk(post) { "but at risk" } else { none },
    channel: post.channel.label,
    editor: post.editor,
    reveals: plan.revealed_by(post.id).map(item => item.title).join(", "),
  }
}

fn posts_to_show(plan: Plan, with_published: Bool) -> List<Post> {
  plan.posts_where(post => with_published or post.stage is not :published)
}

view PostsScreen(edit published: Bool = false) at "/posts" in Shell {
  live plan = await Server.planning.current()
  live posts = posts_to_show(@plan, @published)
  live columns = [
    data_table.column("title", "Post", cell_class: "wrap"),
    data_table.column("date", "Date", also_shows: ["written_date"]),
    data_table.column("earliest", "Earliest safe date", sortable: false),
    data_table.column("status", "Status", filter: true, also_shows: ["risk"]),
    data_table.column("channel", "Channel", filter: true),
    data_table.column("editor", "Editor", filter: true),
    data_table.column("reveals", "Reveals", cell_class: "wrap"),
  ]
  live table = data_table.table(
    @posts.map(post => line_for(@plan, post)),
    line => line.id,
    @columns,
    default_sort: "date",
  )

  <title>"Posts"</title>
  <main class="flow">
    <header>
      <hgroup>
        <h1>"Posts"</h1><p>"Each one beside the first day that it can safely go out."</p>
      </hgroup>
      <NewPostButton plan={@plan}/>
    </header>
    <DataTable table={@table} label="Posts" empty="No posts are coming up.">
      view filters() {
        <label><input type="checkbox" checked={edit @published}/>"Include published"</label>
      }
      view cell(line, field) {
        match field {
          "title" => <a class="row-link title" href="/posts/{line.id}">{line.title}</a>
          "date" => "{line.written_date}"
          "status" => {
            if @plan.posts.get(line.id) is some(post) {
              <StatusBadge status={@plan.status(post)} is_at_risk={line.risk is not none}/>
            }
          }
          else => "{@table.cell_text(line, field)}"
        }
      }
    </DataTable>
  </main>
}
