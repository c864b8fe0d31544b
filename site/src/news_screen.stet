// All the news.
import ../../src/account
import ../../src/news
import ../../src/planning
import ./layout { Field, Shell }

view NewsScreen() at "/" in Shell {
  live plan = await Server.planning.current()
  live is_lead = await Server.account.is_lead()

  <main class="flow">
    <h1>"News"</h1>
    <ul class="list">
      for item in @plan.news.values() { <li>{item.title}</li> }
    </ul>
    if @is_lead {
      <form
        on.submit={
          _ = await Server.news.add(form)
          form.reset()
        }
      >
        <Field label="Headline" name="title" required/>
        <button class="primary">"Add news"</button>
      </form>
    }
  </main>
}
