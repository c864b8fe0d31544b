// Where a lead adds or edits a piece of news.
import editing { Draft }
import router
import ../../src/news { Details }
import ./layout { Field, Shell }

view AddNews() at "/add-news" in Shell {
  var draft = Draft<Details>.blank()

  <title>"Add news"</title>
  <main class="flow narrow">
    <hgroup>
      <h1>"Add news"</h1><p>"It stays under wraps until the post that you choose reveals it."</p>
    </hgroup>
    <form
      edits={edit @draft}
      key={1}
      on.submit={
        id = await Server.news.add(form)
        form.reset()
        router.replace("/news/{id}")
      }
    >
      <NewsFields draft={edit @draft} on.cancel={router.return_to("/news")}/>
    </form>
  </main>
}

view EditNews(id: Text) at "/news/{id}/edit" in Shell {
  live details = await Server.news.details(id)
  var draft = Draft.of(@details)

  <title>"Edit news"</title>
  <main class="flow narrow">
    <h1>"Edit news"</h1>
    <form
      edits={edit @draft}
      key={id}
      on.submit={
        await Server.news.update(id, form)
        router.return_to("/news/{id}")
      }
    >
      <NewsFields draft={edit @draft} on.cancel={router.return_to("/news/{id}")}/>
    </form>
  </main>
}

view NewsFields(edit draft: Draft<Details>, on.cancel) {
  <Field label="Headline" value={edit @draft.title} required autofocus/>
  <div>
    <label>
      "What editors should know" <textarea rows="4" value={edit @draft.notes}></textarea>
    </label>
  </div>
  <footer>
    <button type="button" class="ghost" on.click={on.cancel()}>"Cancel"</button>
    <button class="primary">"Save news"</button>
  </footer>
}
