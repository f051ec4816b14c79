// The forms that propose a project and edit it.
import editing { Draft }
import router
import ../../share/labels
import ../../src/proposals { Details }
import ../../src/requests { Terms }
import ./layout { Field, Shell }

view NewProjectScreen() at "/projects/new" in Shell {
  var draft = Draft<Details>.blank()

  <title>"Propose a project"</title>
  <hgroup>
    <h1>"Propose a project"</h1>
    <p>"Only you and the schedulers will see it until it's approved."</p>
  </hgroup>
  <form
    class="card"
    edits={edit @draft}
    key={1}
    on.submit={
      id = await Server.proposals.propose(form)
      router.push("/projects/{id}/window")
    }
  >
    <DetailFields details={edit @draft}/>
    <button class="primary">"Next: the viewing window"</button>
  </form>
}

view EditProjectScreen(id: Text) at "/projects/{id}/edit" in Shell {
  live saved = await Server.proposals.details(id)
  live terms = await Server.requests.terms(id)
  var draft = Draft.of(@saved)

  <title>"Edit {@saved.target}"</title>
  <h1>"Edit {@saved.target}"</h1>
  <form
    class="card"
    edits={edit @draft}
    key={id}
    on.submit={
      await Server.proposals.revise(id, form)
      router.push("/projects/{id}")
    }
  >
    if @terms.needs_grant { <RequestNote terms={@terms}/> }
    <DetailFields details={edit @draft}/>
    <footer>
      <button type="button" on.click={router.push("/projects/{id}")}>"Cancel"</button>
      <button class="primary">"Save"</button>
    </footer>
  </form>
}

view RequestNote(terms: Terms) {
  <p class="alert">
    "A higher total is only a request, and counts once a scheduler grants it. Your other changes count at once."
    if terms.requested_total is some(requested) {
      " You've asked for {labels.count(requested)}. Raising the total here replaces that request, and lowering it ends the request."
    }
  </p>
}

view DetailFields(edit details: Draft<Details>) {
  <Field label="Title" value={edit @details.title} required/>
  <div class="field-pair">
    <Field label="Target" value={edit @details.target} placeholder="Such as Vela X" required/>
    <Field label="Hours needed in all" type="number" value={edit @details.total} required/>
    <Field
      label="Right ascension (°)"
      value={edit @details.right_ascension}
      placeholder="Optional"
    />
    <Field label="Declination (°)" value={edit @details.declination} placeholder="Optional"/>
  </div>
  <small class="muted">
    "With the target's J2000 position in degrees, the app can work out when it's high enough."
  </small>
  <div>
    <label>
      "Science case"
      <textarea
        rows="5"
        value={edit @details.science_case}
        placeholder="Only you and the schedulers can read this."
      ></textarea>
    </label>
  </div>
}
