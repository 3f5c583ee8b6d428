// The screens where a senior sets up a match, and changes its details.
import editing { Draft }
import router
import ../../share/sports { Sport }
import ../../share/terms { Terms }
import ../../src/matches { Details }
import ./form_parts { Field, TextArea }
import ./layout { Shell }

const usual_terms = Terms { sport: :football, from_minute: 0, to_minute: 15, tolerance: 3 }

view NewMatchScreen() at "/matches/new" in Shell {
  var draft = Draft<Details>.blank().preset((edit new) => new.terms.set(usual_terms))

  <title>"New match"</title>
  <hgroup>
    <h1>"New match"</h1>
    <p>"Next you'll enter its reference list. Trainees won't see the match until you open it."</p>
  </hgroup>
  <form
    class="card match-form"
    edits={edit @draft}
    key={1}
    on.submit={
      id = await Server.matches.create(form)
      router.replace("/matches/{id}")
    }
  >
    <MatchFields details={edit @draft} are_terms_fixed={false}/>
    <footer>
      <button class="primary">"Create match"</button>
      <button type="button" on.click={router.push("/")}>"Cancel"</button>
    </footer>
  </form>
}

view EditMatchScreen(id: Text) at "/matches/{id}/edit" in Shell {
  live game = await Server.matches.one(id)
  var draft = Draft.of(@game.details)

  // If another senior opens the match meanwhile, its terms go back to what's now fixed.
  task restore_terms {
    restart on @game.stage

    if @game.stage != :draft { @draft.terms.set(@game.details.terms) }
  }

  <title>"Edit match"</title>
  <h1>"Edit match"</h1>
  <form
    class="card match-form"
    edits={edit @draft}
    key={id}
    on.submit={
      await Server.matches.update(id, form)
      router.push("/matches/{id}")
    }
  >
    <MatchFields details={edit @draft} are_terms_fixed={@game.stage != :draft}/>
    <footer>
      <button class="primary">"Save"</button>
      <button type="button" on.click={router.push("/matches/{id}")}>"Cancel"</button>
    </footer>
  </form>
}

view MatchFields(edit details: Draft<Details>, are_terms_fixed: Bool) {
  <Field
    label="Title"
    value={edit @details.title}
    placeholder="Harbour Town v Eastfield, first half"
    required
  />
  <TextArea
    label="Briefing"
    rows="3"
    placeholder="Where to watch it, and which side to log"
    value={edit @details.briefing}
  />
  <fieldset class="field-grid" disabled={are_terms_fixed}>
    <div>
      <label>
        "Sport"
        <select value={edit @details.terms.sport}>
          for sport in Sport.all { <option value={sport.name}>{sport.label}</option> }
        </select>
      </label>
    </div>
    <Field label="From minute" type="number" value={edit @details.terms.from_minute} required/>
    <Field label="To minute" type="number" value={edit @details.terms.to_minute} required/>
    <Field
      label="Tolerance in seconds"
      type="number"
      value={edit @details.terms.tolerance}
      required
    />
  </fieldset>
  <small class="muted">
    if are_terms_fixed {
      "These are fixed, because the match has been opened."
    } else {
      "An entry can be that many seconds early or late. These four are fixed once you open the match."
    }
  </small>
  <div class="field-grid">
    <Field label="Due date, if any" type="date" value={edit @details.due}/>
  </div>
}
