// Upholds or rejects the appeals that a senior has ticked.
import calls
import ../../../src/appeals { Version }
import ../../../src/reports { ShownAppeal }
import ../form_parts { TextArea }

pub view RulingForm(match_id: Text, trainee_id: Text, picked: List<ShownAppeal>, on.ruled) {
  live decision =
    calls.deciding_on(picked.map(it => Version { id: it.id, ruling_count: it.ruling_count }))
  live how_many = picked.size.with_noun("appeal", "appeals")

  <form
    class="ruling"
    on.submit={
      await Server.appeals.rule(match_id, trainee_id, @decision.seen, form)
      form.reset()
      on.ruled()
    }
  >
    <TextArea label="Your reply, which a rejection needs" name="reply" rows="2"/>
    <footer>
      <button name="verdict" value="uphold">"Uphold {@how_many}"</button>
      <button name="verdict" value="reject">"Reject {@how_many}"</button>
    </footer>
  </form>
}
