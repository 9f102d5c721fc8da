// The last screen: the envelope, and what it's worth.
import browser
import extra/zoomable { Zoomable }
import ./art/cover { Cover }
import ./art/portrait
import ./panels { Reflection }
import ./remarks
import ./rules/appraisal { Appraisal }
import ./rules/keepsake { Keepsake }
import ./saved
import ./session

pub view Ending(kept: Keepsake) {
  // The heading's focus, or the screen before this one, may have scrolled the envelope away.
  task show_the_envelope { Window.scroll("html", 0, 0) }

  mood = kept.face.mood()

  <div class="ending">
    <div class="keepsake">
      <Zoomable label="The finished envelope"><Cover kept={kept}/></Zoomable>
    </div>
    <div class="sheet">
      <p class="kicker">"Delivered after {kept.letter.day} days"</p>
      <div class="likeness">
        <Reflection face={kept.face} expression={portrait.expression_of(mood)}/>
      </div>
      <h1 tabindex="-1" autofocus>"Her Grace is {mood.name}"</h1>
      <q>{remarks.last_word(mood)}</q>
      <Valuation worth={appraisal.appraise(kept.face, kept.visits)}/>
      <button class="primary" on.click={session.start()}>"Post another"</button>
      <button on.click={save_envelope()}>"Save the envelope"</button>
    </div>
  </div>
}

view Valuation(worth: Appraisal) {
  <dl>
    <dt>"Poise of {worth.poise}"</dt>
    <dd>{worth.for_poise().with_commas()}</dd>
    <dt>"{worth.offices_passed.with_noun("office")} without the clerk"</dt>
    <dd>{worth.for_offices()}</dd>
    <dt>{worth.close_shaves.with_noun("close shave")}</dt>
    <dd>{worth.for_daring()}</dd>
    if worth.commissions is some(won) {
      <dt>{won.with_noun("commission")}</dt>
      <dd>{worth.for_commissions().with_commas()}</dd>
    }
    if worth.is_short() {
      <dt>"Insufficiently cancelled ({worth.inked}%)"</dt>
      <dd>{(-worth.taken_off()).with_commas().replace("-", "−")}</dd>
    }
    <dt class="total">"A collector offers"</dt>
    <dd class="total">"{worth.total().with_commas()} crowns"</dd>
  </dl>
  <small class="best">"Your best offer is {saved.best_offer.with_commas()} crowns."</small>
}

fn save_envelope() {
  picture = XMLSerializer().serialize_to_string(document.element("svg#cover"))
  Files.download(Files.from_bytes("dodging-the-postmark.svg", "image/svg+xml", picture))
}
