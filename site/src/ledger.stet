// Shows where all the paint has gone.
import ./studio

pub view Ledger() {
  live poured = studio.machine.card.poured
  live wet = studio.machine.card.wet_units()
  live dry = studio.machine.card.film.dry_total
  live flung = studio.machine.card.flung

  <section class="ledger" aria-label="Units of paint">
    <div class="bar" aria-hidden="true">
      <div class="wet" style.width="{percent(@wet, @poured)}%"></div>
      <div class="dry" style.width="{percent(@dry, @poured)}%"></div>
      <div class="flung" style.width="{percent(@flung, @poured)}%"></div>
    </div>
    <dl>
      <div class="wet"><dt>"Wet"</dt><dd>{@wet.with_commas()}</dd></div>
      <div class="dry"><dt>"Dry"</dt><dd>{@dry.with_commas()}</dd></div>
      <div class="flung"><dt>"Flung off"</dt><dd>{@flung.with_commas()}</dd></div>
      <div class="poured"><dt>"Poured"</dt><dd>{@poured.with_commas()}</dd></div>
    </dl>
  </section>
}

fn percent(part: Int, whole: Int) -> F64 { 100.0 * F64(part) / F64(max(whole, 1)) }
