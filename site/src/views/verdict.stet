// Says whether the scene fits, and if it doesn't, why not.
import icons { Icon }
import ../search/flaws { Problem }
import ../search/report { Report }
import ../state/analysis

pub view Verdict(report: Report) {
  limits = report.fit.limits
  crowded = report.flaws.count(flaw => flaw.problem is :too_many_colors(_))
  homeless = report.flaws.count(flaw => flaw.problem is :no_palette)
  slotless = report.flaws.count(flaw => flaw.problem is :no_slot)

  <section
    class="verdict"
    class.fits={report.flaws.is_empty()}
    class.stale={not analysis.is_current}
  >
    <h2 role="status">
      <Icon name={if report.flaws.is_empty() { icons.circle_check } else { icons.triangle_alert }}/>
      {headline(report.flaws.size)}
    </h2>
    <SlotMeter needed={report.slots_needed} slots={limits.slots}/>
    if not report.fit.locks.is_empty() { <SlotCounts report={report}/> }
    <ul class="reasons">
      if crowded > 0 {
        <li class="for-color">"{crowded.with_commas()} with more than {limits.colors} colors"</li>
      }
      if homeless > 0 {
        <li class="for-color">
          "{homeless.with_commas()} with colors that no palette has room for"
        </li>
      }
      if slotless > 0 {
        <li class="for-slot">"{slotless.with_commas()} with no slot left"</li>
      }
    </ul>
  </section>
}

fn headline(flaw_count: Int) -> Text {
  match flaw_count {
    0 => "The scene fits"
    1 => "1 tile doesn’t fit"
    else => "{flaw_count.with_commas()} tiles don’t fit"
  }
}

view SlotMeter(needed: Int, slots: Int) {
  whole = max(needed, slots)

  <div class="slot-meter">
    <p>
      <span>"{needed.with_commas()} of {slots.with_noun("slot", "slots")}"</span>
      <span class.for-slot={needed > slots}>
        if needed > slots {
          "{(needed - slots).with_commas()} over"
        } else {
          "{(slots - needed).with_commas()} free"
        }
      </span>
    </p>
    <div class="bar" aria-hidden="true">
      <div class="used" style.width="{100.0 * F64(min(needed, slots)) / F64(whole)}%"></div>
      <div class="over" style.width="{100.0 * F64(whole - slots) / F64(whole)}%"></div>
    </div>
  </div>
}

view SlotCounts(report: Report) {
  locked = report.fit.locks.tileset.tiles.size
  new = report.fit.tileset.tiles.size - locked
  free = report.fit.limits.slots - locked - new

  <p class="slot-counts note">
    "Slots: {locked.with_commas()} locked, {new.with_commas()} new, {free.with_commas()} free"
  </p>
}
