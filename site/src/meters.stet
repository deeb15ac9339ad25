// Satisfaction by people and by shares, as two bars that each have to get past the halfway mark.
import icons { Icon }
import ../../share/judging { Tally }
import ../../share/percent { percent, thousandths }

// Only a tally that `is_test` gets ticks and crosses.
pub view Meters(tally: Tally, caption: Str, is_final: Bool, is_test: Bool = true) {
  <div class="meters" class.final={is_final}>
    <p class="caption">{caption}</p>
    if tally.judges() == 0 {
      <p class="muted">
        if is_final { "No verdicts" } else { "No verdicts yet" }
      </p>
    } else {
      <Meter
        label="By people"
        yes={tally.yes.people}
        no={tally.no.people}
        passes={if is_test { tally.passes_by_people() } else { none }}
      />
      <Meter
        label="By shares"
        yes={tally.yes.shares}
        no={tally.no.shares}
        passes={if is_test { tally.passes_by_shares() } else { none }}
      />
    }
  </div>
}

view Meter(label: Str, yes: Int, no: Int, passes: Bool?) {
  <div class="meter" class.passes={passes == true}>
    <p>
      <span>"{label} "</span>
      <small>"{yes.with_commas()} of {(yes + no).with_commas()} "</small>
      <strong>{percent(yes, yes + no)}</strong>
      if passes is some(is_over) {
        <span role="img" aria-label={if is_over { "More than half" } else { "Not more than half" }}>
          <Icon name={if is_over { icons.check } else { icons.x }}/>
        </span>
      }
    </p>
    <div class="track">
      <div class="fill" style.width="{F64(thousandths(yes, yes + no)) / 10.0}%"></div>
    </div>
  </div>
}
