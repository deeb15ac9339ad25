// Satisfaction by people and by shares, as two bars that each have to get past the halfway mark.
import icons { Icon }
import ../../share/judging { Tally }
import ../../share/percent { percent, thousandths }

pub view Meters(tally: Tally, caption: Str, is_final: Bool) {
  <div class="meters" class.final={is_final}>
    <p class="caption">{caption}</p>
    if tally.judges() == 0 {
      <p class="muted">
        if is_final { "No verdicts" } else { "No verdicts yet" }
      </p>
    } else {
      <Meter
        label="By people"
        yes={tally.yes.people}
        no={tally.no.people}
        passes={tally.passes_by_people()}
      />
      <Meter
        label="By shares"
        yes={tally.yes.shares}
        no={tally.no.shares}
        passes={tally.passes_by_shares()}
      />
    }
  </div>
}

view Meter(label: Str, yes: Int, no: Int, passes: Bool) {
  <div class="meter" class.passes={passes}>
    <p>
      <span>"{label} "</span>
      <small>"{yes.with_commas()} of {(yes + no).with_commas()} "</small>
      <strong>{percent(yes, yes + no)}</strong>
      <span role="img" aria-label={if passes { "More than half" } else { "Not more than half" }}>
        <Icon name={if passes { icons.check } else { icons.x }}/>
      </span>
    </p>
    <div class="track">
      <div class="fill" style.width="{F64(thousandths(yes, yes + no)) / 10.0}%"></div>
    </div>
  </div>
}
