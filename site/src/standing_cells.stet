// The cells that show where a setting stands, for any table of them.
import icons { Icon }
import ../../share/dates
import ../../src/catalog { SettingInfo }
import ../../src/standing { Standing }
import ../../src/status { Status }
import ../../src/trail { Fact }
import ./words

// Draws the column "wanted", "sent", "reported" or "status".
pub view StandingCell(standing: Standing, field: Str) {
  match field {
    "wanted" => <WantedCell standing={standing}/>
    "sent" => <FactCell fact={standing.sent} standing={standing}/>
    "reported" => <FactCell fact={standing.reported} standing={standing}/>
    else => <div class="two-lines">
      <StatusBadge status={standing.status}/>
      <small>{words.explanation(standing)}</small>
    </div>
  }
}

pub view SettingName(setting: SettingInfo) {
  <div class="two-lines">
    <strong>{setting.name}</strong><small class="code">{setting.code}</small>
  </div>
}

view WantedCell(standing: Standing) {
  if standing.wanted is some(wish) {
    <div class="two-lines">
      <span class="value">{words.with_unit(wish.value, standing.setting.unit)}</span>
      <small>"{wish.author}, {dates.day(wish.at)}"</small>
    </div>
  } else {
    <span class="muted">"—"</span>
  }
}

view FactCell(fact: Fact?, standing: Standing) {
  if fact is some(known) {
    is_unwanted = standing.wanted is some(wish) and wish.value != known.value
    <div class="two-lines">
      <span class="value" class.unwanted={is_unwanted}>
        {words.with_unit(known.value, standing.setting.unit)}
      </span>
      <small>{dates.day_and_time(known.at)}</small>
    </div>
  } else {
    <span class="muted">"—"</span>
  }
}

pub view StatusBadge(status: Status) {
  <span class="badge is-{status.name}">
    <StatusIcon status={status}/>{words.status_label(status)}
  </span>
}

// Each status has its own shape, so that none is told by color alone.
pub view StatusIcon(status: Status) {
  match status {
    :confirmed => <Icon name={icons.check}/>
    :awaiting_report => <Icon name={icons.hourglass}/>
    :other_sent => <Icon name={icons.shuffle}/>
    :differs => <Icon name={icons.equal_not}/>
    :unknown_since_restart => <Icon name={icons.power}/>
    :never_reported => <Icon name={icons.circle_dashed}/>
    :nothing_wanted => <Icon name={icons.minus}/>
  }
}
