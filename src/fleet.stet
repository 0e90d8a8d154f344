// The whole fleet at a glance.
import fields
import json { Json }
import server/backend { User }
import ./alerts
import ./alerts { SettingWarning }
import ./buoys
import ./buoys { NamedBuoy }
import ./contact
import ./logbook { Logbook }
import ./standing
import ./state { State }
import ./status { Status }
import ./trail { EntryNumber }

// The most pressing comes first.
pub type Condition = gone_back | needs_sending | awaiting_report | confirmed | nothing_wanted

pub data Mark { key setting: Text, status: Status }

pub data BuoySummary {
  key id: Text,
  name: Text,
  location: Text,
  condition: Condition,
  marks: List<Mark>,  // one for each setting
  to_send: Int,
  to_ask_about: Int,
  last_report: Moment?,
  list_number: EntryNumber,
  warnings: List<SettingWarning>,
}

pub BuoySummary is fields.Fields
pub BuoySummary is Json { warnings as "alerts" }  // as the routes have always sent it

pub data Fleet { active: List<BuoySummary>, retired: List<NamedBuoy>, has_settings: Bool }

export query overview(user: User, db: State) -> Fleet {
  Fleet {
    active: buoys.named(user, db).map(buoy => summarize(user, db, buoy.id)),
    retired: buoys.named(user, db, is_retired: true),
    has_settings: db.all_settings(user).size > 0,
  }
}

fn summarize(user: User, db: State, id: Str) -> BuoySummary {
  // The figures count this buoy's own settings, each by its status.
  claim if succeeds {
    result.marks.map(mark => mark.status)
        == standing.all_in(db, Logbook(user, db, id)).map(it => it.status)
      and result.to_send == result.marks.count(
        it => it.status is :other_sent | :differs | :unknown_since_restart | :never_reported
      )
      and result.to_ask_about == result.marks.count(it => it.status is :awaiting_report)
      and (result.condition is :gone_back) == not result.warnings.is_empty()
  }

  buoy = db.buoy(user, id)
  standings = standing.all_in(db, Logbook(user, db, id))
  warnings = alerts.among(standings)
  BuoySummary {
    id,
    name: buoy.name,
    location: buoy.location,
    condition: if warnings.is_empty() {
      condition_of(standings.map(it => it.status))
    } else {
      :gone_back
    },
    marks: standings.map(it => Mark { setting: it.setting.name, status: it.status }),
    to_send: standings.count(it => it.status.next_step() == :send),
    to_ask_about: standings.count(it => it.status.next_step() == :ask_for_report),
    last_report: standings.filter_map(it => it.reported?.at).max(),
    list_number: contact.latest(user, db, id),
    warnings,
  }
}

fn condition_of(statuses: [Status]) -> Condition {
  // A buoy is only called confirmed if something is wanted on it, and all of that is confirmed.
  claim (result is :confirmed)
    == (statuses.has(:confirmed)
      and every status in statuses { status is :confirmed | :nothing_wanted })

  if statuses.any(it => it.next_step() == :send) { return :needs_sending }
  if statuses.any(it => it.next_step() == :ask_for_report) { return :awaiting_report }
  if statuses.has(:confirmed) { :confirmed } else { :nothing_wanted }
}
