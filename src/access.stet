// Who may see and do what. The fleet's tables are private, so queries and mutations get at their
// rows through these functions. Reading takes a `User`, which only signing in provides.
part of state

// To plan is to choose wanted values, and to look after the lists of buoys and settings. To record
// is to log a send or a report, and to review is to mark a return to an older value as looked into.
pub type Job = plan | record | review | manage_people

table may(role: Role, job: Job) -> Bool {
  :admin    | _                  => true
  :engineer | :plan or :review   => true
  :operator | :record or :review => true
  _         | _                  => false
}

table refusal(job: Job) -> Str {
  :plan          => "Only an engineer can change the buoys, the settings or what is wanted."
  :record        => "Only an operator can record or strike out a send or a report."
  :review        => "Only an engineer or an operator can mark this as looked into."
  :manage_people => "Only an admin can manage people."
}

// The page asks for this, so that it offers only what the server would allow.
pub fn jobs_of(user: User) -> List<Job> {
  Job.all.filter(job => may(roles.with_rank(user.role), job))
}

// Each mutation begins with this. The proofs of `State.rules` fail for one that doesn't.
pub fn permit(tx: Tx, job: Job) {
  if not may(roles.with_rank(tx.role), job) { fail calls.forbidden(refusal(job)) }
}

// ## Buoys

pub fn State.all_buoys(self, _reader: User) -> Map<Text, Buoy> { @buoys.all().to_map() }

pub fn State.put_buoy(edit self, id: Str, take buoy: Buoy) {
  if @buoys.find(it => it.name, unicode.name_key(buoy.name)) is some((other, _)) and other != id {
    fail calls.invalid("There's already a buoy with that name.", field: "name")
  }

  @buoys.put(id, buoy)
}

// ## Settings

// They're in the order that they were added.
pub fn State.all_settings(self, _reader: User) -> Map<Text, Setting> { @settings.all().to_map() }

pub fn State.setting(self, _reader: User, id: Str) -> Setting {
  @settings.get(id) else fail calls.not_found("There's no such setting. It may have been deleted.")
}

pub fn State.put_setting(edit self, id: Str, take setting: Setting) {
  if @settings.find(it => it.name, unicode.name_key(setting.name)) is some((other, _))
      and other != id {
    fail calls.invalid("Another setting has that name.", field: "name")
  }

  if @settings.find(it => it.code, setting.code.lower_ascii()) is some((other, _)) and other != id {
    fail calls.invalid("Another setting has that name on the buoy.", field: "code")
  }

  @settings.put(id, setting)
}

pub fn State.remove_setting(edit self, id: Str) { @settings.remove(id) }
