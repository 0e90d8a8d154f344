// Who may do what. Anyone who is signed in may see the whole fleet.
part of state

// To plan is to choose wanted values, and to look after the lists of buoys and settings. To record
// is to log a send, a report or a restart, and to mark is to say that a return was looked into.
pub type Job = plan | record | mark | manage_people

pub Job is Json { mark as "review" }  // as the routes have always sent it

table may(role: Role, job: Job) -> Bool {
  :admin    | _                => true
  :engineer | :plan or :mark   => true
  :operator | :record or :mark => true
  _         | _                => false
}

table refusal(job: Job) -> Str {
  :plan          => "Only an engineer can change the buoys, the settings or what is wanted."
  :record        => "Only an operator can record or strike out a send, a report or a restart."
  :mark          => "Only an engineer or an operator can mark this as looked into."
  :manage_people => "Only an admin can manage people."
}

// The page asks for this, so that it offers only what the server would allow.
pub fn jobs_of(user: User) -> List<Job> {
  Job.all.filter(job => may(roles.with_rank(user.role), job))
}

// Each mutation begins with this. The proofs of `State.rules` fail for one that doesn't.
pub fn permit(tx: Tx, job: Job) {
  if not may(roles.with_rank(tx.role), job) { fail calls.forbidden(refusal(job)) }
}
