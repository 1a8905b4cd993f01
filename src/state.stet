// What the server saves. Rows are held in memory, and each change is synced to a log on disk before
// the reply is sent. state_rules.stet has the rules that a change has to pass.
part state_rules

import time { Date }
import server/members
import server/private_rows { Private }
import server/saved_state
import server/store
import ../share/answer { Answer }
import ../share/cadence { Cadence }
import ../share/dates { Dates }
import ../share/diary { Booking }
import ../share/stage { Stage }
import ../share/weekday { Weekday }
import ./naming
import ./roles
import ./roles { Role }

// A form shows the message that follows each `where`.
pub type UserName = Text
  where not it.is_blank() and it.char_count() <= 100, "Enter a name of up to 100 characters."

pub type DutyName = Text
  where not it.is_blank() and it.char_count() <= 80, "Name the duty, in up to 80 characters."

pub type Description = Text where it.char_count() <= 600, "Keep it to 600 characters."
pub type Needed = Int where 1 <= it <= 99, "Choose a number from 1 to 99."

// What a lead says about a duty. `needed` is how many capable people it takes.
pub data DutyDetails {
  name: DutyName,
  cadence: Cadence = :weekly,
  needed: Needed = 2,
  description: Description = "",
}

// A duty is retired and never deleted, since deleting it would remove other people's ratings.
pub data SavedDuty { details: DutyDetails, is_retired: Bool = false }

pub data DutyIndexes { name: store.Index<Text> }

pub DutyIndexes is store.Indexes<Text, SavedDuty> {
  fn add_keys(edit self, _id: Text, duty: SavedDuty) {
    // A rule keeps these apart. `add_unique` would stop the server from starting on older data.
    @name.add(naming.key_of(duty.details.name))
  }
}

// A pairing is finished if `is_finished` is set, or if its learner can do the duty alone now. Older
// data has only the rating to show it, so the field is also set when such a rating is replaced.
pub data Pairing { teacher_id: Text, started_at: Moment, is_finished: Bool = false }

pub data SavedLeave { dates: Dates }

pub type WorkingDays = List<Weekday> where not it.is_empty(), "Choose at least one working day."

// `time_zone` is a name in the tz database.
pub data Calendar {
  working_days: WorkingDays = [:monday, :tuesday, :wednesday, :thursday, :friday],
  time_zone: Text = "UTC",
}

pub data Settings { calendar: Calendar = Calendar {} }

pub type State {
  // By user id. Show these to others, and not email addresses.
  pub names: store.Table<Text, UserName> = store.Table(),

  // When each disabled account was disabled, by user id. A query that reads the State can't see the
  // accounts themselves, so people.set_disabled changes both at once.
  pub departures: store.Table<Text, Moment> = store.Table(),

  // The id of each pending invitation's sender, by the id of the person who is invited. One that's
  // older than this table has no row.
  pub senders: store.Table<Text, Text> = store.Table(),

  pub duties: store.Table<Text, SavedDuty, store.InMemory, DutyIndexes> = store.Table(),  // by id

  pub settings: Settings = Settings {},

  // The next three are private, since even a key shows that someone has answered, asked to learn or
  // booked leave. main.stet lists the code that may call the methods that read them.

  // By the ids of the duty and the person.
  answers: store.Table<(Text, Text), Private<Answer>> = store.Table(),

  // By the ids of the duty and the learner.
  pairings: store.Table<(Text, Text), Pairing> = store.Table(),

  // By the ids of the person and the booking.
  leave: store.Table<(Text, Text), SavedLeave> = store.Table(),
}

pub State is store.Tables

// They're in the team, haven't left it and aren't away.
pub spec fn State.is_present(self, id: Str, away: [Text]) -> Bool {
  @names.row(id) is not none and @departures.row(id) is none and not away.has(id)
}

pub spec fn State.counts_as_cover(self, duty_id: Str, id: Str, away: [Text]) -> Bool {
  @is_present(id, away) and @saved_answer(duty_id, id).level is some(:alone | :teach)
}

pub spec fn State.is_current_duty(self, id: Str) -> Bool {
  @duties.row(id) is some(duty) and not duty.is_retired
}

// Whether anyone in the team has this name, apart from `own_id`.
pub fn State.is_name_taken(self, name: Str, own_id: Str) -> Bool {
  wanted = naming.key_of(name)
  @names.all().to_list().any(((id, other)) => {
    id != own_id and not @departures.has(id) and naming.key_of(other) == wanted
  })
}

// What a person last saved for a duty. The claims about what's shown are all in terms of this.
pub spec fn State.saved_answer(self, duty_id: Str, person_id: Str) -> Answer {
  stored = @answers.row((duty_id, person_id))
    else return Answer { level: none, wants_to_learn: false }
  stored.read(private_rows.read_as(person_id)) else Answer { level: none, wants_to_learn: false }
}

// Returns all of a person's answer. A claim in main.stet limits who may call this, so a query has
// to go through access.stet.
pub fn State.whole_answer(self, duty_id: Str, person_id: Str) -> Answer {
  claim result == @saved_answer(duty_id, person_id)
  claim if not @answers.has((duty_id, person_id)) {
    result.level is none and not result.wants_to_learn
  }

  stored = @answers.get((duty_id, person_id)) else return Answer {}
  stored.read(private_rows.read_as(person_id)) else panic("an answer is under its owner's id")
}

pub fn State.save_answer(edit self, duty_id: Str, person_id: Str, given: Answer) {
  @answers.put((duty_id, person_id), Private(person_id, given))
}

pub spec fn State.saved_pairing(self, duty_id: Str, learner_id: Str) -> Pairing? {
  @pairings.row((duty_id, learner_id))
}

pub spec fn State.has_finished(self, duty_id: Str, learner_id: Str) -> Bool {
  pairing = @saved_pairing(duty_id, learner_id) else return false
  pairing.is_finished or @saved_answer(duty_id, learner_id).level is some(:alone | :teach)
}

// It has never been finished, neither person has left, the learner still wants to learn it, and the
// teacher can still teach it.
pub spec fn State.is_under_way(self, duty_id: Str, learner_id: Str) -> Bool {
  pairing = @saved_pairing(duty_id, learner_id) else return false
  not pairing.is_finished
    and @departures.row(learner_id) is none
    and @departures.row(pairing.teacher_id) is none
    and @saved_answer(duty_id, learner_id)
      is Answer { level: none | some(:unfamiliar | :with_help), wants_to_learn: true }
    and @saved_answer(duty_id, pairing.teacher_id).level is some(:teach)
}

// What a lead takes each stage of a pairing to mean.
pub spec fn State.is_at_stage(self, duty_id: Str, learner_id: Str, stage: Stage) -> Bool {
  (learner, has_left) =
    (@saved_answer(duty_id, learner_id), @departures.row(learner_id) is not none)
  is_able = learner.level is some(:alone | :teach)
  is_over = has_left or is_able or @has_finished(duty_id, learner_id)
  match stage {
    :under_way => @is_under_way(duty_id, learner_id)
    :learned => is_able and not has_left
    :needs_refresher => @has_finished(duty_id, learner_id) and not (is_able or has_left)
    :learner_stopped => has_left or not (is_over or learner.wants_to_learn)
    :needs_teacher => learner.wants_to_learn and not (is_over or @is_under_way(duty_id, learner_id))
  }
}

pub fn State.pairing(self, duty_id: Str, learner_id: Str) -> Pairing? {
  @pairings.get((duty_id, learner_id))
}

pub fn State.paired_learners(self, duty_id: Str) -> List<Text> {
  claim every id: Text { result.has(id) == (@saved_pairing(duty_id, id) is not none) }
  claim every i in 0..result.size {
    every j in 0..i { result[j] < result[i] }
  }

  @pairings.all().under(duty_id).keys().map(key => key.1)
}

pub fn State.save_pairing(edit self, duty_id: Str, learner_id: Str, pairing: Pairing) {
  @pairings.put((duty_id, learner_id), pairing)
}

pub fn State.finish_any_pairing(edit self, duty_id: Str, learner_id: Str) {
  _ = @pairings.update((duty_id, learner_id), pairing => { pairing.is_finished = true })
}

pub fn State.remove_pairing(edit self, duty_id: Str, learner_id: Str) {
  @pairings.remove((duty_id, learner_id))
}

pub spec fn State.saved_leave(self, person_id: Str, id: Str) -> Dates? {
  @leave.row((person_id, id))?.dates
}

pub spec fn State.is_on_leave(self, person_id: Str, day: Date) -> Bool {
  @is_present(person_id, []) and any id: Text {
    @saved_leave(person_id, id) is some(dates) and dates.first <= day and day <= dates.last
  }
}

pub spec fn State.are_the_bookings(self, shown: [Booking], person_id: Str) -> Bool {
  every it in shown {
    it.person_id == person_id and @saved_leave(person_id, it.id) == some(it.dates)
  }
    and every id: Text {
      if @saved_leave(person_id, id) is not none { shown.any(it => it.id == id) }
    }
}

// Returns all of a person's leave, even if it's over.
pub fn State.bookings(self, person_id: Str) -> List<Booking> {
  claim @are_the_bookings(result, person_id)

  @leave.all()
    .under(person_id)
    .to_list()
    .map(((key, saved)) => Booking { id: key.1, person_id, dates: saved.dates })
}

pub fn State.save_leave(edit self, person_id: Str, id: Str, dates: Dates) {
  @leave.put((person_id, id), SavedLeave { dates })
}

pub fn State.remove_leave(edit self, person_id: Str, id: Str) { @leave.remove((person_id, id)) }

pub fn State.remove_all_leave(edit self, person_id: Str) {
  _ = @leave.remove_range(:under(person_id))
}

pub const database = saved_state.Database<State>.new()

// Users sign in with an email address that they've shown is theirs. Their session is in a cookie.
pub const store_options: saved_state.Options = saved_state.Options {
  members: members.Options {
    token_transport: :cookie,
    names: :confirmed_emails,
    // So that an admin who leaves can be removed by another.
    top_role: Role.admin.rank(),
  },
}
