// Runs generated days at the shelter on both the server and a plain model of the brief. After each
// step, it compares whether that was accepted, every line, the call board, what each holder could
// switch to, the skips and To tell. At the end it compares the history.
import calls { Edit, Seen }
import server/scenarios { TestClient, kill, start, wait }
import ./account { joined }
import ./animals
import ./availability
import ./calling { CallId }
import ./history
import ./holds { HoldId }
import ./lines { PlaceId }
import ./main { play }
import ./people { invited }
import ./records { Event, Plan, Settlement }
import ./roles { Role }
import ./shelter { Shelter, open_shelter, seen_animal, seen_household }
import ./skips
import ./stalls
import ./standing { Standing }
import ./switching
import ./to_tell

// These are just three of each from the shelter's cast, so that steps often name the same one.
table Pet | cast: shelter.Pet {
  biscuit | :biscuit
  mochi   | :mochi
  clover  | :clover
}

table Family | label: Str | cast: shelter.Family {
  alvarez    | "Alvarez"  | :alvarez
  brooks     | "Brooks"   | :brooks
  chen       | "Chen"     | :chen
}

// A meeting in 13 days is too late once a day has passed since the offer.
table Meeting  | hours_from_now: Int {
  an_hour_ago  | -1
  in_an_hour   | 1
  in_13_days   | 312
  over_14_days | 337
}

type Ending = put_back | no_answer | told | told_joining(Pet, Pet?) | told_withdrawing

type Step =
  | join(Pet, Family)
  | leave(Pet, Family)
  | offer(Pet, Family)
  | offer_to_next(Pet)
  | plan(Pet, Meeting?)
  | pass(Pet)
  | switch(Pet, Pet)
  | adopt(Pet)
  | end_hold(Pet, Bool)
  | pause(Pet)
  | resume(Pet)
  | mark_gone(Pet)
  | withdraw(Family)
  | look_again(Family)
  | take_card(Family)
  | end_call(Family, Ending)
  | next_day
  | restart

// Each step is taken by someone with this role, or by the lowest that may take it if that's higher.
type Steps = List<(Role, Step)> where it.size <= 20

// This keeps every step clear of the very moment at which a hold stalls.
const hours_to_next_day = 25

table least_role(step: Step) -> Role {
  :end_hold(_, _)       => :supervisor
  :offer(_, _) or :offer_to_next(_) or :plan(_, _) or :pass(_) or :adopt(_) => :counselor
  :switch(_, _)         => :counselor
  :next_day or :restart => :newcomer
  else                  => :staff
}

// ## The model
// Its times are whole hours since the shelter opened.

type Status = ready | paused | adopted(Family) | gone
data ModelHold { family: Family, offered: Int, meeting: Int? = none }

data ModelNews { family: Family, pet: Pet, closed: Int, unanswered: List<Int> = [] }
data ModelCall { caller: Text, taken: Int, pets: List<Pet> }
data ModelEntry { author: Text, event: Event, pet: Pet?, family: Family? }

data Model {
  opened: Moment,
  places: List<(Pet, Family)> = [],  // in the order that they were taken
  holds: Map<Pet, ModelHold> = Map(),
  statuses: Map<Pet, Status> = Map(),
  not_looking: List<Family> = [],
  skips: List<Text> = [],
  news: List<ModelNews> = [],  // in the order that it arose
  calls: Map<Family, ModelCall> = Map(),
  put_off_until: Map<Family, Int> = Map(),
  history: List<ModelEntry> = [],
  now: Int = 0,
  author: Text = "",  // of the step that's being taken
}

fn Model.line(self, pet: Pet) -> List<Family> { @places.filter(it => it.0 == pet).map(it => it.1) }
fn Model.holder(self, pet: Pet) -> Family? { @holds.get(pet)?.family }

fn Model.held_by(self, family: Family) -> Pet? {
  Pet.all.first_where(pet => @holder(pet) == family)
}

fn Model.status(self, pet: Pet) -> Status { @statuses.get(pet) else :ready }
fn Model.is_open(self, pet: Pet) -> Bool { @status(pet) is :ready | :paused }

fn Model.wanted_by(self, family: Family) -> List<Pet> {
  Pet.all.filter(pet => @line(pet).has(family))
}

fn Model.next(self, pet: Pet) -> Family? {
  @line(pet).first_where(family => @held_by(family) is none)
}

fn Model.turns(self, pet: Pet) -> List<Text> {
  @line(pet).map(family => match @held_by(family) {
    some(held) => if held == pet { "{family.label} holds" } else { "{family.label} busy" }
    none => if @next(pet) == family { "{family.label} next" } else { "{family.label}" }
  })
}

fn Model.card(self, pet: Pet) -> Text {
  if @holds.get(pet) is some(hold) {
    due = (hold.meeting else hold.offered) + 48
    return "held by {hold.family.label} until {due}, stalled: {@now >= due}"
  }

  match (@status(pet), @next(pet)) {
    (:ready, some(family)) => "call {family.label}"
    (:ready, none) => if @line(pet).is_empty() { "no line" } else { "all busy" }
    (:paused, _) => "paused"
    (:adopted(family), _) => "adopted by {family.label}"
    (:gone, _) => "gone"
  }
}

// Those who are busy, and ahead of the holder or else of whoever would be called.
fn Model.being_skipped(self, pet: Pet) -> List<Text> {
  var skipped = List<Text>()
  for family in @line(pet) {
    if @status(pet) != :ready or (@holder(pet) else @next(pet)) == family { break }
    if @held_by(family) is not none { skipped.push("{family.name} {pet.name}") }
  }

  skipped
}

fn Model.record(edit self, event: Event, pet: Pet?, family: Family?) {
  @history.push(ModelEntry { author: @author, event, pet, family })
}

fn Model.remove(edit self, pet: Pet, family: Family, event: Event) {
  @places.retain(it => it != (pet, family))
  @record(event, pet, family)
}

fn Model.owed_to(self, family: Family) -> List<ModelNews> {
  @news.filter(it => it.family == family)
}

fn Model.is_put_off(self, family: Family) -> Bool {
  @put_off_until.get(family) is some(hour) and @now < hour
}

fn Model.to_tell(self) -> List<Text> {
  var families = List<Family>()
  for item in @news {
    if not families.has(item.family) { families.push(item.family) }
  }

  families.map(family => {
    owed = @owed_to(family)
      .map(it => Text("{it.pet.name} closed at {it.closed}, tried {it.unanswered.size}"))
    places = @wanted_by(family).map(pet => {
      ahead = @line(pet).find(family) else panic("it's in that line")
      Text("{pet.name} {ahead + 1} {@holder(pet) == family}")
    })

    state = "caller {@calls.get(family)?.caller else "none"}, later {@is_put_off(family)}"
    "{family.name}: {owed.join(", ")}; {places.join(", ")}; {state}"
  })
}

fn Model.disappoint(edit self, pet: Pet, family: Family) {
  @remove(pet, family, :line_closed)
  @news.push(ModelNews { family, pet, closed: @now })
  _ = @put_off_until.swap_remove(family)
}

fn Model.settle(edit self, pet: Pet, family: Family, how: Settlement) {
  @news.retain(it => (it.pet, it.family) != (pet, family))
  @record(:news_settled(how), pet, family)
}

fn Model.settle_all(edit self, family: Family) {
  for item in @owed_to(family) { @settle(item.pet, family, :no_longer_needed) }
  _ = @calls.swap_remove(family)
}

fn Model.take_card(edit self, family: Family) -> Bool {
  pets = @owed_to(family).map(it => it.pet)
  is_taken = @calls.get(family) is some(call) and call.caller != @author and call.taken == @now
  if pets.is_empty() or is_taken { return false }
  @calls[family] = ModelCall { caller: @author, taken: @now, pets }
  true
}

fn Model.no_answer(edit self, family: Family, pets: [Pet]) {
  @record(:no_answer, none, family)
  @put_off_until[family] = @now + 4
  for pet in pets {
    index = @news.find_where(it => (it.pet, it.family) == (pet, family)) else panic("it's owed")
    @news[index].unanswered.push(@now)
    tries = copy @news[index].unanswered
    if tries.size > 2 and @now - tries[0] >= 24 { @settle(pet, family, :not_reached) }
  }
}

// A refusal may leave this half done, so try it on a copy.
fn Model.end_call(edit self, family: Family, ending: Ending) -> Bool {
  call = @calls.swap_remove(family) else return false
  if call.caller != @author { return false }
  match ending {
    :put_back => {}
    :no_answer => @no_answer(family, call.pets)
    else => for pet in call.pets { @settle(pet, family, :told) }
  }

  match ending {
    :told_joining(pet, none) => @apply(:join(pet, family))
    :told_joining(pet, some(other)) => @apply(:join(pet, family)) and @apply(:join(other, family))
    :told_withdrawing => @apply(:withdraw(family))
    else => true
  }
}

fn Model.offer(edit self, pet: Pet, family: Family) -> Bool {
  if @status(pet) != :ready or @holds.has(pet) or @next(pet) != family { return false }
  for index, ahead in @line(pet) {
    busy_with = @held_by(ahead) else break
    @skips.push("{ahead.name} {index + 1} {pet.name} {busy_with.name} {family.name} {@author}")
  }

  @holds[pet] = ModelHold { family, offered: @now }
  @record(:offered, pet, family)
  true
}

fn Model.plan(edit self, pet: Pet, meeting: Int?) -> Bool {
  hold = @holds.get(pet) else return false
  if meeting == hold.meeting { return true }
  if meeting is some(hour) and not (@now < hour <= hold.offered + 14 * 24) { return false }
  @holds[pet] = ModelHold { ..hold, meeting }
  @record(:planned(meeting.map(hour => @opened + 1h * hour)), pet, hold.family)
  true
}

fn Model.end_hold(edit self, pet: Pet, keeps_place: Bool, event: Event) -> Bool {
  hold = @holds.swap_remove(pet) else return false
  if keeps_place { @record(event, pet, hold.family) } else { @remove(pet, hold.family, event) }
  true
}

// A pass and then an offer, which both happen or else neither does.
fn Model.switch(edit self, given_up: Pet, chosen: Pet) -> Bool {
  family = @holder(given_up) else return false
  var trial = copy self
  if not (trial.apply(:pass(given_up)) and trial.apply(:offer(chosen, family))) { return false }
  self = trial
  true
}

// Each animal in the dialog, and whether a switch to it would be accepted.
fn Model.choices(self, held: Pet, family: Family) -> List<(Text, Bool)> {
  @wanted_by(family)
    .filter(pet => @status(pet) == :ready and not @holds.has(pet))
    .map(pet => {
      var trial = copy self
      (Text(pet.name), trial.switch(held, pet))
    })
    .sorted()
}

// Returns whether the step is accepted.
fn Model.apply(edit self, step: Step) -> Bool {
  match step {
    :join(pet, family) => {
      if not @is_open(pet) or @not_looking.has(family) or @line(pet).has(family) { return false }
      @places.push((pet, family))
      @record(:joined_line, pet, family)
    }
    :leave(pet, family) => {
      if @holder(pet) == family or not @line(pet).has(family) { return false }
      @remove(pet, family, :left_line)
    }
    :offer(pet, family) => return @offer(pet, family)
    :offer_to_next(pet) => return @offer(pet, @next(pet) else :alvarez)
    :plan(pet, meeting) => return @plan(pet, meeting.map(it => @now + it.hours_from_now))
    :pass(pet) => return @end_hold(pet, false, :passed)
    :switch(given_up, chosen) => return @switch(given_up, chosen)
    :end_hold(pet, keeps_place) => return @end_hold(pet, keeps_place, :hold_ended(keeps_place))
    :adopt(pet) => {
      family = @holds.swap_remove(pet)?.family else return false
      for other in @line(pet) {
        if other != family { @disappoint(pet, other) }
      }

      for other in @wanted_by(family) {
        if other != pet { @remove(other, family, :adopted_another) }
      }

      @remove(pet, family, :adopted)
      @settle_all(family)
      @statuses[pet] = :adopted(family)
      @not_looking.push(family)
    }
    :pause(pet) => {
      if @status(pet) != :ready or @holds.has(pet) { return false }
      @statuses[pet] = :paused
      @record(:paused, pet, none)
    }
    :resume(pet) => {
      if @status(pet) != :paused { return false }
      @statuses[pet] = :ready
      @record(:resumed, pet, none)
    }
    :mark_gone(pet) => {
      if not @is_open(pet) or @holds.has(pet) { return false }
      for family in @line(pet) { @disappoint(pet, family) }
      @statuses[pet] = :gone
      @record(:gone, pet, none)
    }
    :withdraw(family) => {
      if @not_looking.has(family) or @held_by(family) is not none { return false }
      for pet in @wanted_by(family) { @remove(pet, family, :left_line) }
      @not_looking.push(family)
      @record(:withdrew, none, family)
      @settle_all(family)
    }
    :look_again(family) => if @not_looking.has(family) {
      @not_looking.retain(it => it != family)
      @record(:looking_again, none, family)
    }
    :take_card(family) => return @take_card(family)
    :end_call(family, ending) => {
      var trial = copy self
      if not trial.end_call(family, ending) { return false }
      self = trial
    }
    :next_day => @now += hours_to_next_day
    :restart => {}
  }

  true
}

// ## The server

// `clients` has one for each role, in order.
data Real { shelter: Shelter, clients: List<TestClient>, opened: Moment }

fn open_real() -> Real {
  opened = Clock.now()
  var shelter = open_shelter()
  shelter.admit(:clover)
  clients: List<TestClient> = [
    joined("newcomer"),
    invited("staff", :staff).0,
    invited("counselor", :counselor).0,
    copy shelter.supervisor,
  ]

  Real { shelter, clients, opened }
}

fn Real.animal(self, pet: Pet) -> AnimalId { @shelter.animal(pet.cast) }
fn Real.household(self, family: Family) -> HouseholdId { @shelter.household(family.cast) }

fn Real.seen_pet(self, pet: Pet) -> Seen<availability.AnimalRevision> {
  seen_animal(@shelter.supervisor, @animal(pet))
}

fn Real.seen_family(self, family: Family) -> Seen<availability.HouseholdRevision> {
  seen_household(@shelter.supervisor, @household(family))
}

fn Real.standing(self, pet: Pet) -> Standing {
  @shelter.supervisor.send(Server.animals.file(@animal(pet))).standing
}

fn Real.hour(self, moment: Moment) -> Int { (moment - @opened).ms() / 1h.ms() }

fn Real.card(self, pet: Pet) -> Text {
  match @standing(pet) {
    :on_hold(it) => "held by {it.household.name} until {@hour(it.due)}, stalled: {it.is_stalled}"
    :to_call(offer) => "call {offer.household.name}"
    :all_busy => "all busy"
    :no_line => "no line"
    :paused(_) => "paused"
    :adopted(household) => "adopted by {household.name}"
    :gone(_) => "gone"
  }
}

// Where there's no such place, hold or call, these make one up, so the server has to refuse it.
fn Real.place(self, pet: Pet, family: Family) -> PlaceId {
  (animal, household) = (@animal(pet), @household(family))
  line = @shelter.supervisor.send(Server.lines.for_animal(animal))
  line.first_where(it => it.household.id == household)?.id
    else PlaceId { animal, household, joined: @opened }
}

fn Real.hold(self, pet: Pet) -> (HoldId, Plan) {
  if @standing(pet) is :on_hold(hold) { return (hold.id, hold.plan) }
  (HoldId { animal: @animal(pet), id: "ended" }, Plan {})
}

fn Real.call(self, family: Family) -> CallId {
  (household, cards) = (@household(family), @shelter.supervisor.send(Server.to_tell.cards()))
  cards.first_where(it => it.household.id == household)?.call?.id
    else CallId { household, id: "ended" }
}

fn Real.end_call(self, client: TestClient, call: CallId, ending: Ending) {
  client.send(match ending {
    :put_back => Server.calling.put_back(call)
    :no_answer => Server.calling.no_answer(call)
    :told => Server.calling.told(call, :nothing)
    :told_joining(pet, none) => Server.calling.told(call, :join([@animal(pet)]))
    :told_joining(pet, some(other)) =>
      Server.calling.told(call, :join([@animal(pet), @animal(other)]))
    :told_withdrawing => Server.calling.told(call, :withdraw("Moving"))
  })
}

fn Real.apply(self, role: Role, step: Step) {
  client = @clients[Int(role)]
  match step {
    :join(pet, family) => client.send(Server.lines.join(@animal(pet), @household(family)))
    :leave(pet, family) => client.send(Server.lines.leave(@place(pet, family)))
    :offer(pet, family) => _ = client.send(Server.holds.offer(@animal(pet), @household(family)))
    :offer_to_next(pet) => {
      named = if @standing(pet) is :to_call(offer) {
        offer.household.id
      } else {
        @household(:alvarez)
      }

      _ = client.send(Server.holds.offer(@animal(pet), named))
    }
    :plan(pet, meeting) => {
      (hold, plan) = @hold(pet)
      time = meeting.map(it => @opened + 1h * (@hour(Clock.now()) + it.hours_from_now))
      _ = client.send(Server.stalls.set_plan(hold, Edit.of(plan, Plan { meeting: time })))
    }
    :pass(pet) => client.send(Server.holds.pass(@hold(pet).0))
    :switch(given_up, chosen) =>
      client.send(Server.switching.switch_hold(@hold(given_up).0, @animal(chosen)))
    :adopt(pet) => client.send(Server.holds.adopt(@hold(pet).0))
    :end_hold(pet, keeps_place) => {
      (hold, plan) = @hold(pet)
      client.send(Server.stalls.end_hold(hold, Seen.of(plan), keeps_place, "No answer"))
    }
    :pause(pet) => client.send(Server.availability.pause(@seen_pet(pet), "Surgery"))
    :resume(pet) => client.send(Server.availability.resume(@seen_pet(pet)))
    :mark_gone(pet) => client.send(Server.availability.mark_gone(@animal(pet), "Reclaimed"))
    :withdraw(family) => client.send(Server.availability.withdraw(@seen_family(family), "Moving"))
    :look_again(family) => client.send(Server.availability.look_again(@seen_family(family)))
    :take_card(family) => _ = client.send(Server.calling.take_card(@household(family)))
    :end_call(family, ending) => @end_call(client, @call(family), ending)
    :next_day => wait(1h * hours_to_next_day)
    :restart => {
      kill()
      start([])
    }
  }
}

fn Real.is_accepted(self, role: Role, step: Step) -> Bool {
  @apply(role, step) catch refusal {
    expect refusal.kind is :invalid
    return false
  }

  true
}

fn Real.choices(self, family: Family) -> List<(Text, Bool)> {
  @shelter.supervisor.send(Server.switching.choices(@household(family)))
    .map(it => (it.profile.name.lower_ascii(), it.behind is none))
}

fn Real.skips(self) -> List<Text> {
  @shelter.supervisor.send(Server.skips.list()).reversed().map(it => {
    who = "{it.household.name} {it.position} {it.animal.name}"
    "{who} {it.considering.name} {it.offered_to.name} {it.counselor}".lower_ascii()
  })
}

fn Real.being_skipped(self) -> List<Text> {
  @shelter.supervisor.send(Server.skips.at_present())
    .map(it => "{it.household.name} {it.animal.name}".lower_ascii())
}

fn Real.to_tell(self) -> List<Text> {
  @shelter.supervisor.send(Server.to_tell.cards()).map(card => {
    owed = card.news.map(
      it => Text("{it.animal.name} closed at {@hour(it.closed)}, tried {it.unanswered.size}")
    )
    places = card.places.map(it => Text("{it.animal.name} {it.position} {it.is_held}"))
    state = "caller {card.call?.caller else "none"}, later {card.waits_until is not none}"
    "{card.household.name}: {owed.join(", ")}; {places.join(", ")}; {state}".lower_ascii()
  })
}

fn as_in_model(newest_first: [history.ShownEntry]) -> List<ModelEntry> {
  newest_first.reversed().map(it => ModelEntry {
    author: it.author.lower_ascii(),
    event: it.event,
    pet: Pet.from_name(it.animal?.name.lower_ascii() else ""),
    family: Family.from_name(it.household?.name.lower_ascii() else ""),
  })
}

// ## Comparing them

// The lines that `open_shelter` makes.
fn open_model(opened: Moment) -> Model {
  joins: List<Step> = [
    :join(:biscuit, :alvarez), :join(:biscuit, :brooks), :join(:biscuit, :chen),
    :join(:mochi, :alvarez), :join(:mochi, :chen), :join(:mochi, :brooks),
  ]

  var model = Model { opened, author: "supervisor" }
  for step in joins { _ = model.apply(step) }
  model
}

fn compare(steps: [(Role, Step)]) {
  real = open_real()
  var model = open_model(real.opened)
  for (drawn, step) in steps {
    least = least_role(step)
    for junior in Role.all[..Int(least)] {
      expect real.apply(junior, step) fails e and e.kind is :forbidden
    }

    role = if Int(drawn) < Int(least) { least } else { drawn }
    model.author = role.name
    is_accepted = model.apply(step)
    expect real.is_accepted(role, step) == is_accepted
    for pet in Pet.all {
      expect real.shelter.turns(pet.cast) == model.turns(pet)
      expect real.card(pet) == model.card(pet)
      if model.holder(pet) is some(family) {
        expect real.choices(family) == model.choices(pet, family)
      }
    }

    expect real.skips() == model.skips
    expect real.being_skipped() == Pet.all.flat_map(pet => model.being_skipped(pet))
    expect real.to_tell() == model.to_tell()
    expect real.shelter.supervisor.send(Server.to_tell.count())
      == Family.all.count(it => not model.owed_to(it).is_empty() and not model.is_put_off(it))
  }

  staff = real.clients[Int(Role.staff)]
  for pet in Pet.all {
    expect as_in_model(staff.send(Server.history.of_animal(real.animal(pet))))
      == model.history.filter(entry => entry.pet == pet)
  }

  for family in Family.all {
    expect as_in_model(staff.send(Server.history.of_household(real.household(family))))
      == model.history.filter(entry => entry.family == family)
  }
}

// Each day opens with some holds, so that most steps have something to act on.
fn opening(first: Pet, second: Pet) -> List<(Role, Step)> {
  [
    (:staff, :join(:clover, :chen)),
    (:supervisor, :join(:clover, :alvarez)),
    (:supervisor, :offer_to_next(first)),
    (:counselor, :offer_to_next(second)),
  ]
}

test "the server agrees with a plain model" (first: Pet, second: Pet, steps: Steps) with scenarios {
  set_time_limit(5m)
  play(() => compare(opening(first, second) + steps))
}

// These need several steps in a row on one animal, which generated days seldom have.
test "the server agrees with the model over a week of rare turns" with scenarios {
  set_time_limit(5m)
  meetings: List<Step> = [
    :plan(:biscuit, :over_14_days), :plan(:biscuit, :in_13_days), :next_day, :next_day,
    :plan(:mochi, :in_13_days), :plan(:mochi, :an_hour_ago), :plan(:mochi, :in_an_hour),
    :plan(:biscuit, none),
  ]

  pausing: List<Step> = [
    :pause(:clover), :pause(:clover), :join(:clover, :brooks), :offer(:clover, :brooks), :restart,
    :resume(:clover), :resume(:clover), :offer(:clover, :brooks), :pause(:clover),
    :mark_gone(:clover),
  ]

  leaving: List<Step> = [
    :end_hold(:clover, true), :pause(:clover), :mark_gone(:clover), :mark_gone(:clover),
    :resume(:clover), :pause(:clover), :join(:clover, :brooks),
  ]

  adopting_twice: List<Step> = [
    :adopt(:biscuit), :pause(:biscuit), :mark_gone(:biscuit), :withdraw(:alvarez),
    :look_again(:alvarez), :join(:mochi, :alvarez), :withdraw(:brooks), :pass(:mochi),
    :offer_to_next(:mochi), :adopt(:mochi),
  ]

  steps = meetings + pausing + leaving + adopting_twice
  play(() => compare(opening(:biscuit, :mochi) + steps.map(step => (Role.staff, step))))
}

test "the server agrees with the model over a day of switches" with scenarios {
  set_time_limit(5m)

  // Alvarez holds Biscuit and Chen holds Mochi. Clover's line is Chen, Alvarez, and then Brooks.
  steps: List<Step> = [
    :join(:clover, :brooks), :switch(:biscuit, :mochi), :switch(:biscuit, :biscuit),
    :plan(:biscuit, :in_an_hour), :next_day, :switch(:biscuit, :clover), :offer(:biscuit, :brooks),
    :end_hold(:mochi, true), :switch(:biscuit, :mochi), :pause(:mochi), :switch(:clover, :mochi),
    :resume(:mochi), :switch(:clover, :mochi), :switch(:biscuit, :clover), :restart,
    :pass(:biscuit), :offer(:biscuit, :chen), :switch(:biscuit, :clover), :adopt(:mochi),
  ]

  play(() => compare(opening(:biscuit, :mochi) + steps.map(step => (Role.staff, step))))
}

// Someone takes a card, something else may happen meanwhile, and they may end the call.
data Attempt { role: Role = :staff, family: Family, meanwhile: Step? = none, ending: Ending? }
type Attempts = List<Attempt> where it.size <= 8

fn compare_calls(attempts: [Attempt]) {
  var steps = opening(:biscuit, :clover)
  steps.push((:staff, :mark_gone(:mochi)))
  for it in attempts {
    steps.push((it.role, :take_card(it.family)))
    if it.meanwhile is some(step) { steps.push((:counselor, step)) }
    if it.ending is some(ending) { steps.push((it.role, :end_call(it.family, ending))) }
  }

  compare(steps)
}

test "the server agrees with the model about calls" (attempts: Attempts) with scenarios {
  set_time_limit(5m)
  play(() => compare_calls(attempts))
}

test "the server agrees with the model over days of unanswered calls" with scenarios {
  set_time_limit(5m)
  play(() => compare_calls([
    Attempt { family: :brooks, ending: :no_answer },
    Attempt { family: :chen, meanwhile: :take_card(:chen), ending: none },
    Attempt { family: :brooks, meanwhile: :adopt(:biscuit), ending: :no_answer },
    Attempt { family: :brooks, meanwhile: :next_day, ending: :no_answer },
    Attempt { role: :supervisor, family: :chen, meanwhile: :restart, ending: :told_withdrawing },
    Attempt { family: :brooks, ending: :told_joining(:clover, :mochi) },
    Attempt {
      family: :brooks,
      meanwhile: :end_call(:brooks, :told),
      ending: :told_joining(:clover, none),
    },
    Attempt { role: :supervisor, family: :chen, meanwhile: :adopt(:clover), ending: :told },
  ]))
}
