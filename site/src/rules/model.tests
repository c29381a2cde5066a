// A plain model of the court, which is played beside the real game. It has counters where the game
// has dates, and calls nothing in factions.stet, so that a slip there isn't repeated here.
import ./domains { Domain, House }
import ./economy { most_force }
import ./family { Couple }
import ./game { Game }
import ./reign { Reign }
import ./samples { let_pass }

// A child's birth, a feast for its house, or a gift that it holds.
data Favor { gift: Domain? = none, seconds_ago: Int = 0 }

data Child {
  name: Text,
  calling: Domain,
  held: List<Domain> = [],
  favors: List<Favor> = [Favor {}],
}

fn Child.idle_seconds(self) -> Int { @favors.last()?.seconds_ago else panic("it was born") }

fn Child.wait(edit self, seconds: Int) {
  for edit favor in @favors { favor.seconds_ago += seconds }
}

pub data Model {
  ruler: Text = "Chaos",
  held: List<Domain> = [],
  taken_back: List<Domain> = [],
  children: List<Child> = [],
  besiegers: House? = none,
  seconds_left: Int = 0,
}

fn worth(domains: [Domain]) -> Int { domains.sum(domain => 2 * domain.depth + 2) }

fn Child.strength(self) -> Int { 1 + @calling.depth + worth(@held) + @idle_seconds() / 10 - 9 }

fn Model.faction(self, house: House) -> List<Child> {
  @children.filter(child => child.calling.house == house and child.idle_seconds() >= 90)
}

pub fn Model.throne(self) -> Int { 30 + worth(@held) }

pub fn Model.strength(self, house: House) -> Int { @faction(house).sum(child => child.strength()) }

pub fn Model.spoils(self, house: House) -> List<Domain> {
  @faction(house).flat_map(child => copy child.held).sorted_by(domain => Int(domain))
}

pub fn Model.has_fallen(self) -> Bool { @besiegers is not none and @seconds_left == 0 }

fn Model.look_at_the_gates(edit self) {
  if @besiegers is some(house) and @strength(house) > @throne() { return }
  @besiegers = none
  @seconds_left = 30
  var to_beat = @throne()
  for house in House.all {
    if @strength(house) > to_beat {
      to_beat = @strength(house)
      @besiegers = house
    }
  }
}

pub fn Model.pass_second(edit self) {
  if @has_fallen() { return }
  for edit child in @children { child.wait(1) }
  @seconds_left -= 1
  @look_at_the_gates()
}

fn Model.bear(edit self, name: Str, calling: Domain) -> Bool {
  if @has_fallen() { return false }
  is_held = @held.has(calling) or @children.any(child => child.held.has(calling))
  if calling.depth > 0 and not is_held { @held.push(calling) }
  @children.push(Child { name, calling })
  @look_at_the_gates()
  true
}

fn Model.give(edit self, domain: Domain, name: Str) -> Bool {
  if @has_fallen() or not @held.has(domain) { return false }
  place = @children.find_where(child => child.name == name) else return false
  @held.retain(other => other != domain)
  @children[place].held.push(domain)
  @children[place].favors.push(Favor { gift: domain })
  @look_at_the_gates()
  true
}

fn Model.take_back(edit self, domain: Domain) -> Bool {
  if @has_fallen() or @taken_back.has(domain) { return false }
  place = @children.find_where(child => child.held.has(domain)) else return false
  @children[place].held.retain(other => other != domain)
  @children[place].favors.retain(favor => favor.gift != domain)
  @held.push(domain)
  @taken_back.push(domain)
  @look_at_the_gates()
  true
}

pub fn Model.feast(edit self, house: House) -> Bool {
  if @has_fallen() or @faction(house).is_empty() { return false }
  for edit child in @children {
    if child.calling.house == house { child.favors.push(Favor {}) }
  }

  @look_at_the_gates()
  true
}

pub fn Model.next_age(self) -> Model {
  victors = @besiegers else panic("nobody is at the gates")
  ranked = @faction(victors).sorted_by(child => (-child.held.size, -child.strength()))
  Model { ruler: ranked[0].name, held: @spoils(victors) }
}

// Plays every second until the fall, and returns how many there were.
fn Model.do_nothing(edit self) -> Int {
  var seconds = 0
  while not @has_fallen() {
    @pass_second()
    seconds += 1
  }

  seconds
}

pub fn Model.kept_by_waiting(self) -> List<Domain> {
  var patient = copy self
  _ = patient.do_nothing()
  patient.next_age().held
}

// What a gift would lose, to whom and in how many seconds, found by playing out both falls.
pub fn Model.warning(self, domain: Domain, name: Str) -> (List<Domain>, House, Int)? {
  var generous = copy self, idle = copy self
  if not generous.give(domain, name) { return none }
  seconds = generous.do_nothing()
  _ = idle.do_nothing()
  at_stake = idle.next_age().held + [domain]
  kept = generous.next_age().held
  lost = Domain.all.filter(other => at_stake.has(other) and not kept.has(other))
  if lost.is_empty() { none } else { (lost, try generous.besiegers, seconds) }
}

// Each of its methods makes one move in both. The model has no prices, so the game is kept rich.
pub data Twins { game: Game, model: Model }

pub fn Twins.new() -> Twins { Twins { game: Game(), model: Model {} } }

pub fn Twins.marry(edit self, couple: Couple, calling: Domain) {
  name = "Child {@game.past.size + 1}.{@model.children.size + 1}"
  @game.reign.gather(most_force)
  expect @game.reign.marry(couple, calling, name) == @model.bear(name, calling)
}

pub fn Twins.follow_omen(edit self, choice: Size) {
  omens = @game.reign.world.family.omens()
  if omens.is_empty() { return }
  omen = omens[choice % omens.size]
  @marry(omen.couple, omen.calling)
}

// Offers a deity each domain that it was born to.
pub fn Twins.endow(edit self, id: Size) {
  deity = copy @game.reign.world.family.members[id]
  for domain in deity.domains {
    expect @game.reign.give(domain, id) == @model.give(domain, deity.name)
  }
}

pub fn Twins.take_back(edit self, domain: Domain) {
  expect @game.take_back(domain) == @model.take_back(domain)
}

pub fn Twins.feast(edit self, house: House) {
  @game.reign.gather(most_force)
  expect @game.reign.feast(house) == @model.feast(house)
}

pub fn Twins.pass_second(edit self) {
  @game.reign.pass_second()
  @model.pass_second()
}

// Lets time pass with no siege until the last second, so that several factions can be the stronger.
pub fn Twins.store_up_grudges(edit self, seconds: Int) {
  var world = copy @game.reign.world
  let_pass(edit world, seconds - 1)
  @game.reign = Reign(@model.ruler, world)
  @game.reign.gather(most_force)
  for edit child in @model.children { child.wait(seconds - 1) }
  @pass_second()
}

pub fn Twins.yield_the_throne(edit self) {
  @game.reign.open_gates()
  @game.begin_next_age()
  if @model.besiegers is not none { @model = @model.next_age() }
}
