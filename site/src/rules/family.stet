// The family tree. It only ever grows, and nobody in it changes after their birth.
import json { Json }
import ./domains { Domain, House, sources }

// A deity's place in the order of birth, so the lower of two ids is the older deity.
pub type DeityId = Size

pub data Couple { first: DeityId, second: DeityId }
pub Couple is Json

pub data Deity {
  name: Text,
  // What it was born to. The first is its calling, which decides its house.
  domains: List<Domain>,
  parents: Couple? = none,
  // In seconds since the reign began.
  born_at: Size = 0,
} where domains.size >= 1

pub Deity is Json

pub fn Deity.calling(self) -> Domain { @domains[0] }

pub fn Deity.house(self) -> House { @calling().house }

// The founders come first. They were there when the age began, and everyone after them is a child.
pub type Family { pub readonly members: List<Deity>, pub readonly founder_count: Size }
  claim @founder_count <= @members.size
  // Earth and Night are in every age, and are the eldest.
  claim @founder_count >= 2
  claim @members[0].name == "Earth" and @members[0].domains == [Domain.earth]
  claim @members[1].name == "Night" and @members[1].domains == [Domain.night]
  claim every id in 0..@members.size { (@members[id].parents is none) == (id < @founder_count) }
  // Every child has two older parents, and domains derived from theirs.
  claim every id in 0..@members.size {
    if @members[id].parents is some(Couple { first, second }) {
      first != second and first < id and second < id and every domain in @members[id].domains {
        domain.derives_from(@members[first].domains, @members[second].domains)
      }
    }
  }
  // The dates agree with the order of birth. Several deities may be born in the same second.
  claim every id in 0..@founder_count { @members[id].born_at == 0 }
  claim every id in 1..@members.size { @members[id - 1].born_at <= @members[id].born_at }
  claim every child in @members {
    if child.parents is some(Couple { first, second }) {
      @members[first].born_at <= child.born_at and @members[second].born_at <= child.born_at
    }
  }
  // Nobody is ever changed or removed.
  claim every method {
    every id in 0..old @members.size { @members.get(id) == (old @members)[id] }
  }

pub Family is Json

// What comes out of the void.
pub fn Family.new() -> Family {
  Family {
    members: [
      Deity { name: "Earth", domains: [:earth] },
      Deity { name: "Night", domains: [:night] },
    ],
    founder_count: 2,
  }
}

// Adds someone who has lived on from the age before.
pub fn Family.add_founder(edit self, name: Str, take domains: List<Domain>) {
  require @child_count() == 0 and not domains.is_empty()
  claim every domain: Domain {
    @has(domain) == ((old self).has(domain) or domains.has(domain))
  }

  @members.push(Deity { name, domains })
  @founder_count += 1
}

pub fn Family.ids(self) -> List<DeityId> { List.filled_by(@members.size, id => id) }

pub fn Family.child_count(self) -> Size { @members.size - @founder_count }

pub fn Family.children_of(self, house: House) -> List<DeityId> {
  @ids().filter(id => id >= @founder_count and @members[id].house() == house)
}

// How many deities were born to this domain.
pub fn Family.bearers(self, domain: Domain) -> Size {
  @members.count(deity => deity.domains.has(domain))
}

// A domain is in the world once anyone has been born to it.
pub fn Family.has(self, domain: Domain) -> Bool { @members.any(deity => deity.domains.has(domain)) }

pub fn Family.domains(self) -> List<Domain> { Domain.all.filter(domain => @has(domain)) }

pub fn Family.is_whole(self) -> Bool { Domain.all.all(domain => @has(domain)) }

pub fn Family.can_marry(self, couple: Couple) -> Bool {
  couple.first != couple.second and couple.first < @members.size and couple.second < @members.size
}

// A child is called to a domain that combines its parents', or else follows one parent's calling.
pub fn Family.can_call(self, couple: Couple, calling: Domain) -> Bool {
  // Any two deities may marry, and can bring any domain whose sources they have between them.
  claim if couple.first != couple.second
      and @members.get(couple.first) is some(one)
      and @members.get(couple.second) is some(other)
      and (calling == one.domains[0]
        or calling == other.domains[0]
        or calling.combines(one.domains, other.domains)) {
    result
  }

  if not @can_marry(couple) { return false }
  first = @members[couple.first]
  second = @members[couple.second]
  calling.combines(first.domains, second.domains)
    or calling == first.calling()
    or calling == second.calling()
}

// The callings that this couple's child could have. Those that the world lacks come first.
pub fn Family.callings(self, couple: Couple) -> List<Domain> {
  Domain.all
    .filter(domain => @can_call(couple, domain))
    .sorted_by(domain => (@has(domain), -domain.depth))
}

// Adds to `inherited` whichever of a parent's other domains has the fewest bearers, or the deepest
// of those. That way no domain is stranded with a single deity.
fn Family.pass_on(self, parent: Deity, edit inherited: List<Domain>) {
  others = parent.domains.filter(domain => not inherited.has(domain))
  if others.min_by(domain => (@bearers(domain), -domain.depth)) is some(rarest) {
    inherited.push(rarest)
  }
}

// The domains of this couple's child: its calling, and one more from each parent that has another.
pub fn Family.birthright(self, couple: Couple, calling: Domain) -> List<Domain> {
  require @can_call(couple, calling)

  var inherited: List<Domain> = [calling]
  @pass_on(@members[couple.first], edit inherited)
  @pass_on(@members[couple.second], edit inherited)
  inherited
}

pub fn Family.add_child(edit self, couple: Couple, calling: Domain, name: Str, born_at: Size) {
  require @can_call(couple, calling)
  proved require every elder in @members { elder.born_at <= born_at }
  claim @members.size == old @members.size + 1 and @founder_count == old @founder_count
  claim every id in 0..old @members.size { @members[id] == (old @members)[id] }
  claim @members[old @members.size].parents == couple
  claim @members[old @members.size].calling() == calling

  @members.push(Deity { name, domains: @birthright(couple, calling), parents: couple, born_at })
}

// A domain that the world lacks, and the next marriage on the way to it. That child's calling is
// the domain itself, unless its sources need an heir first.
pub data Omen { key domain: Domain, couple: Couple, calling: Domain }

pub fn Family.omens(self) -> List<Omen> {
  // Nobody is left without an omen while some domain is still to be born.
  claim result.is_empty() == every domain: Domain { @has(domain) }

  // Each one names a marriage that's allowed.
  claim every omen in result { @can_call(omen.couple, omen.calling) }

  Domain.all.filter_map(domain => @omen_of(domain))
}

fn Family.omen_of(self, domain: Domain) -> Omen? {
  claim (result is not none)
    == (not @has(domain) and sources(domain) is some((one, other)) and @has(one) and @has(other))
  claim if result is some(omen) { @can_call(omen.couple, omen.calling) }

  (one, other) = try sources(domain)
  if @has(domain) or not @has(other) { return none }
  bearer = try @members.find_where(deity => deity.domains.has(one))
  if @eldest_couple_for(domain) is some(couple) { return Omen { domain, couple, calling: domain } }

  // One founder has both sources, and can't marry itself. Its child by Earth gets one of them.
  Omen { domain, couple: Couple { first: 0, second: bearer }, calling: @members[bearer].calling() }
}

// Choosing the eldest keeps the tree broad and shallow.
fn Family.eldest_couple_for(self, domain: Domain) -> Couple? {
  claim (result is none) == every second in 0..@members.size {
    every first in 0..second {
      not domain.combines(@members[first].domains, @members[second].domains)
    }
  }

  claim if result is some(couple) { @can_call(couple, domain) }

  for second, younger in @members {
    for first, older in @members[..second] {
      if domain.combines(older.domains, younger.domains) { return Couple { first, second } }
    }
  }

  none
}
