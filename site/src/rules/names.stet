// Invented names. Each house has a sound of its own.
import ./domains { House }
import ./family { Family }

table roots(house: House) -> Str {
  :sky   => "Aur Hel Zeph Ael Cael Ith Sol Phae Ory Elys Teth Iov"
  :sea   => "Thal Ner Ond Mar Pel Ysh Lir Sael Cym Ull Nim Dor"
  :earth => "Gor Brann Teg Krom Urd Dag Horv Bar Okk Rhod Tor Grun"
  :night => "Vesp Nyss Umbr Mor Xer Som Vey Noct Ish Zhul Erev Syth"
}

const endings = "ara eth ion is oth une ax ea or ith aun essa"

// The name that `roll` picks, or the next one that nobody in the family has. Once they've all been
// used, they go round again with a number.
pub fn invent_name(family: Family, house: House, roll: u16) -> Text {
  names = roots(house)
    .words()
    .list()
    .flat_map(root => endings.words().list().map(ending => "{root}{ending}"))
  var tries = 0
  loop {
    plain = names[(Int(roll) + tries) % names.size]
    name = if tries < names.size { copy plain } else { "{plain} {tries / names.size + 1}" }
    if not family.members.any(deity => deity.name == name) { return name }
    tries += 1
  }
}
