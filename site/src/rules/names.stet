// Invented names. Each house has a sound of its own.
import ./domains { House }
import ./reign { Reign }

table roots(house: House) -> Str {
  :sky   => "Aur Hel Zeph Ael Cael Ith Sol Phae Ory Elys Teth Iov"
  :sea   => "Thal Ner Ond Mar Pel Ysh Lir Sael Cym Ull Nim Dor"
  :earth => "Gor Brann Teg Krom Urd Dag Horv Bar Okk Rhod Tor Grun"
  :night => "Vesp Nyss Umbr Mor Xer Som Vey Noct Ish Zhul Erev Syth"
}

const endings = "ara eth ion is oth une ax ea or ith aun essa"

// The name that `roll` picks, or the next one that neither the ruler nor anyone in the tree has.
// Once they've all been used, they go round again with a number.
pub fn invent_name(reign: Reign, house: House, roll: u16) -> Text {
  claim not reign.is_name_taken(result)

  names = roots(house)
    .words()
    .list()
    .flat_map(root => endings.words().list().map(ending => "{root}{ending}"))
  var tries = 0
  loop {
    plain = names[(Int(roll) + tries) % names.size]
    name = if tries < names.size { copy plain } else { "{plain} {tries / names.size + 1}" }
    if not reign.is_name_taken(name) { return name }
    tries += 1
  }
}
