// Where the income comes from: a row for each domain in the world.
import fields
import extra/data_table
import ./play
import ./rules/domains { Domain, feeds }
import ./rules/economy { feeders, heirloom_factor, is_heirloom, tribute, trickle }
import ./rules/words { amount, listed }
import ./sigils { NamedSigil }

pub data Entry { domain: Domain, holder: Text, bearers: Int, tribute: Int }
pub Entry is fields.Fields

live entries = play.family.domains().map(domain => Entry {
  domain,
  holder: holder_name(domain),
  bearers: play.family.bearers(domain),
  tribute: tribute(play.world, domain),
})

fn holder_name(domain: Domain) -> Text {
  if play.world.holder(domain) is some(id) { return play.family.members[id].name }
  if domain.is_primordial() { "Nobody" } else { "You" }
}

pub view Ledger() {
  live columns = [
    data_table.column("domain", "Domain"),
    data_table.column("holder", "Holder", width: 76),
    data_table.column("bearers", "Gods", sortable: false, width: 52, numeric: true),
    data_table.column("tribute", "Tribute", width: 80, numeric: true),
  ]
  live table = data_table.table(
    @entries,
    entry => "{entry.domain.name}",
    @columns,
    default_sort: "-tribute",
    is_paged: false,
  )

  <p>
    "A domain's tribute is multiplied by the gods who are born to it, and by what feeds it. The void adds {trickle} a second."
  </p>
  <data_table.Table table={@table} label="Domains" cards={false} class="ledger">
    view cell(entry, field) {
      match field {
        "domain" => <DomainCell domain={entry.domain}/>
        "tribute" => "{amount(entry.tribute)}"
        else => "{@table.cell_text(entry, field)}"
      }
    }
  </data_table.Table>
}

view DomainCell(domain: Domain) {
  live fed_by = feeders(play.family, domain)
  live fed = feeds(domain).filter(other => play.family.has(other))

  <NamedSigil domain={domain}/>
  if is_heirloom(play.family, domain) {
    <small class="heirloom">"Kept from the last age ×{heirloom_factor}"</small>
  }
  if not @fed_by.is_empty() {
    <small>"Fed by {listed(@fed_by)} ×{1 + @fed_by.size}"</small>
  }
  if not @fed.is_empty() { <small>"Feeds {listed(@fed)}"</small> }
}
