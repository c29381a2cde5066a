// The tabs under the altar.
import widgets/tabs
import ./court { Court }
import ./help { Help }
import ./ledger { Ledger }
import ./story { Story }
import ./play
import ./rules/domains { Domain }

type Book = court | domains | story

pub view Books() {
  var open = Book.court

  // A siege is answered from the court.
  task turn_to_the_court {
    run while play.reign.standing.challenger() is not none

    @open = :court
  }

  <div class="spines">
    <tabs.Tabs
      id="books"
      aria-label="Books"
      items={Book.all}
      selected={@open}
      on.select={@open = value}
    >
      view label(book) {
        match book {
          :court => "Court"
          :domains => "Domains {play.family.domains().size}/{Domain.all.size}"
          :story => "Story"
        }
      }
    </tabs.Tabs>
    <Help/>
  </div>
  <tabs.Panel id="books" class="pages" key={@open}>
    match @open {
      :court => <Court/>
      :domains => <Ledger/>
      :story => <Story/>
    }
  </tabs.Panel>
}
