// The player's moves. Each is made on the latest save, once it's this window's turn.
import ./rules/decrees { Decree }
import ./rules/domains { Domain, House }
import ./rules/economy
import ./rules/family { Couple, DeityId }
import ./rules/game { Game }
import ./rules/names { invent_name }
import ./save

pub action stir() {
  queue if running

  await save.change(it => it.reign.gather(economy.stir_yield(it.reign.world)))
}

pub fn marry(couple: Couple, calling: Domain) -> Bool {
  roll = u16(Random.below(65_536))
  await save.change(it => {
    name = invent_name(it.reign, calling.house, roll)
    it.reign.marry(couple, calling, name)
  })
}

pub action feast(house: House) {
  queue if running

  _ = await save.change(it => it.reign.feast(house))
}

pub action give(domain: Domain, id: DeityId) {
  queue if running

  _ = await save.change(it => it.reign.give(domain, id))
}

pub action take_back(domain: Domain) {
  queue if running

  _ = await save.change(it => it.take_back(domain))
}

pub action choose_house(house: House) {
  queue if running

  await save.change(it => it.choose_house(house))
}

pub action switch_decree(decree: Decree, is_on: Bool) {
  queue if running

  await save.change(it => it.switch_decree(decree, is_on))
}

pub action open_gates() {
  queue if running

  await save.change(it => it.reign.open_gates())
}

pub action begin_next_age() {
  queue if running

  await save.change(it => it.begin_next_age())
}

pub fn start_over() { await save.change(it => it = Game()) }
