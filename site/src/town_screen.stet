// One town's offers.
import time { Date }
import ../../src/offers
import ../../src/towns
import ./layout { Shell }
import ./town_offers { TownOffers }

view TownScreen(id: Text, edit day: Date? = none) at "/towns/{id}" in Shell {
  live town = await Server.towns.one(id)
  live week = await Server.offers.week(id, @day)

  <title>{@town.name}</title>
  <h1>{@town.name}</h1>
  <TownOffers town_id={id} shown={@week} on.choose={@day = value}/>
}
