// One town's desk: where its people report, what it offers, and what else would help.
import time { Date }
import ../../src/board { Piece }
import ../../src/offers
import ../../src/rosters
import ../../src/towns
import ./layout { Shell }
import ./offer_forms { OfferButtons, OfferDialog, Suggestion }
import ./orders { Orders }
import ./pieces { PieceRow }
import ./town_offers { TownOffers }

view TownScreen(id: Text, edit day: Date? = none) at "/towns/{id}" in Shell {
  live town = await Server.towns.one(id)
  live week = await Server.offers.week(id, @day)
  live crews = await Server.rosters.for_town(id)
  live pieces = await Server.board.most_wanted()

  <title>{@town.name}</title>
  <header>
    <h1>{@town.name}</h1>
    if not @crews.is_empty() {
      <a class="button screen-only" href="#offers">"Go to offers"</a>
    }
  </header>
  <Orders town_id={id} crews={@crews}/>
  <section id="offers" class="stack screen-only">
    <h2>"What {@town.name} can spare"</h2>
    <TownOffers town_id={id} shown={@week} on.choose={@day = value}/>
  </section>
  if @week.may_change { <TopPieces town_id={id} pieces={@pieces}/> }
}

view TopPieces(town_id: Str, pieces: [Piece]) {
  var suggested: Suggestion? = none

  <section class="screen-only">
    <h2>"What the province needs most"</h2>
    if pieces.is_empty() {
      <p class="empty">"No site is missing anything this week."</p>
    }
    <ul class="list">
      for i, piece in pieces key i {
        <PieceRow piece={piece} shows_date={true}>
          <OfferButtons piece={piece} on.offer={@suggested = value}/>
        </PieceRow>
      }
    </ul>
  </section>
  if @suggested is some(suggested) {
    <OfferDialog town_id={town_id} suggested={suggested} on.close={@suggested = none}/>
  }
}
