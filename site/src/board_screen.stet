// The board for one date.
import time { Date }
import ../../share/days
import ../../src/account { Me }
import ../../src/board { Board, Piece, Standing }
import ../../src/rosters { Roster }
import ../../src/towns
import ./accepting { AcceptButton, AcceptDialog }
import ./crew_list { CrewList }
import ./day_strip { DayStrip }
import ./first_run { FirstRun }
import ./layout { Shell }
import ./offer_forms { OfferButtons, OfferDialog, Suggestion }
import ./pieces { PieceRow, TopPiece }
import ./site_status { PriorityBadge }
import ./standing { CrewBadges, CrewLines }
import ./supply { SupplyTable }
import ./week { WeekPicker }

const max_pieces = 4  // The piece that's next in line is shown too, however it ranks.

view BoardScreen(edit day: Date? = none) at "/" in Shell {
  live me = await Server.account.me()
  live shown = await Server.board.day(@day)
  live accepted = await Server.rosters.on_date(@day)
  live all_towns = await Server.towns.list()
  var suggested: Suggestion? = none
  var reviewed: (Text, Date)? = none  // a site's id, and a date

  <title>"Repair board"</title>
  <header>
    <hgroup>
      <h1>"Repair board"</h1><p>"The whole crews that the towns' offers make, day by day."</p>
    </hgroup>
    <WeekPicker
      dates={@shown.week.map(it => it.date)}
      today={@shown.today}
      on.choose={@day = value}
    />
  </header>
  if @me.is_admin and @all_towns.is_empty() { <FirstRun/> }
  <DayStrip shown={@shown} on.choose={@day = value}/>
  if @shown.pieces.first() is some(top) {
    <TopPiece piece={top}>
      if @me.town_id is not none {
        <OfferButtons piece={top} on.offer={@suggested = value}/>
      }
    </TopPiece>
  }
  <div class="with-aside">
    <div class="stack">
      <h2>"Sites on {days.name(@shown.date)}"</h2>
      if @shown.sites.is_empty() { <NoSites shown={@shown} me={@me}/> }
      for site in @shown.sites {
        <SiteCard site={site} accepted={@accepted.filter(it => it.site_id == site.site_id)}>
          if @me.is_engineer {
            <AcceptButton standing={site} on.click={@reviewed = (site.site_id, site.date)}/>
          }
        </SiteCard>
      }
    </div>
    <aside class="stack">
      if @shown.pieces.size > 1 {
        <h2>"What else would help"</h2>
        <ul class="list">
          for i, piece in @shown.pieces
              if i > 0 and (i < max_pieces or piece.is_next_in_line)
              key i {
            <PieceRow piece={piece}>
              if @me.town_id is not none {
                <OfferButtons piece={piece} on.offer={@suggested = value}/>
              }
            </PieceRow>
          }
        </ul>
      }
      <h2>"What towns have offered"</h2>
      <SupplyTable supplies={@shown.supply}/>
    </aside>
  </div>
  if @reviewed is some((site_id, date)) {
    <AcceptDialog site_id={site_id} date={date} on.close={@reviewed = none}/>
  }
  if @suggested is some(suggested) and @me.town_id is some(town_id) {
    <OfferDialog town_id={town_id} suggested={suggested} on.close={@suggested = none}/>
  }
}

view SiteCard(site: Standing, accepted: [Roster], children: view()) {
  <article class="card stack site-card">
    <div class="row">
      <h3><a href="/sites/{site.site_id}">{site.name}</a></h3>
      <span class="muted town">{site.town}</span>
      <PriorityBadge priority={site.priority}/>
      <span class="row end crews"><CrewBadges crews={site.crews}/></span>
    </div>
    if not accepted.is_empty() { <CrewList accepted={accepted}/> }
    <CrewLines standing={site}>children()</CrewLines>
  </article>
}

view NoSites(shown: Board, me: Me) {
  <div class="empty">
    if shown.date < shown.today {
      <p>"No crew went out on this date."</p>
    } else {
      <p>"No site is waiting for a crew."</p>
      if me.is_engineer { <a class="button" href="/sites/new">"Post a site"</a> }
    }
  </div>
}
