// The missing pieces that matter most.
import icons { Icon }
import ../../share/days
import ../../share/kinds
import ../../src/board { Piece }
import ./kind_icons { KindIcon }

// As in "would complete 3 crews for Bridge (2) and Road".
fn effect(piece: Piece) -> Text {
  crews = piece.helps.sum(help => help.crews)
  places = piece.helps.map(help => if 1 < help.crews < crews {
    "{help.name} ({help.crews})"
  } else {
    "{help.name}"
  })

  "would complete {crews.with_noun("crew", "crews")} for {kinds.in_words(places)}"
}

// `children` are any buttons.
pub view TopPiece(piece: Piece, children: view()) {
  <div class="top-piece">
    <span class="top-icon wide-only">
      if piece.missing is [only] {
        <KindIcon kind={only.kind}/>
      } else {
        <Icon name={icons.puzzle}/>
      }
    </span>
    <div>
      <h2>"Matters most on {days.name(piece.date)}"</h2>
      <p><strong>{kinds.describe(piece.missing)}</strong>" {effect(piece)}"</p>
    </div>
    children()
  </div>
}

pub view PieceRow(piece: Piece, shows_date: Bool = false, children: view()) {
  <li class="piece">
    <div>
      if shows_date { <small class="piece-date">"{days.name(piece.date)} "</small> }
      <strong>{kinds.describe(piece.missing)}</strong>
      <small>" {effect(piece)}"</small>
    </div>
    children()
  </li>
}
