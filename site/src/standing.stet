// How a site stands on a date: its crews so far, and what one more lacks.
import ../../share/kinds { Need }
import ../../src/board { Crews, Standing }
import ./kind_icons { KindIcon }
import ./site_status { when_it_starts }

pub view CrewBadges(crews: Crews) {
  if crews.accepted > 0 {
    <span class="badge primary">"{crews.accepted} accepted"</span>
  }
  if crews.ready > 0 { <span class="badge success">"{crews.ready} ready"</span> }
}

pub view Verdict(standing: Standing) {
  live crews = standing.crews
  live goal = if @crews.accepted + @crews.ready > 0 { "one more" } else { "a crew" }

  <div class="outlook">
    <p class="verdict">
      if standing.starts is some(first_day) {
        {when_it_starts(first_day)}
      } else if @crews.short > 0 {
        "Missing for {@goal}: " <strong>{kinds.describe(standing.missing)}</strong>
      } else if @crews.ready > 0 {
        "Nothing is missing."
      } else if standing.is_finished_earlier {
        "Earlier ready crews would finish this site."
      } else {
        "No more crews are needed."
      }
    </p>
    if standing.ahead is some(name) {
      <p class="ahead muted">"{name} is ahead for these parts."</p>
    }
  </div>
}

// One line is a crew that's ready, and another is the first that isn't. `children` is any button
// for accepting one.
pub view CrewLines(standing: Standing, children: view()) {
  live crews = standing.crews

  if @crews.ready > 0 {
    <div class="crew-line"><CrewPicture needs={standing.needs} missing={[]}/> children()</div>
  }
  if @crews.short > 0 {
    <div class="crew-line">
      <CrewPicture needs={standing.needs} missing={standing.missing}/>
      <div class="row">
        <Verdict standing={standing}/>
        if @crews.ready == 0 { children() }
      </div>
    </div>
  }
  if standing.is_finished_earlier {
    <div class="crew-line"><Verdict standing={standing}/> children()</div>
  }
}

// Draws a tile for each machine and person in a crew, and a hole for each that's missing.
pub view CrewPicture(needs: [Need], missing: [Need]) {
  <ul class="crew-picture" class.is-whole={missing.is_empty()}>
    for need in needs {
      <Tiles need={need} missing={missing.first_where(it => it.kind == need.kind)?.count else 0}/>
    }
  </ul>
}

const max_tiles = 8

view Tiles(need: Need, missing: Int) {
  live found = need.count - missing

  <li>
    <div class="tiles" aria-hidden="true">
      if need.count <= max_tiles {
        for i in 0..need.count {
          <span class="tile" class.hole={i >= @found}><KindIcon kind={need.kind}/></span>
        }
      } else {
        if @found > 0 {
          <span class="tile"><KindIcon kind={need.kind}/>"× {@found}"</span>
        }
        if missing > 0 {
          <span class="tile hole"><KindIcon kind={need.kind}/>"× {missing}"</span>
        }
      }
    </div>
    <small>
      if missing > 0 { "{@found} of " }
      {need.kind.counted(need.count)}
    </small>
  </li>
}
