// A finish photo: the street, and the runners side by side.
import random
import ../rules/dealing { Runner }
import ./runner_picture { RunnerPicture, shirts, skins }

const width = 960
const lane_width = 216

// Each runner has a lane, so that none can hide another's bib.
fn placement(at: Int, runners: [Runner]) -> Text {
  look = runners[at].look
  x = width / 2 + (2 * at + 1 - runners.size) * lane_width / 2 + look % 17 - 8
  "translate({x} {246 + look % 29}) rotate({look % 7 - 3})"
}

// A narrow screen crops the photo to this width, which keeps the bibs large.
pub fn crowd_width(runners: Int) -> Int { max(runners * lane_width + 40, 600) }

pub view Photo(runners: List<Runner>, is_uncovered: Bool = false) {
  <svg
    class="photo"
    viewBox="0 0 {width} 540"
    preserveAspectRatio="xMidYMid slice"
    style.--crowd-width={crowd_width(runners.size)}
    role="img"
    aria-label="A finish photo of {runners.size.with_noun("runner", "runners")}"
  >
    <Street/>
    <g>
      for at, runner in runners key at {
        <g class="lane" transform={placement(at, runners)}>
          <RunnerPicture runner={runner} is_uncovered={is_uncovered}/>
        </g>
      }
    </g>
  </svg>
}

data Building { x: Int, width: Int, height: Int }
data Spectator { x: Int, y: Int, shirt: Literal, skin: Literal, is_waving: Bool }

const buildings = lay_out_buildings()
const spectators = lay_out_spectators()

fn lay_out_buildings() -> List<Building> {
  var rng = random.new(42), row = List<Building>(), x = -10
  while x < width {
    building = Building { x, width: 18 * rng.between(3, 5), height: rng.between(110, 230) }
    x += building.width + 6
    row.push(building)
  }

  row
}

fn lay_out_spectators() -> List<Spectator> {
  var rng = random.new(26)
  List.filled_by(62, at => Spectator {
    x: at % 31 * 32 + at / 31 * 14 - rng.below(10),
    y: 276 + at / 31 * 18 + rng.below(10),
    shirt: shirts[rng.below(shirts.size)],
    skin: skins[rng.below(skins.size)],
    is_waving: rng.chance(0.3),
  })
}

// Nothing in the street has a digit on it.
view Street() {
  <defs>
    <linearGradient id="sky" x2="0" y2="1">
      <stop stop-color="#8fcbf2"/>
      <stop offset="1" stop-color="#fdeed6"/>
    </linearGradient>
    <pattern id="windows" width="18" height="24" patternUnits="userSpaceOnUse">
      <rect width="18" height="24" fill="#a9bfd8"/>
      <rect x="5" y="8" width="8" height="11" fill="#cfdff0"/>
    </pattern>
    <pattern id="checks" width="44" height="24" patternUnits="userSpaceOnUse">
      <rect width="44" height="24" fill="#f2f0ea"/>
      <path d="M0 0h22v12h22v12h-22v-12h-22z" fill="#3a3e4a"/>
    </pattern>
  </defs>
  <rect width={width} height="340" fill="url(#sky)"/>
  for building in buildings key building.x {
    <rect
      transform="translate({building.x} {330 - building.height})"
      width={building.width}
      height={building.height}
      fill="url(#windows)"
    />
  }
  <path d="M40 262h.1M110 250h.1M330 268h.1M620 262h.1M850 250h.1M915 266h.1" class="trees"/>
  for at, spectator in spectators key at { <Onlooker spectator={spectator}/> }
  <rect y="330" width={width} height="46" fill="#2d5aa8"/>
  <path d="M10 353h950" stroke="#fff6" stroke-width="12" stroke-dasharray="70 14 24 52"/>
  <rect width={width} height="376" fill="#fff" opacity=".28"/>
  <rect y="376" width={width} height="164" fill="#767b89"/>
  <path d="M200 376l-130 164M480 376v164M760 376l130 164" stroke="#fff3" stroke-width="5"/>
  <rect y="456" width={width} height="24" fill="url(#checks)" opacity=".8"/>
  <path d="M0 0h960v440h-26v-388h-908v388h-26z" fill="#d9432b"/>
  <text class="banner" x={width / 2} y="38">"FINISH"</text>
  <path d="M0 14h352v24h-352zM608 14h352v24h-352z" fill="url(#checks)" transform="translate(0 -2)"/>
}

view Onlooker(spectator: Spectator) {
  <g transform="translate({spectator.x} {spectator.y})" stroke-linecap="round">
    if spectator.is_waving {
      <path d="M10 18l9 -32" stroke={spectator.skin} stroke-width="6"/>
    }
    <path d="M0 24v30" stroke={spectator.shirt} stroke-width="28"/>
    <circle r="10" fill={spectator.skin}/>
  </g>
}
