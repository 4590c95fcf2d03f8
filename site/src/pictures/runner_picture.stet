// A runner seen from the front, with the middle of the chest at the origin.
import random
import ../rules/dealing { Runner }
import ./bib_picture { BibPicture }

pub const skins: List<Literal> = ["#f6cfb0", "#e8b088", "#c98a5b", "#9c6239", "#6b4026"]

pub const shirts: List<Literal> = [
  "#e63946", "#f77f1b", "#f4c430", "#2fa866", "#12a5b8", "#2f6fe0", "#8153d6", "#ee6fa8",
]

const shorts: List<Literal> = ["#1d2433", "#233d73", "#4a2338", "#22453c"]
const hairs: List<Literal> = ["#1f1a17", "#4a2c1a", "#a3541f", "#d9aa4e", "#b8b8b8"]

type Hairstyle = short | ponytail | curls | cap | headband
type Pose = striding | waving | cheering

data Look {
  skin: Literal,
  shirt: Literal,
  trim: Literal,
  shorts: Literal,
  hair: Literal,
  hairstyle: Hairstyle,
  pose: Pose,
  has_shades: Bool,
  is_mirrored: Bool,
}

fn look_of(runner: Runner) -> Look {
  var rng = random.new(runner.look)
  shirt = rng.below(shirts.size)
  Look {
    skin: skins[rng.below(skins.size)],
    shirt: shirts[shirt],
    trim: shirts[(shirt + rng.between(2, 6)) % shirts.size],
    shorts: shorts[rng.below(shorts.size)],
    hair: hairs[rng.below(hairs.size)],
    hairstyle: Hairstyle.all[rng.below(Hairstyle.all.size)],
    pose: if rng.chance(0.4) { :striding } else { Pose.all[rng.below(Pose.all.size)] },
    has_shades: rng.chance(0.25),
    is_mirrored: rng.chance(0.5),
  }
}

table arms(pose: Pose) -> Str {
  :striding => "M-58 -64l-31 56l16 -44M58 -64l30 58l-4 56"
  :waving   => "M-58 -66l-30 -44l4 -62M58 -64l30 58l-4 56"
  :cheering => "M-58 -66l-28 -46l8 -62M58 -66l28 -46l-8 -62"
}

table hands(pose: Pose) -> Str {
  :striding => "M-73 -54h.1M84 52h.1"
  :waving   => "M-84 -174h.1M84 52h.1"
  :cheering => "M-78 -176h.1M78 -176h.1"
}

pub view RunnerPicture(runner: Runner, is_uncovered: Bool) {
  look = look_of(runner)

  <g class="runner" stroke-linecap="round" stroke-linejoin="round">
    <ellipse cy="256" rx="70" ry="11" fill="#0003"/>
    <g transform={if look.is_mirrored { "scale(-1 1)" } else { "scale(1 1)" }}>
      <Legs look={look}/>
      <Body look={look}/>
      <g transform="translate(0 -124) rotate(-4)"><Head look={look}/></g>
    </g>

    // The bib comes last, so that only its own wear can hide any of it.
    <g transform="translate(0 14)">
      <BibPicture runner={runner} band={look.trim} is_uncovered={is_uncovered}/>
    </g>
  </g>
}

view Legs(look: Look) {
  <g fill="none" stroke={look.skin}>
    <path d="M32 176l10 26" stroke-width="25"/>
    <path d="M32 176l10 26" stroke-width="25" stroke="#0002"/>
    <path d="M44 204l3 12" stroke-width="28" stroke={look.trim}/>
    <path d="M32 116l-2 56" stroke-width="38"/>
    <path d="M-32 116l6 62" stroke-width="38"/>
    <path d="M-26 178l6 52" stroke-width="28"/>
    <path d="M-21 222l2 12" stroke-width="28" stroke="#fff" stroke-linecap="butt"/>
  </g>
  <path d="M-39 252q0 -22 20 -22t20 22z" fill={look.trim}/>
  <path d="M-38 254h38" stroke="#fff" stroke-width="6"/>
  <path d="M-60 76h120l2 54l-54 8l-8 -20l-6 24l-54 -4z" fill={look.shorts}/>
}

view Body(look: Look) {
  <path
    d="M-58 -62q58 -32 116 0v30h-116zM0 -100v24"
    fill={look.skin}
    stroke={look.skin}
    stroke-width="26"
  />
  <path
    d="M-52 -86h24q28 38 56 0h24q0 40 20 52q-2 70 -8 118q-64 16 -128 0q-6 -48 -8 -118q20 -12 20 -52z"
    fill={look.shirt}
  />
  <path d="M-28 -85q28 38 56 0" fill="none" stroke="#fffb" stroke-width="5"/>
  <path d={arms(look.pose)} fill="none" stroke={look.skin} stroke-width="24"/>
  <path d={hands(look.pose)} stroke="#0002" stroke-width="31"/>
  <path d={hands(look.pose)} stroke={look.skin} stroke-width="28"/>
}

view Head(look: Look) {
  if look.hairstyle == :ponytail {
    <path d="M14 -34q40 -22 46 18q2 20 -8 30q-2 -28 -24 -28z" fill={look.hair}/>
  }
  if look.hairstyle == :curls { <circle cy="-14" r="42" fill={look.hair}/> }
  <path d="M-31 3h.1M31 3h.1" stroke={look.skin} stroke-width="13"/>
  <ellipse rx="31" ry="35" fill={look.skin}/>
  <path d="M-32 -2q-4 -38 32 -38t32 38q-6 -16 -16 -20q-26 10 -40 4q-6 6 -8 16z" fill={look.hair}/>
  if look.hairstyle == :cap {
    <path d="M-33 -12q0 -31 33 -31t33 31z" fill={look.trim}/>
    <path d="M-35 -11q35 -12 70 0" fill="none" stroke="#fff" stroke-width="7"/>
  }
  if look.hairstyle == :headband {
    <path d="M-29 -15q29 -9 58 0" fill="none" stroke={look.trim} stroke-width="9"/>
  }
  if look.has_shades {
    <path d="M-26 -4h52q0 16 -13 15q-9 0 -13 -9q-4 9 -13 9q-13 1 -13 -15z" fill="#1b2030"/>
  } else {
    <path d="M-12 1v3M12 1v3" stroke="#1b1412" stroke-width="5"/>
  }
  if look.pose == :striding {
    <ellipse cy="20" rx="6" ry="5" fill="#5c1f1f"/>
  } else {
    <path d="M-12 15h24q-2 12 -12 12t-12 -12z" fill="#fff"/>
  }
}
